// Decides which job runs next.
//
// The queue's limit holds back new originals, and never children. A parent that had to wait for
// room would hold the very slot that's needed to make it. Children need no such limit: their bytes
// are on the disk, and their original's budget bounds how many there are.
import ./contents { Digest }

pub type Limit = Int where it >= 1

pub type Job =
  | take_in(name: Text)  // Copy an original from the inbox.
  // Hand a file to the helpers, with this range of the passwords.
  | open(Digest, from: Size, to: Size)

// `tried` counts the passwords that a file has had, including those of the job that's running.
type Turn = queued(tried: Size) | running(tried: Size) | asleep(tried: Size)

pub type Schedule {
  slots: Limit,
  queue_limit: Limit,
  // The names of the originals that are still to be taken in.
  arrivals: Deque<Text> = Deque(),
  queue: Deque<Digest> = Deque(),
  turns: Map<Digest, Turn> = Map(),
  taking_in: Size = 0,
  opening: Size = 0,
  passwords: Size = 0,
}

pub fn Schedule.new(slots: Limit, queue_limit: Limit) -> Schedule {
  Schedule { slots, queue_limit }
}

pub fn Schedule.add_arrival(edit self, name: Str) { @arrivals.push_back(name) }

// Queues a file, unless it's in hand already.
pub fn Schedule.add_file(edit self, digest: Str) {
  if @turns.has(digest) { return }
  @turns[digest] = :queued(0)
  @queue.push_back(digest)
}

// Returns a job to start, if there's one and a slot for it.
pub fn Schedule.start_next(edit self) -> Job? {
  if @taking_in + @opening >= @slots { return none }

  // An original that's being copied has a place in the queue kept for it.
  if @queue.size + @taking_in < @queue_limit and @arrivals.pop_front() is some(name) {
    @taking_in += 1
    return :take_in(name)
  }

  digest = try @queue.pop_front()
  some(:queued(tried)) = @turns.get(digest) else panic("a file in the queue is marked as queued")
  @turns[digest] = :running(@passwords)
  @opening += 1
  :open(digest, tried, @passwords)
}

pub fn Schedule.finish_taking_in(edit self) {
  require @taking_in > 0

  @taking_in -= 1
}

pub fn Schedule.finish_opening(edit self, digest: Str) {
  require @opening > 0 and @turns.get(digest) is some(:running(_))

  @turns.swap_remove(digest)
  @opening -= 1
}

// A locked file sleeps, and holds no slot or place in the queue. But a password may have come while
// its job was running.
pub fn Schedule.finish_locked(edit self, digest: Str) {
  require @opening > 0 and @turns.get(digest) is some(:running(_))

  some(:running(tried)) = @turns.get(digest) else panic("it's required")
  @opening -= 1
  if tried < @passwords {
    @turns[digest] = :queued(tried)
    @queue.push_back(digest)
  } else {
    @turns[digest] = :asleep(tried)
  }
}

// Notes how many passwords there are now, and wakes the locked files if that's more than before.
pub fn Schedule.set_passwords(edit self, count: Size) {
  if count <= @passwords { return }
  for digest in @turns.keys() {
    if @turns[digest] is :asleep(tried) {
      @turns[digest] = :queued(tried)
      @queue.push_back(digest)
    }
  }

  @passwords = count
}

pub fn Schedule.is_idle(self) -> Bool {
  @taking_in + @opening == 0 and @arrivals.is_empty() and @queue.is_empty()
}
