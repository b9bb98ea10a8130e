// Decides which job runs next.
//
// The queue's limit holds back new originals, and never children. A parent that had to wait for
// room would hold the very slot that's needed to make it. Children need no such limit: their bytes
// are on the disk, and their original's budget bounds how many there are.
import ./contents { Digest }

pub type Limit = Int where it >= 1

pub type Job =
  | take_in(name: Text)  // Copy an original from the inbox.
  // Hand a file to the helpers, with this range of the passwords.
  | open(Digest, from: Size, to: Size)

// `tried` counts the passwords that a file has had, including those of the job that's running.
type Turn = queued(tried: Size) | running(tried: Size) | asleep(tried: Size)

pub type Schedule {
  slots: Limit,
  queue_limit: Limit,
  // The names of the originals that are still to be taken in.
  arrivals: Deque<Text> = Deque(),
  queue: Deque<Digest> = Deque(),
  turns: Map<Digest, Turn> = Map(),
  taking_in: Size = 0,
  opening: Size = 0,
  passwords: Size = 0,
}
  claim @taking_in + @opening <= @slots
  // The queue has each queued file once, and no other.
  claim every digest, turn in @turns {
    if turn is :queued(_) { @queue.has(digest) }
  }
  claim every digest in @queue { @turns.get(digest) is some(:queued(_)) }
  claim every j in 0..@queue.size {
    every i in 0..j { @queue[i] != @queue[j] }
  }
  // No file sleeps while there's a password that it hasn't had.
  claim every _, turn in @turns {
    if turn is :asleep(tried) { tried >= @passwords }
  }

pub fn Schedule.new(slots: Limit, queue_limit: Limit) -> Schedule {
  Schedule { slots, queue_limit }
}

pub fn Schedule.add_arrival(edit self, name: Str) { @arrivals.push_back(name) }

// Queues a file, unless it's in hand already.
pub fn Schedule.add_file(edit self, digest: Str) {
  // However full the queue is, the file is accepted.
  claim @turns.get(digest) == ((old @turns).get(digest) else :queued(0))

  if @turns.has(digest) { return }
  @turns[digest] = :queued(0)
  @queue.push_back(digest)
}

// Returns a job to start, if there's one and a slot for it.
pub fn Schedule.start_next(edit self) -> Job? {
  // A free slot is never left empty while a file is queued, and the work never stalls.
  claim if old (@taking_in + @opening < @slots and @queue.size > 0) { result is not none }
  claim if old (@taking_in + @opening == 0 and not @is_idle()) { result is not none }
  claim @taking_in + @opening == old (@taking_in + @opening) + if result is none { 0 } else { 1 }
  claim if result is some(:take_in(_)) { @queue.size + @taking_in <= @queue_limit }

  // The file wasn't already running, and gets all the passwords that it hasn't had.
  claim if result is some(:open(file, from, to)) {
    (old @turns).get(file) == :queued(from)
      and @turns.get(file) == :running(to)
      and to == @passwords
  }

  if @taking_in + @opening >= @slots { return none }

  // An original that's being copied has a place in the queue kept for it.
  if @queue.size + @taking_in < @queue_limit and @arrivals.pop_front() is some(name) {
    @taking_in += 1
    return :take_in(name)
  }

  spec before = @queue
  digest = try @queue.pop_front()
  prove every i in 0..@queue.size { @queue[i] == before[i + 1] and before[0] != before[i + 1] }
  some(:queued(tried)) = @turns.get(digest) else panic("a file in the queue is marked as queued")
  @turns[digest] = :running(@passwords)
  @opening += 1
  :open(digest, tried, @passwords)
}

pub fn Schedule.finish_taking_in(edit self) {
  require @taking_in > 0

  @taking_in -= 1
}

pub fn Schedule.finish_opening(edit self, digest: Str) {
  require @opening > 0 and @turns.get(digest) is some(:running(_))

  @turns.swap_remove(digest)
  @opening -= 1
}

// A locked file sleeps, and holds no slot or place in the queue. But a password may have come while
// its job was running.
pub fn Schedule.finish_locked(edit self, digest: Str) {
  require @opening > 0
  claim (old @turns).get(digest) is some(:running(had))
    and (@turns.get(digest) == :queued(had) or @turns.get(digest) == :asleep(had))

  some(:running(tried)) = @turns.get(digest) else panic("only a running file can finish")
  @opening -= 1
  if tried < @passwords {
    @turns[digest] = :queued(tried)
    @queue.push_back(digest)
  } else {
    @turns[digest] = :asleep(tried)
  }
}

// Notes how many passwords there are now, and wakes the locked files if that's more than before.
pub fn Schedule.set_passwords(edit self, count: Size) {
  claim @passwords >= count

  // No file is dropped, or counted as having had a password that it hasn't.
  claim every file, turn in old @turns {
    @turns.get(file) == turn or (turn is :asleep(had) and @turns.get(file) == :queued(had))
  }

  if count <= @passwords { return }
  digests = @turns.keys()
  for at, digest in digests {
    invariant every file, turn in @turns {
      if turn is :asleep(_) { digests[at..].has(file) }
    }

    invariant every file, turn in old @turns {
      @turns.get(file) == turn or (turn is :asleep(had) and @turns.get(file) == :queued(had))
    }

    if @turns[digest] is :asleep(tried) {
      @turns[digest] = :queued(tried)
      @queue.push_back(digest)
    }
  }

  @passwords = count
}

pub fn Schedule.is_idle(self) -> Bool {
  @taking_in + @opening == 0 and @arrivals.is_empty() and @queue.is_empty()
}
