// Decides which job runs next.
//
// The queue's limit holds back new originals, and never children. A parent that had to wait for
// room would hold the very slot that's needed to make it. Children need no such limit: their bytes
// are on the disk, and their original's budget bounds how many there are.
import ./contents { Digest }

pub type Limit = Int where it >= 1

pub type Job =
  | take_in(name: Text)  // Copy an original from the inbox.
  | open(Digest)         // Hand a file to the helpers.

type Turn = queued | running

pub type Schedule {
  slots: Limit,
  queue_limit: Limit,
  // The names of the originals that are still to be taken in.
  arrivals: Deque<Text> = Deque(),
  queue: Deque<Digest> = Deque(),
  turns: Map<Digest, Turn> = Map(),
  taking_in: Size = 0,
  opening: Size = 0,
}

pub fn Schedule.new(slots: Limit, queue_limit: Limit) -> Schedule {
  Schedule { slots, queue_limit }
}

pub fn Schedule.add_arrival(edit self, name: Str) { @arrivals.push_back(name) }

// Queues a file, unless it's in hand already.
pub fn Schedule.add_file(edit self, digest: Str) {
  if @turns.has(digest) { return }
  @turns[digest] = :queued
  @queue.push_back(digest)
}

// Returns a job to start, if there's one and a slot for it.
pub fn Schedule.start_next(edit self) -> Job? {
  if @taking_in + @opening >= @slots { return none }

  // An original that's being copied has a place in the queue kept for it.
  if @queue.size + @taking_in < @queue_limit and @arrivals.pop_front() is some(name) {
    @taking_in += 1
    return :take_in(name)
  }

  digest = try @queue.pop_front()
  @turns[digest] = :running
  @opening += 1
  :open(digest)
}

pub fn Schedule.finish_taking_in(edit self) {
  require @taking_in > 0

  @taking_in -= 1
}

pub fn Schedule.finish_opening(edit self, digest: Str) {
  require @opening > 0 and @turns.get(digest) is some(:running)

  @turns.swap_remove(digest)
  @opening -= 1
}

pub fn Schedule.is_idle(self) -> Bool {
  @taking_in + @opening == 0 and @arrivals.is_empty() and @queue.is_empty()
}
