// All that's known: the originals, and the one answer for each distinct file. An answer is applied
// at every place where its file turns up, whether that's found before the answer or after it.
import ./contents { Answer, Blob, Digest }
import ./tree { Budget, Tree }

// A place in one of the trees.
pub data Spot { original: Size, at: Size }

pub type Intake {
  pub readonly budget: Budget,
  pub readonly trees: List<Tree> = [],
  pub readonly answers: Map<Digest, Answer> = Map(),
  originals: Set<(Text, Digest)> = Set(),
  // The places where each file that has no answer yet was found.
  waiting: Map<Digest, List<Spot>> = Map(),
  // The files that have asked for a password, with any notes on the tries.
  locks: Map<Digest, Set<Text>> = Map(),
}
  claim every each_tree in @trees { each_tree.budget == @budget and each_tree.follows(@answers) }

pub fn Intake.new(budget: Budget) -> Intake { Intake { budget } }

pub fn Intake.has_original(self, name: Str, digest: Str) -> Bool {
  @originals.has((copy name, copy digest))
}

// Returns the files that now need a helper, as `record` does.
pub fn Intake.add_original(edit self, name: Str, blob: Blob) -> List<Digest> {
  if not @originals.add((copy name, copy blob.digest)) { return [] }
  @trees.push(Tree.new(name, blob, @budget))
  @advance([Spot { original: @trees.size - 1, at: 0 }])
}

// Applies a file's answer wherever the file was found. Returns the files below it that need a
// helper, once for each of their new places.
pub fn Intake.record(edit self, digest: Str, take answer: Answer) -> List<Digest> {
  require not @answers.has(digest)
  claim @answers.has(digest)

  @answers[digest] = answer
  @locks.swap_remove(digest)
  @advance(@waiting.swap_remove(digest) else [])
}

pub fn Intake.record_lock(edit self, digest: Str, notes: Set<Text>) {
  @locks.get_or_insert(digest, Set()).add_all(notes)
}

// Whether a file needs a helper. It doesn't if it's only in originals that are out of budget.
pub fn Intake.wants(self, digest: Str) -> Bool {
  claim if result { not @answers.has(digest) }

  spots = @waiting.get(digest) else return false
  not @answers.has(digest) and spots.any(spot => not @trees[spot.original].is_exhausted)
}

// Opens these places and those below them, as far as the answers and the budgets go. It goes level
// by level, so that a budget is spent on shallow files before deep ones.
fn Intake.advance(edit self, spots: [Spot]) -> List<Digest> {
  var pending = Deque<Spot>(), wanted = List<Digest>()
  for spot in spots { pending.push_back(spot) }
  while pending.pop_front() is some(spot) {
    edit current = @trees[spot.original]
    if not current.can_open(spot.at) { continue }
    digest = current.places[spot.at].blob.digest
    match @answers.get(digest) {
      none => {
        @waiting.get_or_insert(digest, []).push(spot)
        wanted.push(digest)
      }
      some(:too_large(_)) => current.refuse(spot.at)
      some(:opened(found)) => {
        first_child = current.places.size
        current.open(spot.at, found)
        for at in first_child..current.places.size { pending.push_back(Spot { ..spot, at }) }
      }
    }
  }

  wanted
}

// How things stand with a file at one place. `skipped` means that the size budget ran out elsewhere
// in the original before this file's turn.
pub table Standing | label: Str {
  done             | "done"
  waiting          | "waiting"
  locked           | "locked"
  failed           | "failed"
  too_deep         | "over the depth budget"
  too_large        | "over the size budget"
  skipped          | "skipped"
}

pub fn Intake.standing(self, original: Size, at: Size) -> Standing {
  place = @trees[original].places[at]
  match place.stage {
    :opened(_) => if @failures(place.blob.digest).is_empty() { :done } else { :failed }
    :too_deep => :too_deep
    :too_large => :too_large
    :unopened if @trees[original].is_exhausted => :skipped
    :unopened => if @locks.has(place.blob.digest) { :locked } else { :waiting }
  }
}

// Returns what the helpers said went wrong with a file.
pub fn Intake.details(self, digest: Str) -> List<Text> {
  if @locks.get(digest) is some(notes) { notes.keys() } else { @failures(digest) }
}

fn Intake.failures(self, digest: Str) -> [Text] {
  if @answers.get(digest) is some(:opened(found)) { found.failures } else { [] }
}

pub fn Intake.is_complete(self, original: Size) -> Bool {
  claim result == every place in @trees[original].places {
    place.stage is :opened(_) and has_no_failures(@answers, place.blob.digest)
  }

  for at in 0..@trees[original].places.size {
    if @standing(original, at) is not :done { return false }
  }

  true
}

spec fn has_no_failures(answers: Map<Digest, Answer>, digest: Digest) -> Bool {
  answers.get(digest) is some(:opened(found)) and found.failures.is_empty()
}

// Whether a file, and all that's inside it down to this many levels, was opened with no failures.
// This goes by the helpers' answers alone, and not by the trees.
spec fn is_fully_read(answers: Map<Digest, Answer>, digest: Digest, levels: Int) -> Bool {
  some(:opened(found)) = answers.get(digest) else return false
  if not found.failures.is_empty() { return false }
  levels <= 0
    or every child in found.children { is_fully_read(answers, child.blob.digest, levels - 1) }
}

// An original is complete only if all its descendants are. Place 0 is the original itself.
pub proof fn complete_means_fully_read(state: Intake, original: Size, at: Size, levels: Int) {
  require original < state.trees.size and at < state.trees[original].places.size
  require state.is_complete(original)
  claim is_fully_read(state.answers, state.trees[original].places[at].blob.digest, levels)

  place = state.trees[original].places[at]
  if levels > 0
      and place.stage is :opened(first)
      and state.answers.get(place.blob.digest) is some(:opened(found)) {
    prove every i, child in found.children {
      is_fully_read(state.answers, child.blob.digest, levels - 1)
    } by {
      complete_means_fully_read(state, original, first + i, levels - 1)
    }
  }
}
