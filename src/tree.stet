// One original, and every place inside it where a file was found. The tree enforces the original's
// budget. A file that turns up twice has two places, and is paid for twice.
import ./contents { Answer, Blob, Child, Contents, Digest }

// `depth` is how many levels below the original may be opened, and `size` is the total cost that
// may come out of it.
pub data Budget { depth: Size, size: Size }

pub type Stage =
  | unopened
  | opened(first_child: Size)  // Its children have the places from this one on, in order.
  | too_deep
  | too_large  // Its contents didn't fit in what was left of the budget.

pub data Place { parent: Size?, name: Text, blob: Blob, depth: Size, path_size: Size, stage: Stage }

// The first place is the original itself.
pub type Tree {
  pub readonly budget: Budget,
  pub readonly places: List<Place>,
  pub readonly spent: Size = 0,
  // Once something hasn't fit, nothing more is opened. Otherwise each of an original's files could
  // have a helper write a whole budget's worth, only for it to be refused.
  pub readonly is_exhausted: Bool = false,
}
  claim @places.size > 0 and @places[0].parent is none and @places[0].depth == 0
  claim every at in 1..@places.size {
    @places[at].parent is some(parent)
      and parent < at
      and @places[at].depth == @places[parent].depth + 1
  }
  // A file past the depth budget is never opened, and is always marked.
  claim every place in @places { (place.stage is :too_deep) == (place.depth > @budget.depth) }
  claim @spent <= @budget.size
  // The budget bounds both the bytes of an original's descendants and how many there are.
  claim @places.sum(place => place.blob.size + 4096) <= @places[0].blob.size + 4096 + @spent
  // The work never stops for the size budget without a place that says so.
  claim @is_exhausted == any place in @places { place.stage is :too_large }

// Whether these children have the places from `first` on, below the place `parent`.
pub spec fn Tree.lists(self, parent: Int, first: Int, children: [Child]) -> Bool {
  0 <= first and first + children.size <= @places.size and every i, child in children {
    @places[first + i].parent == parent
      and @places[first + i].name == child.name
      and @places[first + i].blob == child.blob
  }
}

// Whether each opened place has an answer, and lists every child in that answer.
pub spec fn Tree.follows(self, answers: Map<Digest, Answer>) -> Bool {
  every at, place in @places {
    if place.stage is :opened(first) {
      answers.get(place.blob.digest) is some(:opened(found)) and @lists(at, first, found.children)
    }
  }
}

pub fn Tree.new(name: Str, blob: Blob, budget: Budget) -> Tree {
  root = Place { parent: none, name, blob, depth: 0, path_size: name.size, stage: :unopened }
  Tree { budget, places: [root] }
}

pub fn Tree.can_open(self, at: Size) -> Bool {
  not @is_exhausted and @places[at].stage is :unopened
}

// Gives each child of the file at this place a place of its own, if they all fit in the budget.
pub fn Tree.open(edit self, at: Size, found: Contents) {
  require at < @places.size and @can_open(at)
  claim @budget == old @budget
  claim if found.cost(old @places[at].path_size) > old (@budget.size - @spent) {
    @places[at].stage is :too_large and @places.size == old @places.size
  } else {
    @places[at].stage == :opened(old @places.size)
      and @spent == old @spent + found.cost(old @places[at].path_size)
  }

  cost = found.cost(@places[at].path_size)
  if cost > @budget.size - @spent { return @refuse(at) }

  depth = @places[at].depth + 1
  path_size = @places[at].path_size
  children = found.children.map(child => Place {
    parent: at,
    name: child.name,
    blob: child.blob,
    depth,
    path_size: path_size + child.name.size,
    stage: if depth > @budget.depth { :too_deep } else { :unopened },
  })

  @spent += cost
  @places[at].stage = :opened(@places.size)
  @places.append(children)
}

// Notes that the file at this place holds more than the budget has room for.
pub fn Tree.refuse(edit self, at: Size) {
  require at < @places.size and @can_open(at)

  @places[at].stage = :too_large
  @is_exhausted = true
}

// Returns the names that lead to a place, starting with the original's.
pub fn Tree.path(self, at: Size) -> List<Text> {
  var names: List<Text> = [@places[at].name], current = at
  while @places[current].parent is some(parent) {
    names.push(@places[parent].name)
    current = parent
  }

  names.reverse()
  names
}
