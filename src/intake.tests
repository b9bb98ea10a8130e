import sim
import ./contents { Child, Contents }
import ./samples { blob, holding }

fn roomy() -> Intake { Intake.new(Budget { depth: 3, size: 1 << 20 }) }

// Returns a line for each place, such as "mail/a.bin done".
fn Intake.listing(self) -> List<Text> {
  var lines = List<Text>()
  for original, each_tree in @trees {
    for at in 0..each_tree.places.size {
      lines.push("{each_tree.path(at).join("/")} {@standing(original, at).name}")
    }
  }

  lines
}

test "an answer reaches the places found before it and those found after it" {
  var state = roomy()
  expect state.add_original("one", blob("m")) == ["m"]
  expect state.record("m", :opened(holding("a"))) == ["a"]
  expect not state.is_complete(0)
  expect state.record("a", :opened(holding(""))) == []
  expect state.add_original("two", blob("m")) == []
  expect state.listing() == ["one done", "one/a.bin done", "two done", "two/a.bin done"]
  expect state.is_complete(0) and state.is_complete(1)
}

test "an original is the same one only if its name and its bytes both are" {
  var state = roomy()
  for digest in ["m", "m", "n"] { _ = state.add_original("one", blob(digest)) }
  expect state.trees.size == 2 and state.has_original("one", "n")
}

test "a file that contains itself ends at the depth budget" {
  var state = roomy()
  _ = state.add_original("q", blob("q"))
  expect state.record("q", :opened(holding("q"))) == []
  expect state.listing().last() == "q/q.bin/q.bin/q.bin/q.bin too_deep"
  expect not state.is_complete(0)
}

test "a file that's too deep in one original is still opened for another" {
  var state = Intake.new(Budget { depth: 0, size: 1 << 20 })
  _ = state.add_original("mail", blob("m"))
  expect state.record("m", :opened(holding("a"))) == [] and not state.wants("a")
  expect state.add_original("loose", blob("a")) == ["a"]
  _ = state.record("a", :opened(holding("")))
  expect state.listing() == ["mail done", "mail/a.bin too_deep", "loose done"]
}

test "an original that's out of budget stops wanting files, and spoils no other" {
  var state = roomy()
  _ = state.add_original("bad", blob("m"))
  _ = state.add_original("good", blob("b"))
  _ = state.record("m", :opened(holding("bomb a b")))
  _ = state.record("bomb", :too_large(1 << 20))
  expect not state.wants("a") and state.wants("b")
  _ = state.record("b", :opened(holding("")))
  expect state.listing()
    == ["bad done", "bad/bomb.bin too_large", "bad/a.bin skipped", "bad/b.bin skipped", "good done"]
}

test "a failure keeps an original from being complete, though the rest is opened" {
  var state = roomy()
  _ = state.add_original("zip", blob("z"))
  _ = state.record("z", :opened(Contents { ..holding("a"), failures: ["b is damaged"] }))
  _ = state.record("a", :opened(holding("")))
  expect state.listing() == ["zip failed", "zip/a.bin done"] and not state.is_complete(0)
}

// A small world of four files, which may hold each other in any way.
type File = a | b | c | d
type Files = List<File> where it.size <= 3
data World { inside: [Files; 4], damaged: File?, originals: Files }
type Depth = Int where 0 <= it <= 3
type Blocks = Int where 0 <= it <= 40

fn World.answer(self, digest: Str) -> Answer {
  file = File.from_name(digest) else panic("the digests are the files' names")
  :opened(Contents {
    children: @inside[Int(file)].map(child => Child { name: child.name, blob: blob(child.name) }),
    failures: if @damaged == file { ["bad"] } else { [] },
  })
}

// The model: expands a file by plain recursion, whatever it costs, and returns the cost.
fn World.expand(self, file: File, path: [Text], levels: Int, edit lines: List<Text>) -> Int {
  standing = if levels < 0 { "too_deep" } else if @damaged == file { "failed" } else { "done" }
  lines.push("{path.join("/")} {standing}")
  if levels < 0 { return 0 }
  var cost = if @damaged == file { path.join("").size + 3 + 4096 } else { 0 }
  for child in @inside[Int(file)] {
    var below = copy path
    below.push(child.name)
    cost += 10 + below.join("").size + 4096 + @expand(child, below, levels - 1, edit lines)
  }

  cost
}

test "in any order of answers, it matches a plain recursion" (
  world: World,
  depth: Depth,
  blocks: Blocks,
) {
  budget = Budget { depth, size: blocks * 4110 }
  var state = Intake.new(budget), wanted = List<Digest>(), added = 0
  while added < world.originals.size or not wanted.is_empty() {
    if added < world.originals.size and (wanted.is_empty() or Sim.below(2) == 0) {
      wanted += state.add_original("{added}", blob(world.originals[added].name))
      added += 1
    } else {
      digest = wanted.swap_remove(Sim.below(wanted.size))
      if state.wants(digest) { wanted += state.record(digest, world.answer(digest)) }
    }
  }

  for original, file in world.originals {
    var expected = List<Text>()
    cost = world.expand(file, ["{original}"], depth, edit expected)
    listed = state.listing().filter(line => line.starts_with("{original}"))
    expect not listed.any(line => line.ends_with("waiting"))
    expect listed.any(line => line.ends_with("too_large")) == (cost > budget.size)
    if cost <= budget.size { expect listed.sorted() == expected.sorted() }
    expect state.is_complete(original)
      == (cost <= budget.size and expected.all(line => line.ends_with("done")))
  }
}
