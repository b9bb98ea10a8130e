import ./samples { blob, holding }

fn mail(depth: Size = 5, size: Size = 1 << 20) -> Tree {
  Tree.new("mail", blob("m"), Budget { depth, size })
}

test "each child has a path from the original" {
  var tree = mail()
  tree.open(0, holding("a b"))
  tree.open(2, holding("a"))
  expect List.filled_by(4, at => tree.path(at).join("/"))
    == ["mail", "mail/a.bin", "mail/b.bin", "mail/b.bin/a.bin"]
}

test "a file below the last level has a place, but can't be opened" {
  var tree = mail(depth: 1)
  tree.open(0, holding("a"))
  expect tree.can_open(1)
  tree.open(1, holding("b"))
  expect tree.places[2].stage == :too_deep and not tree.can_open(2)
}

test "contents fit exactly, and not with a byte less" {
  found = Contents { ..holding("a", size: 100), text: blob("t", 7), failures: ["bad"] }
  cost = 7 + (100 + "maila.bin".size + 4096) + ("mailbad".size + 4096)
  var exact = mail(size: cost), short = mail(size: cost - 1)
  exact.open(0, found)
  short.open(0, found)
  expect exact.spent == cost and exact.places.size == 2 and not exact.is_exhausted
  expect short.spent == 0 and short.places.size == 1 and short.places[0].stage == :too_large
}

test "empty files aren't free" {
  var tree = mail(size: 10_000)
  tree.open(0, holding("a a a", size: 0))
  expect tree.is_exhausted
}

test "nothing more is opened once something hasn't fit" {
  var tree = mail()
  tree.open(0, holding("a b"))
  tree.open(1, holding("bomb", size: 1 << 30))
  expect not tree.can_open(2)
}
