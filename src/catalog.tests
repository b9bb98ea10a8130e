import ./contents { Contents }
import ./samples { blob, holding }
import ./tree { Budget }

fn two_mails() -> Intake {
  var state = Intake.new(Budget { depth: 1, size: 1 << 20 })
  _ = state.add_original("one", blob("m"))
  _ = state.add_original("two", blob("a"))
  _ = state.record("m", :opened(Contents { ..holding("a b"), failures: ["c is damaged"] }))
  _ = state.record("a", :opened(Contents { text: blob("t") }))
  _ = state.record("b", :opened(holding("a")))
  state
}

test "the catalog has each file's text and paths, and each original's problems" {
  var output = List<u8>()
  write(two_mails(), [Unread { name: "link", reason: "why" }], bytes => output.extend(bytes))
  expect output.utf8_lossy().lines() == [
    `{`,
    `"originals": [`,
    `{"name":"one","sha256":"m","complete":false,"budget_used":16468,"problems":[`
      + `{"problem":"failed","path":["one"],"sha256":"m","details":["c is damaged"]},`
      + `{"problem":"too_deep","path":["one","b.bin","a.bin"],"sha256":"a","details":[]}]},`,
    `{"name":"two","sha256":"a","complete":true,"budget_used":10,"problems":[]}`,
    `],`,
    `"files": [`,
    `{"sha256":"m","size":10,"stored":"files/m","paths":[["one"]]},`,
    `{"sha256":"a","size":10,"stored":"files/a","text":"text/t.txt",`
      + `"paths":[["one","a.bin"],["one","b.bin","a.bin"],["two"]]},`,
    `{"sha256":"b","size":10,"stored":"files/b","paths":[["one","b.bin"]]}`,
    `],`,
    `"unread": [`,
    `{"name":"link","reason":"why"}`,
    `]`,
    `}`,
  ]
}

test "the summary names each original that needs attention" {
  expect summarize(two_mails(), []) == Summary {
    lines: [
      "one: 1 failed, 1 over the depth budget",
      "1 of 2 originals complete, with 3 files at 5 paths",
    ],
    is_complete: false,
  }
}

test "a file that wasn't read is reported, and its name can't control the terminal" {
  empty = Intake.new(Budget { depth: 1, size: 1 })
  summary = summarize(empty, [Unread { name: "a\u{1b}[2J\n", reason: "why" }])
  expect not summary.is_complete and summary.lines[0] == "a\u{fffd}[2J\u{fffd}: not read: why"
}
