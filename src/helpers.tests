import exec { FakeExec, FakeStreams, Script, Scripts }
import system { FakeDisk }

with Fs, Disk, FileInfo, FileControl = FakeDisk.new(),
  Exec, Scripts = FakeExec.new(),
  Net = FakeStreams.new()

fn replies(program: Str, output: Str) {
  Exec.register(program, Script { steps: [:stdout(output)] })
}

fn broke(message: Str) -> Answer {
  :opened(Contents { failures: [message], is_temporary: true })
}

fn ask(size_limit: Size = 10_000) -> Answer {
  helpers = Helpers { programs: ["first", "second"], timeout: 1m, size_limit }
  :answered(answer) = helpers.open(Store.open("out"), 0, "abc", []) else panic("it isn't locked")
  answer
}

test "a file goes to the next helper only if this one doesn't know it" {
  replies("first", "unknown\n")
  replies("second", "text 1\nhfile a\ndata 2\nontext 1\nidata 1\nefile empty\nfailure no b\n")
  :opened(found) = ask(size_limit: 20_000) else panic("it fits")
  expect Exec.calls == [["first", "./out/files/abc"], ["second", "./out/files/abc"]]
  expect found.text is some(text) and Fs.files["out/text/{text.digest}.txt"] == "hi"
  expect found.children.map(child => child.name) == ["a", "empty"]
  expect found.children.map(child => Fs.files["out/files/{child.blob.digest}"].utf8_lossy())
    == ["one", ""]
  expect found.failures == ["no b"]
}

test "a file that no helper knows has failed" {
  for program in ["first", "second"] { replies(program, "unknown\n") }
  expect ask() == :opened(Contents { failures: ["no helper knows this kind of file"] })
}

test "nothing is kept from a helper that exits with an error" {
  Exec.register("first", Script {
    steps: [:stdout("file a\nfile b\n"), :stderr("oops\n")],
    code: 4,
  })

  expect ask() == broke("first: it exited with 4: oops")
  expect Fs.files.is_empty()
}

test "a helper that hangs is stopped" {
  Exec.register("first", Script { steps: [:sleep(24h)] })
  expect ask() == broke("first: it took too long")
}

test "a helper that breaks the protocol has failed" {
  replies("first", "data 1\nx")
  expect ask() == broke("first: it sent data before naming a file")
}

test "a helper that writes too much of anything is stopped, and nothing is kept" {
  long = "x".repeat(10_001)
  output = each(
    "text 99999\n{long}",
    "file a\ndata 99999\n{long}",
    "file {long}\n",
    "file a\nfile b\nfile c\n",
    "failure a\nfailure b\nfailure c\n",
  )
  Exec.register("first", Script { steps: [:stdout(output), :sleep(24h)] })
  expect ask() == :too_large(10_000)
  expect Fs.files.is_empty()
}

test "a reply of exactly the limit is accepted" {
  replies("first", "text 10000\n{"x".repeat(10_000)}text 0\n")
  expect ask() is :opened(found) and found.text?.size == 10_000
}

test "a helper that can't start isn't the file's fault" { expect ask() fails CannotRun { .. } }
