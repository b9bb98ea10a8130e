// These tests run the real main on a simulated machine, with the toy helper.
import exec { Script }
import json { Json }
import sim
import server/scenarios {
  CommandResult, power_loss, remove_file, read_file, run_command, start_command, wait, write_file,
}
import ./catalog { FileEntry, OriginalEntry, Unread }
import ./toy { bundle, locked, note, slow }

with scenarios

const command = "in out --helper toy"

fn with_inbox(files: [(Str, Text)], scene: fn()) {
  scenarios.run(main, autostart: false, other_programs: toy.helper, () => {
    for (name, bytes) in files { write_file("in/{name}", bytes) }
    scene()
  })
}

data Catalog is Json {
  originals: List<OriginalEntry>,
  files: List<FileEntry>,
  unread: List<Unread>,
}

fn read_catalog() -> Catalog {
  json.decode<Catalog>(read_file("out/catalog.json") else panic("there's no catalog"))
}

// Returns a path without the inbox's own, as in "mail > a.zip".
fn short(path: [Text]) -> Text {
  path.join(" > ").cut_text("/in/").1 else panic("it's in the inbox")
}

// Returns the paths of the files that have this text.
fn paths_of(text: Str) -> List<Text> {
  read_catalog().files
    .filter(file => file.text is some(name) and read_file("out/{name}") == text)
    .flat_map(file => file.paths.map(short))
    .sorted()
}

fn problems() -> List<Text> {
  read_catalog().originals
    .flat_map(entry => entry.problems.map(each_one => "{short(each_one.path)}: {each_one.problem}"))
    .sorted()
}

fn complete() -> List<Text> {
  read_catalog().originals
    .filter(entry => entry.complete)
    .map(entry => short([entry.name]))
    .sorted()
}

fn helper_runs() -> Int { Exec.calls.count(words => words[0] == "toy") }

test "a duplicate is opened once, and lists every path" {
  zip = bundle([("memo", note("secret")), ("copy", note("secret"))])
  with_inbox([("a/mail", bundle([("docs.zip", zip)])), ("loose.zip", zip)], () => {
    expect run_command(command) == CommandResult {
      stdout: "2 of 2 originals complete, with 3 files at 7 paths\n",
      stderr: "journal: log wasn't in out/journal, so a new empty one was created there\n",
    }

    expect paths_of("secret") == [
      "a/mail > docs.zip > copy",
      "a/mail > docs.zip > memo",
      "loose.zip > copy",
      "loose.zip > memo",
    ]
    expect helper_runs() == 3
  })
}

test "a failure at any depth keeps only its own originals from being complete" {
  mail = bundle([("zip", bundle([("bad", toy.crashing), ("odd", "?"), ("memo", note("hi"))]))])
  with_inbox([("mail", mail), ("fine", note("hi"))], () => {
    expect run_command(command).exit_code == 1
    expect problems() == ["mail > zip > bad: failed", "mail > zip > odd: failed"]
    expect complete() == ["fine"]
    expect paths_of("hi") == ["fine", "mail > zip > memo"]
  })
}

test "both kinds of runaway are stopped and reported" {
  with_inbox([("quine", toy.quine), ("mail", bundle([("bomb", toy.bomb)]))], () => {
    ended = run_command("{command} --max-depth 1 --max-size 100K")
    expect ended.exit_code == 1
    expect ended.stdout.contains("quine: 1 over the depth budget\n")
    expect ended.stdout.contains("mail: 1 over the size budget\n")
    expect problems() == ["mail > bomb: too_large", "quine > again > again: too_deep"]
  })
}

fn family(name: Str, levels: Int) -> Text {
  if levels == 0 { return note("leaf") }
  bundle([
    ("l", family("{name}l", levels - 1)),
    ("r", family("{name}r", levels - 1)),
    ("id", note(name)),
  ])
}

test "the smallest queue doesn't jam, in any order of tasks" {
  jobs = each(1, 3)
  with_inbox([("x", family("x", 2)), ("y", family("y", 1))], () => {
    expect simulate(only: [], () => run_command("{command} --queue 1 --jobs {jobs}")).stdout
      == "2 of 2 originals complete, with 9 files at 14 paths\n"
    expect helper_runs() == 9
  })
}

test "it runs as many helpers at once as it has jobs" {
  with_inbox(
    [("mail", bundle(["a", "b", "c", "d"].map(name => (name, slow(10, note(name))))))],
    () => {
      process = start_command("{command} --jobs 3")
      wait(5s)
      expect helper_runs() == 1 + 3
      expect run_command(command).stderr == "intake: another intake is using this catalog\n"
      expect process.wait_for_exit(20s) == 0
    },
  )
}

test "a mistake on the command line ends the run with 2" {
  with_inbox([("a", note("a"))], () => {
    arguments = each(
      "in out",
      "nowhere out --helper toy",
      "in in/out --helper toy",
      "in . --helper toy",
      "{command} --jobs 0",
      "{command} --jobs 9223372036854775807",
      "{command} --passwords nowhere",
      "{command} --passwords in/a",
      "{command} --max-size lots",
    )
    expect run_command(arguments).exit_code == 2 and helper_runs() == 0
  })
}

test "a later run opens only what's new, and remembers originals that have gone" {
  with_inbox([("first", bundle([("memo", note("hi"))]))], () => {
    expect run_command(command).exit_code == 0
    before = read_file("out/catalog.json")
    expect run_command(command).exit_code == 0
    expect read_file("out/catalog.json") == before

    remove_file("in/first")
    write_file("in/second", bundle([("again", note("hi"))]))
    expect run_command(command).exit_code == 0
    expect paths_of("hi") == ["first > memo", "second > again"]
    expect helper_runs() == 3
  })
}

test "a larger budget picks up where a smaller one stopped" {
  with_inbox([("mail", bundle([("zip", bundle([("memo", note("x".repeat(9000)))]))]))], () => {
    for (budget, left) in [
      ("--max-size 5000", "mail: too_large"),
      ("--max-depth 1", "mail > zip > memo: too_deep"),
      ("--max-size 20000", "mail > zip: too_large"),
    ] {
      expect run_command("{command} {budget}").exit_code == 1 and problems() == [left]
    }

    expect run_command(command).exit_code == 0

    // Only the mail is opened twice, since its first helper was stopped.
    expect helper_runs() == 4
  })
}

test "a file that no helper knew is tried again only on request, and its new answer lasts" {
  with_inbox([("bad", "?")], () => {
    expect run_command(command).exit_code == 1
    Exec.register("better", Script { steps: [:stdout("text 2\nhi")] })
    expect run_command("in out --helper better").exit_code == 1
    expect run_command("in out --helper better --retry-failed").exit_code == 0
    expect run_command(command).exit_code == 0
    expect paths_of("hi") == ["bad"] and helper_runs() == 1
  })
}

test "whatever stops a run, the next one finishes the work" {
  zip = bundle([("memo", note("hi"))])
  with_inbox([("mail", bundle([("zip", zip)])), ("zip", zip)], () => {
    _ = simulate(() => run_command(command))
    expect run_command(command).exit_code == 0
    power_loss()
    expect paths_of("hi") == ["mail > zip > memo", "zip > memo"]
    expect read_catalog().files.all(file => read_file("out/{file.stored}")?.size == file.size)
  })
}

test "a locked file waits for its password, and then opens at every path" {
  safe = locked("outer", bundle([("inner", locked("sesame", note("hi")))]))
  with_inbox([("mail", bundle([("safe", safe)])), ("loose", safe)], () => {
    expect run_command(command).stdout.contains("mail: 1 locked\n")
    expect problems() == ["loose: locked", "mail > safe: locked"]

    write_file("words", "wrong\nouter\n")
    expect run_command("{command} --passwords words").exit_code == 1
    expect problems() == ["loose > inner: locked", "mail > safe > inner: locked"]

    write_file("words", "sesame\n")
    expect run_command("{command} --passwords words").exit_code == 0
    expect paths_of("hi") == ["loose > inner", "mail > safe > inner"]
  })
}

test "a password that comes during a run isn't missed, whenever it comes" {
  seconds = each(0..12)
  with_inbox([("safe", slow(3, locked("late", note("hi")))), ("long", slow(13, note("")))], () => {
    write_file("words", "early\n")
    process = start_command("{command} --passwords words")
    wait(1s * seconds)
    write_file("words", "late\n")
    expect process.wait_for_exit(1m) == 0 and paths_of("hi") == ["safe"]
  })
}

test "a helper that breaks on a wrong password leaves the file locked, and leaks nothing" {
  with_inbox([("safe", locked("sesame", note("hi")))], () => {
    write_file("words", "poison ivy\n")
    expect run_command("{command} --passwords words").exit_code == 1
    problem = read_catalog().originals[0].problems[0]
    expect problem.problem == "locked"
    expect problem.details == ["toy, given a password: it exited with 4"]

    write_file("words", "poison ivy\nsesame\n")
    expect run_command("{command} --passwords words").exit_code == 0
    remove_file("words")
    expect scenarios.count_files_containing("ivy") == 0
  })
}

test "a watch takes in new originals and passwords, and keeps the catalog up to date" {
  with_inbox([("safe", locked("sesame", note("hi")))], () => {
    write_file("words", "")
    process = start_command("{command} --passwords words --watch")
    wait(10s)
    expect problems() == ["safe: locked"]

    write_file("in/new/mail", bundle([("memo", note("hi"))]))
    wait(10s)
    expect complete() == ["new/mail"]

    write_file("words", "sesame\n")
    wait(10s)
    expect paths_of("hi") == ["new/mail > memo", "safe"] and problems() == []

    runs = helper_runs()
    wait(1m)
    expect helper_runs() == runs and process.exit_code() is none
  })
}

test "a watch leaves a file until it stops growing, and takes it again if it's replaced" {
  with_inbox([("mail", "")], () => {
    _ = start_command("{command} --watch")
    for size in 1..10 {
      write_file("in/mail", "x".repeat(size))
      wait(1s)
    }

    for text in ["first", "second one"] {
      write_file("in/mail", note(text))
      wait(10s)
    }

    expect complete() == ["mail", "mail"] and helper_runs() == 2
  })
}

test "a signal leaves a catalog that shows what's unfinished, and the next run does just that" {
  with_inbox([("mail", bundle([("quick", note("a")), ("long", slow(30, note("b")))]))], () => {
    process = start_command(command)
    wait(5s)
    process.signal(:term)
    expect process.wait_for_exit(10s) == 128 + 15
    expect problems() == ["mail > long: waiting"] and complete() == []
    expect run_command(command).exit_code == 0 and helper_runs() == 4
  })
}

test "a file that can't be read is reported, and a watch takes it once it can be" {
  with_inbox([("shut", note("a")), ("fine", note("b"))], () => {
    scenarios.main_host().edit_disk(disk => disk.denied = ["in/shut"])
    expect run_command(command).exit_code == 1
    expect read_catalog().unread.map(entry => short([entry.name])) == ["shut"]

    _ = start_command("{command} --watch")
    wait(10s)
    scenarios.main_host().edit_disk(disk => disk.denied = [])
    wait(10s)
    expect read_catalog().unread == [] and complete() == ["fine", "shut"]
  })
}

test "a run that's stopped lists the originals that it hadn't reached" {
  with_inbox([("a", slow(30, note("a"))), ("b", note("b"))], () => {
    process = start_command("{command} --jobs 1 --queue 1")
    wait(5s)
    process.signal(:int)
    expect process.wait_for_exit(10s) == 128 + 2
    expect process.stdout().contains("/in/b: not read: its turn hasn't come yet\n")
    expect read_catalog().unread.map(entry => short([entry.name])) == ["b"]
  })
}
