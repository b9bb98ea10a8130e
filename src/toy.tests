// A helper for the simulated machine, and the files that it opens. A toy file is a line that says
// how the helper behaves, followed by the reply that it gives.
import io
import tasks

pub fn note(text: Str) -> Text { "plain\ntext {text.size}\n{text}" }

pub fn bundle(children: [(Str, Text)]) -> Text {
  "plain\n" + children.map(((name, bytes)) => "file {name}\ndata {bytes.size}\n{bytes}").join("")
}

pub fn slow(seconds: Int, file: Str) -> Text { "sleep {seconds}\n{file}" }

pub fn locked(password: Str, file: Str) -> Text { "lock {password}\n{file}" }

pub const crashing = "crash\n"
pub const quine = "quine\n"
pub const bomb = "bomb\n"

pub fn helper(_program: Str) -> u8 {
  [path] = Env.args() else return 2
  respond(io.read_text("{path}")) catch _ { 2 }
}

fn respond(file: Str) -> u8 {
  (line, some(rest)) = file.cut('\n') else return say("unknown\n")
  match line.cut(' ') {
    ("plain", none) => say(rest)
    ("sleep", some(seconds)) => {
      _ = tasks.sleep(1s * (seconds.to_int() else return 2))
      respond(rest)
    }
    ("lock", some(password)) => {
      given = io.read_stdin().utf8_lossy()
      if given == "{password}\n" { return respond(rest) }
      if not given.starts_with("poison") { return say("locked\n") }
      io.print_error("choked on {given}")
      4
    }
    ("quine", none) => say("file again\ndata {file.size}\n{file}")
    ("bomb", none) => {
      // The simulated pipe has no bound, so this stops by itself.
      _ = say("text 999999999\n{"x".repeat(200_000)}")
      _ = tasks.sleep(24h)
      0
    }
    else => 3
  }
}

fn say(output: Str) -> u8 {
  io.write_stdout(output)
  0
}
