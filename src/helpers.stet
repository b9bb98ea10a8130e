// Runs the outside helpers on a file. A helper is never told the file's name, since its one answer
// has to stand for the same bytes under every name.
import exec
import system
import ./contents { Answer, Contents }
import ./passwords { Password }
import ./protocol { Malformed }
import ./reply { Receiver, Reply, TooLarge }
import ./store { Batch, Store }

pub data Helpers { programs: List<Setting>, timeout: Duration, size_limit: Size }

// A helper didn't start, or was canceled. That says nothing about the file, so it gets no answer.
pub data CannotRun { program: Text, reason: LogLine }

CannotRun is Shown {
  fn text(self) -> LogLine { "can't run the helper {@program}: {@reason}" }
}

// How one run of a helper ended.
type Attempt = replied(Reply) | too_large | broke(Fault)

// `complaint` is the end of what the helper wrote to standard error.
data Fault { reason: Text, complaint: Text = "" }

fn Fault.answer(self, program: Str) -> Answer {
  detail = if @complaint.is_empty() { "" } else { ": {@complaint}" }
  :opened(Contents { failures: ["{program}: {@reason}{detail}"], is_temporary: true })
}

pub fn Helpers.check_exist(self) {
  for program in @programs {
    exec.check_exists("{program}") catch e {
      fail CannotRun { program: copy Str(program), reason: "{e}" }
    }
  }
}

// `locked` says how the helper broke on any of the passwords, since the right one may be among
// those.
pub type Verdict = answered(Answer) | locked(notes: Set<Text>)

// Offers a file to each helper in turn, until one knows it. Only a helper that asks for a password
// is given any.
pub fn Helpers.open(
  self,
  store: Store,
  worker: Int,
  digest: Str,
  passwords: [Password],
) -> Verdict {
  errand = Errand { store, worker, file: store.path(:files, digest) }
  for program in @programs {
    match @attempt(errand, program, none) {
      :replied(:unknown) => {}
      :replied(:locked) => return @unlock(errand, program, passwords)
      :replied(:opened(found)) => return :answered(:opened(found))
      :too_large => return :answered(:too_large(@size_limit))
      :broke(fault) => return :answered(fault.answer(program))
    }
  }

  :answered(:opened(Contents { failures: ["no helper knows this kind of file"] }))
}

data Errand { store: Store, worker: Int, file: Path }

fn Helpers.unlock(self, errand: Errand, program: Setting, passwords: [Password]) -> Verdict {
  var notes = Set<Text>()
  for password in passwords {
    match @attempt(errand, program, password) {
      :replied(:locked | :unknown) => {}
      :replied(:opened(found)) => return :answered(:opened(found))
      :too_large => return :answered(:too_large(@size_limit))
      // A wrong password can look like damage, so the file stays locked. The helper's complaint is
      // left out, because it may repeat the password.
      :broke(fault) => notes.add("{program}, given a password: {fault.reason}")
    }
  }

  :locked(notes)
}

fn Helpers.attempt(self, errand: Errand, program: Setting, password: [u8]?) -> Attempt {
  input = if password is some(word) { concat([word, "\n"]) } else { [] }
  errand.store.with_batch(errand.worker, (edit batch) => {
    @run(edit batch, program, errand.file, input)
  }) catch e {
    match e {
      TooLarge(_) => :too_large
      Malformed(problem) => :broke(Fault { reason: problem.message })
      else => fail e
    }
  }
}

fn Helpers.run(self, edit batch: Batch, program: Setting, file: Path, input: [u8]) -> Attempt {
  // In a tree, stopping the helper also stops whatever it started.
  options = exec.Start { group: :tree(0s), input_permit: exec.any_input() }
  var receiver = Receiver.new(@size_limit)
  ended = exec.run_streaming(
    "{program} {exec.any_argument(file)}",
    options,
    @timeout,
    input,
    chunk => receiver.add(edit batch, chunk),
  ) catch exec.RunError(e) {
    e.result
  }

  if why_broken(program, ended) is some(reason) {
    return :broke(Fault { reason, complaint: ended.error.utf8_lossy().trim() })
  }

  :replied(receiver.finish(edit batch))
}

fn why_broken(program: Setting, ended: exec.RunResult) -> Text? {
  match ended.status {
    :exited(0) => if ended.complete { none } else { "it left a process running" }
    :exited(code) => "it exited with {code}"
    :killed(signal) => "it was killed by signal {signal}"
    :timed_out => "it took too long"
    :needs_terminal => "it tried to use the terminal"
    :too_large => panic("a streaming run has no limit on its output")
    :canceled => fail CannotRun { program: copy Str(program), reason: "it was canceled" }
    :not_runnable => fail CannotRun { program: copy Str(program), reason: "it isn't a program" }
    :failed(e) => fail CannotRun { program: copy Str(program), reason: "{e}" }
  }
}
