// The passwords that the user has supplied. They're only ever held in memory.
import io

pub type Password = List<u8>

// The list only grows, so a count is enough to say which ones a file has been tried with. Each job
// shares it.
pub type Passwords {
  file: Path?,
  pub readonly list: Frozen<List<Password>> = Frozen.of([]),
  known: Set<Password> = Set(),
}

pub fn Passwords.load(file: Path?) -> Passwords {
  var passwords = Passwords { file }
  if file is some(path) { passwords.read(path) }
  passwords
}

// Picks up the passwords that have been added to the file.
pub fn Passwords.refresh(edit self) {
  path = @file else return

  // A pipe can be read only once, and an editor may be halfway through saving a file.
  if io.stat(path)?.kind != :file { return }
  @read(path) catch io.Error { reason: :missing | :busy, .. } {}
}

fn Passwords.read(edit self, path: Path) {
  io.reader(path).each_line(line => {
    if not line.is_empty() and @known.add(copy line) {
      @list.edit_value(list => list.push(copy line))
    }
  })
}
