// Reads a helper's reply as it arrives. README.md describes the protocol.

// `text` and `data` hold any part of a record's bytes, depending on how they arrived.
pub type Piece =
  | text(List<u8>)
  | file(name: Text)
  | data(List<u8>)
  | failure(Text)
  | locked
  | unknown

pub table Malformed | message: Str {
  bad_record        | "its reply isn't in the protocol"
  long_line         | "its reply has a line of over 1 MiB"
  stray_data        | "it sent data before naming a file"
  cut_short         | "its reply ends in the middle of a record"
}

// A line is held in memory, unlike the bytes that follow it.
const max_line_bytes = 1 << 20

type Expecting = line | text(left: Size) | data(left: Size)

pub type Parser { expecting: Expecting = :line, line: List<u8> = [] }

pub fn Parser.new() -> Parser { Parser {} }

// Returns the pieces in the next chunk of a reply, which may end anywhere.
pub fn Parser.read(edit self, chunk: [u8]) -> List<Piece> {
  var pieces = List<Piece>(), rest = chunk
  while not rest.is_empty() {
    match @expecting {
      :line => {
        (start, after) = rest.cut('\n')
        if @line.size + start.size > max_line_bytes { fail Malformed.long_line }
        @line.extend(start)
        rest = after else break
        if @end_line() is some(piece) { pieces.push(piece) }
      }
      :text(left) => {
        bytes = rest.first_items(left)
        pieces.push(:text(bytes))
        @expecting = if bytes.size < left { :text(left - bytes.size) } else { :line }
        rest = rest[bytes.size..]
      }
      :data(left) => {
        bytes = rest.first_items(left)
        pieces.push(:data(bytes))
        @expecting = if bytes.size < left { :data(left - bytes.size) } else { :line }
        rest = rest[bytes.size..]
      }
    }
  }

  pieces
}

pub fn Parser.finish(self) {
  if @expecting is not :line or not @line.is_empty() { fail Malformed.cut_short }
}

fn Parser.end_line(edit self) -> Piece? {
  line = replace(edit @line, []).utf8_lossy()
  match line.cut(' ') {
    ("file", some(name)) => return :file(name)
    ("failure", some(message)) => return :failure(message)
    ("locked", none) => return :locked
    ("unknown", none) => return :unknown
    ("text", some(digits)) => if parse_size(digits) is some(size) { @expecting = :text(size) }
    ("data", some(digits)) => if parse_size(digits) is some(size) { @expecting = :data(size) }
    else => fail Malformed.bad_record
  }

  none
}

// Returns none for 0, since then no bytes follow.
fn parse_size(digits: Str) -> Size? {
  number = digits.parse_digits(10) else fail Malformed.bad_record
  size = Size.of(number) else fail Malformed.bad_record
  if size > 0 { size } else { none }
}
