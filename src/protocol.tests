// Reads a reply in chunks of this size, and joins the bytes that the chunks had split.
fn parse(reply: [u8], chunk_size: Size = 1 << 16) -> List<Piece> {
  var parser = Parser.new(), pieces = List<Piece>()
  for chunk in reply.chunks(chunk_size) {
    for piece in parser.read(chunk) {
      match (pieces.pop(), piece) {
        (some(:text(start)), :text(more)) => pieces.push(:text(start + more))
        (some(:data(start)), :data(more)) => pieces.push(:data(start + more))
        (some(last), _) => pieces.extend([last, piece])
        (none, _) => pieces.push(piece)
      }
    }
  }

  parser.finish()
  pieces
}

test "a reply reads the same wherever it's split" {
  reply =
    "text 3\nhi\nfile a b.txt\ndata 7\nfile x\ndata 0\nfile \nfailure no luck\nlocked\nunknown\n"
  expected: List<Piece> = [
    :text("hi\n".bytes),
    :file("a b.txt"),
    :data("file x\n".bytes),
    :file(""),
    :failure("no luck"),
    :locked,
    :unknown,
  ]
  expect parse(reply, each(1..=reply.size)) == expected
}

test "a reply that breaks the protocol is refused" {
  expect parse(
    each("hello\n", "\n", "text\n", "text -1\n", "data 99999999999999999999\n")
  ) fails :bad_record
  expect parse(each("text 5\nabc", "file a", "data 1\n")) fails :cut_short
  expect parse("file {"x".repeat(1 << 20)}") fails :long_line
}

test "a child's bytes come through whatever they are" (bytes: List<u8>, chunk_size: u8) {
  reply = concat(["file a\ndata {bytes.size + 1}\n", bytes, "!"])
  expected: List<Piece> = [:file("a"), :data(concat([bytes, "!"]))]
  expect parse(reply, Int(chunk_size) + 1) == expected
}

test "no reply makes the parser panic" (reply: List<u8>) {
  _ = parse(reply) catch _ { [] }
}
