// Turns a helper's reply into drafts on the disk as it arrives, and refuses one that's too large
// before writing it.
import ./contents { Child, Contents, overhead }
import ./protocol { Malformed, Parser, Piece }
import ./store { Batch, Draft }

pub data TooLarge {}

pub type Reply = opened(Contents) | locked | unknown

pub type Receiver {
  // What's left of the limit. This never charges more than `Contents.cost` will, so a reply that's
  // refused here couldn't have fit in the budget.
  room: Size,
  parser: Parser = Parser.new(),
  found: Contents = Contents {},
  text: Draft? = none,
  child: (Text, Draft)? = none,
  // The reply of a helper that can't open the file, which overrides anything else that it sent.
  refusal: Reply? = none,
}

pub fn Receiver.new(limit: Size) -> Receiver { Receiver { room: limit } }

pub fn Receiver.add(edit self, edit batch: Batch, chunk: [u8]) {
  for piece in @parser.read(chunk) {
    @room = Size.of(@room - cost(piece)) else fail TooLarge {}
    @apply(edit batch, piece)
  }
}

fn cost(piece: Piece) -> Int {
  match piece {
    :text(bytes) | :data(bytes) => bytes.size
    :file(words) | :failure(words) => words.size + overhead
    :locked | :unknown => 0
  }
}

fn Receiver.apply(edit self, edit batch: Batch, piece: Piece) {
  match piece {
    :text(bytes) => {
      if @text is none { @text = batch.start() }
      if edit @text is some(draft) { draft.add(bytes) }
    }
    :file(name) => {
      @finish_child(edit batch)
      @child = (name, batch.start())
    }
    :data(bytes) => {
      edit child = @child else fail Malformed.stray_data
      child.1.add(bytes)
    }
    :failure(message) => @found.failures.push(message)
    :locked => @refusal = :locked
    :unknown => @refusal = :unknown
  }
}

fn Receiver.finish_child(edit self, edit batch: Batch) {
  (name, draft) = @child.take() else return
  @found.children.push(Child { name, blob: batch.finish(draft, :files) })
}

// Call this once the helper has exited with 0. If the file was opened, its contents are then in the
// store.
pub fn Receiver.finish(edit self, edit batch: Batch) -> Reply {
  @parser.finish()
  if @refusal is some(refusal) { return refusal }
  @finish_child(edit batch)
  if @text.take() is some(draft) { @found.text = batch.finish(draft, :text) }
  batch.keep()
  :opened(@found)
}
