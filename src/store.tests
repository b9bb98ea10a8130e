import system { FakeDisk }

with Fs, Disk, FileInfo, FileControl = FakeDisk.new()

const abc = "ba7816bf8f01cfea414140de5dae2223b00361a396177a9cb410ff61f20015ad"

fn Batch.write(edit self, shelf: Shelf, pieces: [Str]) -> Blob {
  var draft = @start()
  for piece in pieces { draft.add(piece) }
  @finish(draft, shelf)
}

fn keep_abc() {
  Store.open("out").with_batch(0, (edit batch) => {
    blob = batch.write(:files, ["a", "bc"])
    expect blob == Blob { digest: abc, size: 3 }
    _ = batch.write(:files, ["abc"])
    _ = batch.write(:text, ["abc"])
    batch.keep()
  })
}

test "the same bytes are kept once on each shelf, under their SHA-256" {
  keep_abc()
  keep_abc()
  expect Fs.files.keys().sorted() == ["out/files/{abc}", "out/text/{abc}.txt"]
}

test "drafts that aren't kept leave nothing behind" {
  Store.open("out").with_batch(0, (edit batch) => { _ = batch.write(:files, ["abc"]) })
  expect Fs.files.is_empty()
}

test "a power cut never leaves part of a file under a digest, or loses one that was kept" {
  Disk.power_loss_after = each(0..30)
  was_kept = {
    keep_abc()
    true
  } catch _ {
    false
  }

  Disk.restart(each(0..10))
  expect if Fs.files.get("out/files/{abc}") is some(bytes) { bytes == "abc" } else { not was_kept }
}
