// Keeps files and text in the catalog's folder, each under its digest. They're written as drafts,
// and only get that name once they're durable, so whatever has a digest for a name is whole.
import codec
import io
import sha256 { Sha256 }
import ./contents { Blob, Digest }

pub table Shelf | folder: Str | extension: Str {
  files         | "files"     | ""
  text          | "text"      | ".txt"
}

// Returns a blob's path below the catalog's folder.
pub fn Shelf.name_for(self, digest: Str) -> Text { "{@folder}/{digest}{@extension}" }

pub type Store { top: Path }

// The caller has to hold the folder's lock, since this removes the drafts of earlier runs.
pub fn Store.open(top: Path) -> Store {
  store = Store { top }
  for shelf in Shelf.all { io.make_folders(store.folder(shelf)) }
  io.remove_tree(store.drafts(), durable: false)
  store
}

fn Store.drafts(self) -> Path { "{@top}/.intake-drafts" }
fn Store.folder(self, shelf: Shelf) -> Path { "{@top}/{shelf.folder}" }

pub fn Store.path(self, shelf: Shelf, digest: Str) -> Path {
  name = "{digest}{shelf.extension}"
  "{@folder(shelf)}/{name}"
}

// Whether a file is in the store. If so, it's durable too, even if an earlier run was killed just
// after naming it.
pub fn Store.has_file(self, digest: Str) -> Bool {
  if not io.exists(@path(:files, digest)) { return false }
  io.sync(@folder(:files))
  true
}

// The drafts of one job. They're kept all together, or else discarded.
pub type Batch {
  store: Store,
  folder: Path,
  started: Size = 0,
  finished: Map<(Shelf, Digest), Path> = Map(),
}

pub type Draft { path: Path, file: io.File, hash: Sha256 }

// Runs `work` with an empty batch, and then discards whatever it didn't keep. Each worker has a
// folder of its own for that.
pub fn Store.with_batch<T: Owned, E>(
  self,
  worker: Int,
  work: fn(edit Batch) -> T fails E | io.Error,
) -> T {
  folder: Path = "{@drafts()}/{worker}"
  io.make_folders(folder, durable: false)
  var batch = Batch { store: self, folder }
  outcome = work(edit batch) catch e {
    as_cleanup(() => io.remove_tree(folder, durable: false))
    fail e
  }

  io.remove_tree(folder, durable: false)
  outcome
}

pub fn Batch.start(edit self) -> Draft {
  path: Path = "{@folder}/{@started}"
  @started += 1
  Draft { path, file: io.create_new(path, replacing: none), hash: Sha256.new() }
}

pub fn Draft.add(edit self, bytes: [u8]) {
  @file.add(bytes)
  @hash.add(bytes)
}

pub fn Batch.finish(edit self, take draft: Draft, shelf: Shelf) -> Blob {
  Draft { path, file, hash } = take draft
  file.close()
  blob = blob_of(hash)
  @finished[(shelf, blob.digest)] = path
  blob
}

// Once this returns, every finished draft is in the store, and will survive a power cut.
pub fn Batch.keep(self) {
  fresh =
    @finished.entry_list().filter(entry => not io.exists(@store.path(entry.key.0, entry.key.1)))
  io.sync_all(fresh.map(entry => entry.value))
  for entry in fresh {
    io.rename(entry.value, @store.path(entry.key.0, entry.key.1), durable: false)
  }

  // A name that was there already may be another job's, which hasn't synced it yet.
  for shelf in Shelf.all {
    if @finished.any((key, _) => key.0 == shelf) { io.sync(@store.folder(shelf)) }
  }
}

pub fn blob_of(hash: Sha256) -> Blob {
  Blob { digest: codec.hex(hash.digest()), size: hash.size() }
}
