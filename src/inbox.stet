// Finds the originals, and copies them into the store. The inbox itself is never changed.
import io
import sha256 { Sha256 }
import tasks
import ./catalog { Unread }
import ./contents { Blob }
import ./store { Store, blob_of }

pub type Inbox { top: Path, real_path: Text }

pub fn Inbox.open(top: Path) -> Inbox { Inbox { top, real_path: io.real_path(top) } }

// An original goes by its whole path, so that several inboxes can share a catalog.
pub fn Inbox.full_name(self, name: Str) -> Text { "{@real_path.trim_suffix("/")}/{name}" }

pub data Listing { files: Map<Text, io.Stat> = Map(), unread: List<Unread> = [] }

// This isn't `io.walk`, which gives up on a whole folder if one of its entries can't be looked at.
pub fn Inbox.list(self) -> Listing {
  folder = io.Folder.open_to_read(@top)
  var listing = Listing {}, names = folder.list_names()
  var at = 0
  while names.get(at) is some(name) {
    at += 1
    {
      stat = folder.stat(name) else continue
      match stat.kind {
        :file => listing.files[name] = stat
        :folder => names += folder.list_names(name).map(inner => "{name}/{inner}")
        else => listing.unread.push(@unread(name, "it isn't a regular file"))
      }
    } catch e {
      if tasks.is_canceled() { fail e }
      listing.unread.push(@unread(name, "{e.reason}"))
    }
  }

  listing
}

pub fn Inbox.unread(self, name: Str, reason: Str) -> Unread {
  Unread { name: @full_name(name), reason }
}

// A fault of one original's, unlike a failure to write its copy, which ends the run.
pub data Unreadable { reason: Text }

// Returns an original once it's in the store.
pub fn Inbox.take_in(self, store: Store, worker: Int, name: Str) -> Blob {
  // Most of an inbox was there last time, so look before copying.
  var hash = Sha256.new()
  @read(name, chunk => hash.add(chunk))
  seen = blob_of(hash)
  if store.has_file(seen.digest) { return seen }

  store.with_batch(worker, (edit batch) => {
    var draft = batch.start()
    @read(name, chunk => draft.add(chunk))
    if batch.finish(draft, :files) != seen { fail Unreadable { reason: "it's being changed" } }
    batch.keep()
  })

  seen
}

fn Inbox.read<E>(self, name: Str, add: fn([u8]) fails E) {
  // A Folder follows no link, even one that has replaced the file since it was listed.
  var reader = io.Folder.open_to_read(@top).open(name).into_reader() catch e { fail unreadable(e) }
  while (reader.next() catch e { fail unreadable(e) }) is some(chunk) {
    add(chunk)
    if not tasks.yield_now() { fail NoAnswer {} }
  }
}

fn unreadable(e: io.Error) -> Unreadable { Unreadable { reason: "{e.reason}" } }
