// Works out which of the inbox's files to take in, from one listing after another.
import io
import ./catalog { Unread }
import ./inbox { Inbox, Listing }

pub type Arrivals {
  latest: Listing = Listing {},
  // How each file looked when it was last handed over.
  taken: Map<Text, io.Stat> = Map(),
  // Why each of the other files hasn't been taken in.
  reasons: Map<Text, Text> = Map(),
}

pub fn Arrivals.new() -> Arrivals { Arrivals {} }

// Returns the names of the files that are new or have changed. With `must_settle`, a file has to
// look the same in two listings, so that one which is still being copied in is left for later.
pub fn Arrivals.notice(edit self, take listing: Listing, must_settle: Bool) -> List<Text> {
  var names = List<Text>()
  for name, stat in listing.files {
    if @taken.get(name) == stat { continue }
    if not @reasons.has(name) { @reasons[name] = "its turn hasn't come yet" }
    if not must_settle or @latest.files.get(name) == stat {
      @taken[name] = stat
      names.push(name)
    }
  }

  @taken.retain((name, _) => listing.files.has(name))
  @reasons.retain((name, _) => listing.files.has(name))
  @latest = listing
  names
}

pub fn Arrivals.was_read(edit self, name: Str) { @reasons.swap_remove(name) }

// The next listing offers the file again, since mending its permissions doesn't change its Stat.
pub fn Arrivals.was_unreadable(edit self, name: Str, reason: Str) {
  @reasons[name] = reason
  @taken.swap_remove(name)
}

pub fn Arrivals.unread(self, source: Inbox) -> List<Unread> {
  files = @reasons.map((name, reason) => source.unread(name, reason))
  (@latest.unread + files).sorted_by(entry => entry.name[..])
}
