// Saves each original and each answer, so that a later run carries on from them. The trees aren't
// saved but rebuilt, which is how a changed budget reaches the originals that are already known.
import bytes { Bytes }
import server/wal
import ./contents { Answer, Blob, Digest }
import ./intake { Intake }
import ./tree { Budget }

// An entry may only be saved once the blobs that it names are durable.
pub type Entry = original(name: Text, blob: Blob) | answer(digest: Digest, answer: Answer)

// The entries that were synced together.
data Record { entries: List<Entry> }

Record is Bytes { is_saved = true }

pub type Journal { log: wal.BlockingLog }

// Opens the journal in a catalog's folder, and returns it with the entries that it has.
pub fn open(folder: Path) -> (Journal, List<Entry>) {
  var entries = List<Entry>()
  log = wal.open_blocking("{folder}/journal", "log", saved => {
    record = bytes.try_decode<Record>(saved) else return false
    entries += record.entries
    true
  })

  (Journal { log }, entries)
}

pub fn Journal.save(edit self, entries: [Entry]) {
  if not entries.is_empty() { @log.append(bytes.encode(Record { entries })) }
}

// Returns the files that now need a helper.
pub fn apply(edit state: Intake, entry: Entry) -> List<Digest> {
  match entry {
    :original(name, blob) => state.add_original(name, blob)
    :answer(digest, answer) => state.record(digest, answer)
  }
}

// Returns the state that the entries lead to, and the files that may still need a helper. A file
// that has been tried again has several answers, and only the latest counts.
pub fn replay(entries: [Entry], budget: Budget, retries_failures: Bool) -> (Intake, List<Digest>) {
  var latest = Map<Digest, Int>()
  for at, entry in entries {
    if entry is :answer(digest, _) { latest[digest] = at }
  }

  var state = Intake.new(budget), wanted = Set<Digest>()
  for at, entry in entries {
    if entry is :answer(digest, answer) {
      if latest[digest] != at or is_stale(answer, budget, retries_failures) { continue }
    }

    wanted.extend(apply(edit state, entry))
  }

  wanted.retain(digest => state.wants(digest))
  (state, wanted.keys())
}

fn is_stale(answer: Answer, budget: Budget, retries_failures: Bool) -> Bool {
  match answer {
    :opened(found) => found.is_temporary or (retries_failures and not found.failures.is_empty())
    :too_large(limit) => limit < budget.size
  }
}
