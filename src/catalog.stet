// The output: catalog.json, and the summary that a run ends with.
import json { Json }
import printf
import ./contents { Blob, Digest }
import ./intake { Intake, Spot, Standing }
import ./store { Shelf }

pub data OriginalEntry is Json {
  name: Text,
  sha256: Digest,
  complete: Bool,
  budget_used: Size,
  problems: List<Problem>,
}

pub data Problem is Json { problem: Text, path: List<Text>, sha256: Digest, details: List<Text> }

// `stored` and `text` are paths below the catalog's folder.
pub data FileEntry is Json {
  sha256: Digest,
  size: Size,
  stored: Text,
  text: Text?,
  paths: List<List<Text>>,
}

// Something in the inbox that couldn't be taken in.
pub data Unread is Json { name: Text, reason: Text }

// Passes the catalog to `add` in pieces. Each entry has a line of its own, so that grep finds it
// whole.
pub fn write<E>(state: Intake, unread: [Unread], add: fn([u8]) fails E) {
  files = spots_by_file(state).values()
  add("\{\n")
  write_list("originals", state.trees.size, n => json.encode(original_entry(state, n)), add)
  add(",\n")
  write_list("files", files.size, n => json.encode(file_entry(state, files[n])), add)
  add(",\n")
  write_list("unread", unread.size, n => json.encode(unread[n]), add)
  add("\n}\n")
}

fn write_list<E>(name: Str, size: Size, entry: fn(Size) -> Text, add: fn([u8]) fails E) {
  add("\"{name}\": [")
  for n in 0..size {
    add(if n == 0 { "\n" } else { ",\n" })
    add(entry(n))
  }

  add("\n]")
}

fn original_entry(state: Intake, original: Size) -> OriginalEntry {
  claim result.complete == state.is_complete(original)
  claim result.complete == result.problems.is_empty()

  // Going over either budget is always reported.
  claim if state.trees[original].is_exhausted {
    any listed in result.problems { listed.problem == "too_large" }
  }

  claim every place in state.trees[original].places {
    if place.depth > state.budget.depth {
      any listed in result.problems {
        listed.problem == "too_deep" and listed.sha256 == place.blob.digest
      }
    }
  }

  tree = state.trees[original]
  var problems = List<Problem>()
  for at, place in tree.places {
    invariant problems.is_empty() == every i in 0..at { state.standing(original, i) is :done }
    invariant every i in 0..at {
      if tree.places[i].stage is :too_large {
        any listed in problems { listed.problem == "too_large" }
      }
    }

    standing = state.standing(original, at)
    if standing is :done { continue }
    problems.push(Problem {
      problem: standing.name,
      path: tree.path(at),
      sha256: place.blob.digest,
      details: state.details(place.blob.digest),
    })
  }

  OriginalEntry {
    name: tree.places[0].name,
    sha256: tree.places[0].blob.digest,
    complete: state.is_complete(original),
    budget_used: tree.spent,
    problems,
  }
}

fn spots_by_file(state: Intake) -> Map<Digest, List<Spot>> {
  var spots = Map<Digest, List<Spot>>()
  for original, tree in state.trees {
    for at, place in tree.places {
      spots.get_or_insert(place.blob.digest, []).push(Spot { original, at })
    }
  }

  spots
}

fn file_entry(state: Intake, spots: [Spot]) -> FileEntry {
  blob = state.trees[spots[0].original].places[spots[0].at].blob
  text: Blob? = if state.answers.get(blob.digest) is some(:opened(found)) {
    found.text
  } else {
    none
  }

  FileEntry {
    sha256: blob.digest,
    size: blob.size,
    stored: Shelf.files.name_for(blob.digest),
    text: text.map(kept => Shelf.text.name_for(kept.digest)),
    paths: spots.map(spot => state.trees[spot.original].path(spot.at)),
  }
}

pub data Summary { lines: List<Text>, is_complete: Bool }

// Returns a line for each original that needs attention, and then the totals.
pub fn summarize(state: Intake, unread: [Unread]) -> Summary {
  var lines = unread.map(entry => "{entry.name}: not read: {entry.reason}"), complete = 0
  for original, tree in state.trees {
    if state.is_complete(original) {
      complete += 1
    } else {
      lines.push("{tree.places[0].name}: {count_problems(state, original)}")
    }
  }

  files = spots_by_file(state).size.with_noun("file", "files")
  paths = state.trees.sum(tree => tree.places.size).with_noun("path", "paths")
  originals = state.trees.size.with_noun("original", "originals")
  lines.push("{complete.with_commas()} of {originals} complete, with {files} at {paths}")
  Summary {
    // Strangers choose these names, and mustn't be able to control the terminal.
    lines: lines.map(line => printf.replace_control_chars(line)),
    is_complete: complete == state.trees.size and unread.is_empty(),
  }
}

fn count_problems(state: Intake, original: Size) -> Text {
  var counts = Map<Standing, Int>()
  for at in 0..state.trees[original].places.size { counts.increment(state.standing(original, at)) }

  Standing.all
    .filter(standing => standing is not :done and counts.has(standing))
    .map(standing => "{counts[standing].with_commas()} {standing.label}")
    .join(", ")
}
