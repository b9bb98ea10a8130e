// What a helper found in a file.

// The SHA-256 of a file's bytes, in hex. Files with the same digest are the same file.
pub type Digest = Text

// Some bytes that are kept in the catalog's folder, under their digest.
pub data Blob { digest: Digest, size: Size }

pub data Child { name: Text, blob: Blob }

// `failures` says what the helper couldn't read. The rest may still be there.
pub data Contents {
  text: Blob? = none,
  children: List<Child> = [],
  failures: List<Text> = [],
  // The helper broke before it had answered, perhaps because the machine was busy, full or shutting
  // down. So this failure only stands until the next run.
  is_temporary: Bool = false,
}

// What each child and each failure costs besides its bytes. Without this, any number of empty files
// would fit in a budget.
pub const overhead = 4096

// Returns how much of a size budget these contents use, if they're found below a path of
// `path_size` bytes. Paths count because the catalog spells out each one.
pub fn Contents.cost(self, path_size: Size) -> Int {
  claim result >= (@text?.size else 0) + @children.sum(child => child.blob.size + 4096)

  (@text?.size else 0)
    + @children.sum(child => child.blob.size + path_size + child.name.size + overhead)
    + @failures.sum(failure => path_size + failure.size + overhead)
}

// The last word on a file. `too_large` means that its helper was stopped for writing more than
// `limit`, which was a whole budget.
pub type Answer = opened(Contents) | too_large(limit: Size)
