// Short ways to write the values that tests need.
import ./contents { Blob, Child, Contents }

// In these tests, a file's digest is a word.
pub fn blob(digest: Str, size: Size = 10) -> Blob { Blob { digest, size } }

// Returns contents with a child for each word. The child "a" has the name "a.bin".
pub fn holding(words: Str, size: Size = 10) -> Contents {
  Contents {
    children: words.words().map(word => Child { name: "{word}.bin", blob: blob(word, size) }),
  }
}
