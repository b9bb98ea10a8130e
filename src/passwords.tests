import system { FakeDisk }

with Fs, Disk, FileInfo, FileControl = FakeDisk.new()

test "each password is listed once, exactly as written, however the file is edited" {
  Fs.files["words"] = copy "one\r\n\n two \none".bytes
  var passwords = Passwords.load("words")
  Fs.files.clear()
  passwords.refresh()
  Fs.files["words"] = copy "three\none\n".bytes
  passwords.refresh()
  expect passwords.list.map(word => word.utf8_lossy()) == ["one", " two ", "three"]
}

test "a file that's missing at the start is a mistake" {
  expect Passwords.load("typo") fails io.Error { reason: :missing, .. }
}
