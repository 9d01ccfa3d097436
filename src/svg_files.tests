import file_details
import system { FakeDisk }

with Fs, Disk, FileInfo, FileControl = FakeDisk.new()

test "whichever call fails, only a key that's the same to the byte keeps its old page" {
  earlier_key = each("key 1", "key 2", "key", "key 12", "")
  good_calls = each(0..=100)
  Fs.files["book/page"] = copy "old page".bytes
  Fs.files["book/key"] = copy earlier_key.bytes
  folder = io.Folder.open_to_edit("book")

  Fs.failing_calls = [good_calls]
  (page, key) = (SvgFile { name: "page", svg: "new page" }, SvgFile { name: "key", svg: "key 1" })
  save_with_answers([page], key, folder) catch _ {}
  if good_calls == 100 { expect Fs.failing_calls != [] }  // So no call was left out.

  key_left = Fs.files.get("book/key")?.utf8_lossy()
  match Fs.files.get("book/page")?.utf8_lossy() {
    some(left) if left == page.svg => expect key_left == key.svg
    some(left) => expect left == "old page" and key_left == earlier_key
    none => expect earlier_key != key.svg
  }
}

test "a key that can't be read stops a save, unless its size shows that it has changed" {
  Fs.files["book/page"] = copy "old page".bytes
  Fs.files["book/key"] = copy "key 1".bytes
  file_details.chmod("book/key", 0o200)
  before = copy Fs.files
  (folder, page) = (io.Folder.open_to_edit("book"), SvgFile { name: "page", svg: "new page" })
  same_size = SvgFile { name: "key", svg: "key 1" }
  expect save_with_answers([page], same_size, folder) fails io.Error { reason: :denied, .. }
  expect Fs.files == before

  save_with_answers([page], SvgFile { name: "key", svg: "key 12" }, folder)
  expect io.read("book/page") == page.svg.bytes
}
