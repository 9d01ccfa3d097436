import file_details
import system { FakeDisk }
import ./main { key_for, page_for, small_book, stale_files }
import ./puzzles { Recipe }

type Obstacle = free_bytes(Int) | read_only(Text) | folder(Text) | link(Text)

test "a save that's refused, for either file or for want of room, changes nothing"
    with Fs, Disk, FileInfo, FileControl = FakeDisk.new() {
  recipe = Recipe { seed: 7, size: 12 }
  (page, key) = (page_for(recipe), key_for(recipe))
  names: List<Text> = ["twins-7-n12.svg", "twins-7-n12-key.svg"]
  rooms = [0, 1, page.size, key.size, page.size + key.size - 1]
  obstacles = rooms.map(room => Obstacle.free_bytes(room))
    + names.flat_map(name => [Obstacle.read_only(name), :folder(name), :link(name)])

  for name in names { Fs.files["book/{name}"] = copy "an earlier {name}".bytes }
  match each(obstacles) {
    :free_bytes(room) => Fs.free_bytes = room
    :read_only(name) => file_details.chmod("book/{name}", 0o444)
    :folder(name) => {
      io.remove("book/{name}")
      io.make_folders("book/{name}/inside")
    }
    :link(name) => {
      io.rename("book/{name}", "book/moved.svg")
      file_details.make_symlink("moved.svg", "book/{name}")
    }
  }

  before = copy Fs.files
  expect save_puzzle(make_puzzle(recipe), :a4, io.Folder.open_to_edit("book")) fails io.Error { .. }

  expect Fs.files == before
}

test "a book's file that's read-only, or is a link, isn't replaced"
    with Fs, Disk, FileInfo, FileControl = FakeDisk.new() {
  name = each("puzzle-01.svg", "puzzle-03.svg", "solutions-01.svg")
  for (path, svg) in stale_files() { Fs.files[path] = copy svg.bytes }
  if each(false, true) {
    file_details.chmod("out/twins-7-book4-n12/{name}", 0o444)
  } else {
    io.remove("out/twins-7-book4-n12/{name}")
    file_details.make_symlink("puzzle-04.svg", "out/twins-7-book4-n12/{name}")
  }

  before = copy Fs.files
  folder = io.Folder.open_to_edit("out")
  expect save_book(make_book(small_book), :a4, folder) fails io.Error { .. }
  expect Fs.files == before
}

test "a book isn't saved through a link to another book's folder"
    with Fs, Disk, FileInfo, FileControl = FakeDisk.new() {
  Fs.files["out/twins-8-book2/puzzle-01.svg"] = copy "another book's page".bytes
  file_details.make_symlink("twins-8-book2", "out/twins-7-book2")
  before = copy Fs.files
  options = Options { seed: 7, black_and_white: false, out: none, key: false, book: 2 }
  expect save_and_list(options, "out") fails io.Error { .. }
  expect Fs.files == before
}
