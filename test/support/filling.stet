// Ways to fill the server's tree, and its memory.
import ./call_lines { make_file, make_folder }
import ./window { Window }

// Paths are nearly the longest, so that few files take a lot of memory.
pub fn long_name(number: Int) -> Text { "{number}".pad_end(250, 'x') }

// Makes `top` and three folders with long names, each in the last, and returns the innermost.
pub fn make_long_path(edit window: Window, top: Str) -> Text {
  var folder = copy top
  window.expect_ok(make_folder(folder))
  for depth in 0..3 {
    folder.add("/{long_name(depth)}")
    window.expect_ok(make_folder(folder))
  }

  folder
}

pub fn make_long_files(edit window: Window, top: Str, count: Int) {
  folder = make_long_path(edit window, top)
  window.expect_all_ok(count, number => make_file("{folder}/{long_name(number)}", 1))
}

// Makes a folder of empty files, whose names are numbers that are padded to `name_size` bytes.
pub fn make_files(edit window: Window, folder: Str, count: Int, name_size: Size) {
  window.expect_ok(make_folder(folder))
  window.expect_all_ok(count, number => make_file("{folder}/{padded(number, name_size)}", 0))
}

// Makes /home/a, /home/a/a and so on, each with `count` files.
pub fn make_nested_files(edit window: Window, depth: Size, count: Int, name_size: Size) {
  for level in 1..=depth {
    make_files(edit window, "/home" + "/a".repeat(level), count, name_size)
  }
}

pub fn padded(number: Int, size: Size) -> Text { "{number}".pad_start(size, 'f') }

pub data Filler {
  folder: Text,  // where its files are
  size: Int,     // its files, and the four folders that lead to them
}

// Makes long files until the server has no memory for more.
pub fn fill_memory(edit window: Window, top: Str) -> Filler {
  folder = make_long_path(edit window, top)
  var file_count = 0
  for round in 0..990 {
    for number in 0..100 {
      window.send(make_file("{folder}/{long_name(100 * round + number)}", 1))
    }

    for _ in 0..100 {
      if not window.receive().contains("server_full") { file_count += 1 }
    }

    if file_count < 100 * (round + 1) { return Filler { folder, size: file_count + 4 } }
  }

  panic("the memory never filled")
}
