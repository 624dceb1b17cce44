// Renames the largest folders on the built server, with and without the memory for it.
import net
import ./support/call_lines { discard, list_volumes, make_file, make_folder, rename }
import ./support/filling { fill_memory, make_long_files }
import ./support/listing { places_below }
import ./support/report { read_report }
import ./support/server { with_server }
import ./support/window { Window }

const file_count = 99_999  // With their folder, these fill a volume.

fn the_largest_folder_is_renamed_at_once(port: net.Port) {
  var window = Window(port)
  window.expect_ok(make_folder("/home/big"))
  window.expect_all_ok(file_count, index => make_file("/home/big/{index + 1}", 0))

  began = Clock.monotonic()
  window.expect_ok(rename("/home/big", "large"))
  if Clock.monotonic() - began > 2s { panic("the rename took over two seconds") }

  files = List.filled_by(file_count, index => "/home/large/{index + 1}")
  if places_below(edit window, ["/home"]) != Set.of(files + ["/home/large"]) {
    panic("the files aren't the same")
  }

  window.send(list_volumes())
  window.expect_line(`"used":{"files":99999,"folders":1,"bytes":0}`)
}

// The server isn't full, but it runs out partway through the folder.
fn a_rename_that_does_not_fit_changes_nothing(port: net.Port) {
  var window = Window(port)
  make_long_files(edit window, "/home/big", 12_000)
  before = places_below(edit window, ["/home"])
  window.send(rename("/home/big", "large"))
  window.expect_line("server_full")
  if places_below(edit window, ["/home"]) != before { panic("something changed") }

  window.expect_ok(make_folder("/home/a"))
  window.expect_ok(rename("/home/a", "b"))
}

fn a_full_server_refuses_until_memory_is_freed(port: net.Port) {
  var window = Window(port)
  window.expect_ok(make_file("/home/a", 1))
  filler = fill_memory(edit window, "/home/filler")
  window.send(rename("/home/a", "b"))
  window.expect_line("server_full")

  window.send(discard("/home", ["filler"]))
  read_report(edit window).expect_all("finished", "discarded", filler.size)
  window.expect_ok(rename("/home/a", "b"))
}

fn main() {
  with_server("1G", ["home"], the_largest_folder_is_renamed_at_once)
  with_server("64M", ["home"], a_rename_that_does_not_fit_changes_nothing)
  with_server("32M", ["home"], a_full_server_refuses_until_memory_is_freed)
}
