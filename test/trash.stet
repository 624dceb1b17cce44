// Runs the trash at its largest sizes, on the built server.
import json
import net
import ./support/call_lines {
  empty_trash, list_trash, list_trash_after, make_file, make_folder, restore, trash,
}
import ./support/filling { fill_memory, make_long_path }
import ./support/listing { places_below }
import ./support/report { read_report }
import ./support/server { with_server }
import ./support/window { Window }

fn a_whole_volume_is_trashed_and_restored(port: net.Port) {
  var window = Window(port)
  folder = make_long_path(edit window, "/home/big") + "/deeper folder"
  window.expect_ok(make_folder(folder))
  window.expect_ok(make_file("{folder}/".pad_end(1024, 'x'), 0))
  window.expect_all_ok(99_994, number => make_file("/home/big/{number}", 0))
  before = places_below(edit window, ["/home"])

  window.send(trash("/home", ["big"]))
  read_report(edit window).expect_all("finished", "trashed", 100_000)
  window.send(make_folder("/home/one more"))
  window.expect_line("no_space")

  window.send(restore(1, ["big"]))
  read_report(edit window).expect_all("finished", "restored", 100_000)
  if places_below(edit window, ["/home"]) != before { panic("the tree isn't as it was") }
}

fn expect_page(edit window: Window, call: Str, size: Int, last: Str, has_more: Bool) {
  window.send(call)
  page = json.parse(window.receive())
  names = page.at("items").items().map(item => copy item.at("name").text())
  if names.size != size or names.last() != last or page.at("has_more").bool() != has_more {
    panic("the page has {names.size} items, up to {names.last() else "nothing"}")
  }
}

fn a_full_server_empties_its_trash(port: net.Port) {
  var window = Window(port)
  names = List.filled_by(1001, number => number.zero_pad(4))
  window.expect_ok(make_folder("/home/d"))
  window.expect_all_ok(names.size, number => make_file("/home/d/{names[number]}", 0))
  window.send(trash("/home/d", names))
  read_report(edit window).expect_all("finished", "trashed", 1001)
  expect_page(edit window, list_trash(), 1000, "0999", true)
  expect_page(edit window, list_trash_after(1, "0999"), 1, "1000", false)

  _ = fill_memory(edit window, "/home/filler")
  window.send(empty_trash("home"))
  read_report(edit window).expect_all("finished", "discarded", 1001)
}

// Each item repeats its folder's path, so this reply is larger than any other.
fn a_listing_that_does_not_fit_keeps_the_window(port: net.Port) {
  var window = Window(port), folder = "/home"
  for _ in 0..4 {
    folder.add("/" + `"`.repeat(250))
    window.expect_ok(make_folder(folder))
  }

  names = List.filled_by(1000, number => number.zero_pad(4))
  window.expect_all_ok(names.size, number => {
    make_file("{folder}/{names[number]}", 0, "\u{1}".repeat(256))
  })

  window.send(trash(folder, names))
  read_report(edit window).expect_all("finished", "trashed", 1000)
  expect_page(edit window, list_trash(), 1000, "0999", false)

  _ = fill_memory(edit window, "/home/filler")
  window.send(list_trash())
  window.expect_line(`"refused","reason":"server_full"`)
  window.send(empty_trash("home"))
  read_report(edit window).expect_all("finished", "discarded", 1000)
}

fn main() {
  with_server("1G", ["home"], a_whole_volume_is_trashed_and_restored)
  with_server("64M", ["home"], a_full_server_empties_its_trash)
  with_server("32M", ["home"], a_listing_that_does_not_fit_keeps_the_window)
}
