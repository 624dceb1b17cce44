// Runs operations whose accounts are too large for the built server's memory.
import net
import tasks
import ./support/call_lines {
  answer, cancel, copy_files, discard, make_file, make_folder, move_files,
}
import ./support/filling { fill_memory, make_files, make_long_files }
import ./support/listing { file_count, places_below }
import ./support/report { read_report }
import ./support/server { with_server }
import ./support/window { Window }

const photo_entries = 99_100

fn make_photos(edit window: Window) {
  window.expect_ok(make_folder("/home/big"))
  for album in 0..99 {
    folder = "/home/big/Holiday album {album.zero_pad(3)}"
    window.expect_ok(make_folder(folder))
    window.expect_all_ok(
      1000,
      number => make_file("{folder}/IMG_20260101_{number.zero_pad(6)}.jpg", 1),
    )
  }
}

fn a_copy_ends_and_gives_up_its_turn(port: net.Port) {
  var window = Window(port), next = Window(port)
  make_photos(edit window)
  before = places_below(edit window, ["/home"])
  window.send(copy_files("/home", ["big"], "/usb"))
  window.expect_line(`"accepted"`)
  next.send(discard("/usb", ["other"]))
  next.expect_line(`"waits_for":[1]`)

  copied = read_report(edit window)
  if copied.size() != photo_entries or copied.ending is not "finished" | "aborted" {
    panic("it was {copied.ending}, with {copied.outcomes}")
  }

  copied.expect_true(before, before, places_below(edit window, ["/home", "/usb"]))
  if places_below(edit window, ["/home"]) != before { panic("the copy changed its sources") }
  discarded = read_report(edit next)
  discarded.expect_all("finished", "failed", 1)
  if discarded.reason_for("/usb/other") != "missing" { panic("it wasn't missing") }
}

fn a_discard_finishes(port: net.Port) {
  var window = Window(port)
  make_photos(edit window)
  window.send(discard("/home", ["big"]))
  read_report(edit window).expect_all("finished", "discarded", photo_entries)
  if not places_below(edit window, ["/home"]).is_empty() { panic("something is left") }
}

fn a_move_starts_and_ends(port: net.Port) {
  var window = Window(port)
  make_long_files(edit window, "/home/big", 40_000)
  before = places_below(edit window, ["/home"])
  window.send(move_files("/home", ["big"], "/usb"))
  moved = read_report(edit window)
  if not moved.has_started or moved.size() != 40_004 { panic("it had {moved.outcomes}") }
  moved.expect_true(before, before, places_below(edit window, ["/home", "/usb"]))
}

fn a_full_server_takes_a_cancel(port: net.Port) {
  var window = Window(port)
  make_long_files(edit window, "/home/big", 8000)
  window.expect_ok(make_folder("/usb/big"))
  before = places_below(edit window, ["/home/big", "/usb"])
  window.send(move_files("/home", ["big"], "/usb"))
  window.skip_to(`"question":1`)
  _ = fill_memory(edit window, "/home/filler")

  window.expect_ok(cancel(1))
  read_report(edit window).expect_all("canceled", "canceled", 8004)
  if places_below(edit window, ["/home/big", "/usb"]) != before { panic("something changed") }
}

fn a_full_server_cancels_a_waiting_discard(port: net.Port) {
  var window = Window(port)
  make_files(edit window, "/home/d", 50_000, 40)
  window.expect_ok(make_folder("/usb/b"))
  for file in ["/home/d/q", "/usb/b/q"] { window.expect_ok(make_file(file, 1)) }
  window.send(copy_files("/home/d", ["q"], "/usb/b"))
  window.skip_to(`"question":1`)
  window.send(discard("/home", ["d"]))
  window.expect_line(`"waits_for":[1]`)
  _ = fill_memory(edit window, "/usb/filler")

  window.expect_ok(cancel(2))
  window.expect_ok(answer(1, 1, "skip"))
  read_report(edit window).expect_all("finished", "skipped", 1)
  read_report(edit window).expect_all("canceled", "canceled", 50_002)
  if file_count(edit window) != 50_001 { panic("a file has gone") }
}

fn one_discard_empties_a_full_server(port: net.Port) {
  var window = Window(port)
  filler = fill_memory(edit window, "/home/big")
  window.send(discard("/home", ["big"]))
  read_report(edit window).expect_all("finished", "discarded", filler.size)
  window.expect_ok(make_file("/home/room again", 1))
}

// However slowly it reads, a window is heard while its discard's pages keep coming.
fn a_slow_window_can_cancel_a_discard(port: net.Port) {
  var window = Window(port)
  make_long_files(edit window, "/home/big", 20_000)
  window.send(discard("/home", ["big"]))
  window.skip_to(`"notice":"account"`)
  window.send(cancel(1))
  while not window.receive().contains(`"reply"`) { _ = tasks.sleep(20ms) }
  window.skip_to(`"ending":"canceled"`)
}

// Each waits for all that came before it, so the line itself is large.
fn a_long_line_gets_through_a_full_server(port: net.Port) {
  var first = Window(port), windows = List<Window>()
  first.expect_ok(make_file("/usb/gate", 1))
  first.send(copy_files("/usb", ["gate"], "/usb"))
  first.skip_to(`"question":1`)
  for _ in 0..8 { windows.push(Window(port)) }
  for edit window in windows {
    for _ in 0..100 {
      window.send(copy_files("/home", ["nothing"], "/usb"))
      window.expect_line(`"accepted"`)
    }
  }

  _ = fill_memory(edit first, "/home/filler")
  first.expect_ok(cancel(1))
  for edit window in windows {
    for _ in 0..100 { read_report(edit window).expect_all("finished", "failed", 1) }
  }
}

fn main() {
  with_server("64M", a_long_line_gets_through_a_full_server)
  with_server("64M", a_slow_window_can_cancel_a_discard)
  with_server("64M", a_full_server_takes_a_cancel)
  with_server("64M", a_full_server_cancels_a_waiting_discard)
  with_server("128M", a_copy_ends_and_gives_up_its_turn)
  with_server("64M", a_discard_finishes)
  with_server("256M", a_move_starts_and_ends)
  with_server("64M", one_discard_empties_a_full_server)
}
