// Runs operations whose accounts are too large for the built server's memory.
import net
import tasks
import ./support/call_lines { cancel, copy_files, discard, make_file, make_folder, move_files }
import ./support/filling { make_long_files }
import ./support/listing { places_below }
import ./support/report { read_report }
import ./support/server { with_server }
import ./support/window { Window }

const photo_entries = 99_100

fn make_photos(edit window: Window) {
  window.expect_ok(make_folder("/home/big"))
  for album in 0..99 {
    folder = "/home/big/Holiday album {album.zero_pad(3)}"
    window.expect_ok(make_folder(folder))
    window.expect_all_ok(
      1000,
      number => make_file("{folder}/IMG_20260101_{number.zero_pad(6)}.jpg", 1),
    )
  }
}

fn a_copy_ends_and_gives_up_its_turn(port: net.Port) {
  var window = Window(port), next = Window(port)
  make_photos(edit window)
  before = places_below(edit window, ["/home"])
  window.send(copy_files("/home", ["big"], "/usb"))
  window.expect_line(`"accepted"`)
  next.send(discard("/usb", ["other"]))
  next.expect_line(`"waits_for":[1]`)

  copied = read_report(edit window)
  if copied.size() != photo_entries or copied.ending is not "finished" | "aborted" {
    panic("it was {copied.ending}, with {copied.outcomes}")
  }

  copied.expect_true(before, before, places_below(edit window, ["/home", "/usb"]))
  if places_below(edit window, ["/home"]) != before { panic("the copy changed its sources") }
  discarded = read_report(edit next)
  discarded.expect_all("finished", "failed", 1)
  if discarded.reason_for("/usb/other") != "missing" { panic("it wasn't missing") }
}

fn a_discard_finishes(port: net.Port) {
  var window = Window(port)
  make_photos(edit window)
  window.send(discard("/home", ["big"]))
  read_report(edit window).expect_all("finished", "discarded", photo_entries)
  if not places_below(edit window, ["/home"]).is_empty() { panic("something is left") }
}

fn a_move_starts_and_ends(port: net.Port) {
  var window = Window(port)
  make_long_files(edit window, "/home/big", 40_000)
  before = places_below(edit window, ["/home"])
  window.send(move_files("/home", ["big"], "/usb"))
  moved = read_report(edit window)
  if not moved.has_started or moved.size() != 40_004 { panic("it had {moved.outcomes}") }
  moved.expect_true(before, before, places_below(edit window, ["/home", "/usb"]))
}

// However slowly it reads, a window is heard while its discard's pages keep coming.
fn a_slow_window_can_cancel_a_discard(port: net.Port) {
  var window = Window(port)
  make_long_files(edit window, "/home/big", 20_000)
  window.send(discard("/home", ["big"]))
  window.skip_to(`"notice":"account"`)
  window.send(cancel(1))
  while not window.receive().contains(`"reply"`) { _ = tasks.sleep(20ms) }
  window.skip_to(`"ending":"canceled"`)
}

fn main() {
  with_server("64M", a_slow_window_can_cancel_a_discard)
  with_server("128M", a_copy_ends_and_gives_up_its_turn)
  with_server("64M", a_discard_finishes)
  with_server("256M", a_move_starts_and_ends)
}
