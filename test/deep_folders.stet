// Runs operations on very deep folders, on the built server with little memory.
import net
import ./support/call_lines { cancel, copy_files, discard, move_files, trash }
import ./support/filling { fill_memory, make_nested_files }
import ./support/listing { places_below }
import ./support/report { Report, read_report }
import ./support/server { with_server }
import ./support/window { Window }

fn a_discard_finishes(port: net.Port) {
  var window = Window(port)
  make_nested_files(edit window, 380, 100, 255)
  began = Clock.monotonic()
  window.send(discard("/home", ["a"]))
  read_report(edit window).expect_all("finished", "discarded", 38_380)
  if Clock.monotonic() - began > 10s { panic("the discard took over ten seconds") }
}

fn another_operation_ends(port: net.Port, call: Str) {
  var window = Window(port)
  make_nested_files(edit window, 380, 100, 255)
  before = places_below(edit window, ["/home"])
  window.send(call)
  ended = read_report(edit window)
  if ended.ending is not "finished" | "aborted" { panic("it was {ended.ending}") }
  ended.expect_true(before, before, places_below(edit window, ["/home", "/usb"]))
}

fn a_discard_finishes_on_a_full_server(port: net.Port) {
  var window = Window(port)
  make_nested_files(edit window, 150, 80, 255)
  _ = fill_memory(edit window, "/usb/filler")
  window.send(discard("/home", ["a"]))
  read_report(edit window).expect_all("finished", "discarded", 12_150)
}

// The discard begins with plenty of memory, which then fills up.
fn a_full_server_cancels_a_running_discard(port: net.Port) {
  var window = Window(port), other = Window(port), report = Report()
  make_nested_files(edit window, 380, 260, 255)
  before = places_below(edit window, ["/home"])
  window.send(discard("/home", ["a"]))
  report.read_slowly_for(edit window, 3s)
  _ = fill_memory(edit other, "/usb/filler")

  window.send_now(cancel(1))
  report.read_to_end(edit window)
  report.expect_canceled()
  report.expect_true(before, before, places_below(edit window, ["/home"]))
}

fn main() {
  with_server("64M", a_discard_finishes)
  for call in [
    copy_files("/home", ["a"], "/usb"),
    move_files("/home", ["a"], "/usb"),
    trash("/home", ["a"]),
  ] {
    with_server("64M", port => another_operation_ends(port, call))
  }

  with_server("128M", a_discard_finishes_on_a_full_server)
  with_server("256M", a_full_server_cancels_a_running_discard)
}
