// Windows that are far behind on the largest accounts, on the built server.
import net
import tasks
import ./support/call_lines {
  cancel, copy_files, discard, make_file, make_folder, move_files, trash,
}
import ./support/filling { make_files }
import ./support/listing { file_count, places_below }
import ./support/report { Report, read_report }
import ./support/server { with_server }
import ./support/window { Window }

fn a_slow_reader_cancels_a_waiting_discard(port: net.Port) {
  var window = Window(port), other = Window(port)
  make_files(edit window, "/home/d", 99_000, 40)
  for folder in ["/home/p", "/usb/b"] { window.expect_ok(make_folder(folder)) }
  window.expect_ok(make_file("/home/p/film", 400_000_000))
  window.expect_ok(make_file("/home/p/only", 5))
  window.send(copy_files("/home/p", ["film"], "/usb/b"))
  window.send(discard("/home", ["p"]))
  window.send(trash("/home", ["d"]))
  window.skip_to(`"notice":"account","operation":3`)

  window.send_now(cancel(2))
  var line = window.receive()
  while not line.starts_with(`{"reply"`) {
    _ = tasks.sleep(20ms)
    line = window.receive()
  }

  if line != `{"reply":"ok"}` { panic("the cancel got {line}") }
  window.skip_to(`"operation":2,"ending":"canceled"`)
  if places_below(edit other, ["/home/p"]).size != 2 { panic("a file has gone") }
}

fn a_slow_reader_cancels_a_running_discard(port: net.Port) {
  var window = Window(port), other = Window(port), report = Report()
  make_files(edit window, "/home/d", 99_999, 40)
  before = places_below(edit window, ["/home"])
  window.send(discard("/home", ["d"]))
  report.read_slowly_for(edit window, 2s)
  window.send_now(cancel(1))
  report.read_slowly_for(edit window, 1s)
  files_left = file_count(edit other)

  report.read_slowly_for(edit window, 5s)
  report.read_to_end(edit window)
  report.expect_canceled()
  if file_count(edit other) != files_left { panic("it went on for over a second") }
  report.expect_true(before, before, places_below(edit window, ["/home"]))
}

fn a_window_that_does_not_read_starts_nothing(port: net.Port) {
  var window = Window(port), other = Window(port)
  make_files(edit window, "/home/d", 99_000, 40)
  window.expect_ok(make_folder("/home/e"))
  window.send(move_files("/home", ["d"], "/home/e") + "\n" + discard("/home", ["e"]))
  _ = tasks.sleep(12s)
  if file_count(edit other) != 99_000 { panic("the discard has started") }

  read_report(edit window).expect_all("finished", "moved", 99_001)
  read_report(edit window).expect_all("finished", "discarded", 99_002)
}

// There's always another call waiting, which might be a cancel.
fn a_window_that_never_stops_calling_sees_its_copy_end(port: net.Port) {
  var window = Window(port), has_ended = false
  window.expect_ok(make_file("/home/film", 200_000_000))
  window.send(copy_files("/home", ["film"], "/usb"))
  calls = List.filled(500, cancel(99).pad_end(100)).join("\n")
  window.send_now(calls)
  began = Clock.monotonic()
  while not has_ended {
    if Clock.monotonic() - began > 1m { panic("the copy took over a minute") }
    window.send_now(calls)
    var replies = 0
    while replies < 500 {
      line = window.receive()
      if line.starts_with(`{"reply"`) { replies += 1 }
      if line.contains(`"ending":"finished"`) { has_ended = true }
    }
  }
}

fn main() {
  tasks.each_index(4, lane => with_server("1G", lane: lane, port => match lane {
    0 => a_slow_reader_cancels_a_waiting_discard(port)
    1 => a_slow_reader_cancels_a_running_discard(port)
    2 => a_window_that_does_not_read_starts_nothing(port)
    else => a_window_that_never_stops_calling_sees_its_copy_end(port)
  }))
}
