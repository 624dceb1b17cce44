// What a window can still do once the built server's memory is full. A scene can't show that, as it
// has no limit.
import net
import tasks
import ./support/call_lines {
  answer, cancel, copy_files, discard, list_folder, list_volumes, make_file, make_folder,
  move_files,
}
import ./support/filling {
  fill_memory, long_name, make_files, make_long_files, make_long_path, padded,
}
import ./support/listing { file_count, places_below }
import ./support/report { Report, read_report }
import ./support/server { with_server }
import ./support/window { Window }

// Begins operation 1, which holds /home/big and /usb until its question is answered.
fn start_a_move_that_asks(edit window: Window, file_count: Int) {
  make_long_files(edit window, "/home/big", file_count)
  window.expect_ok(make_folder("/usb/big"))
  window.send(move_files("/home", ["big"], "/usb"))
  window.skip_to(`"question":1`)
}

fn a_window_that_leaves_gives_up_its_turn(port: net.Port) {
  var leaver = Window(port), next = Window(port)
  start_a_move_that_asks(edit leaver, 8000)
  next.send(discard("/usb", ["big"]))
  next.expect_line(`"waits_for":[1]`)
  _ = fill_memory(edit next, "/spare/filler")

  _ = take leaver
  read_report(edit next).expect_all("finished", "discarded", 1)
}

fn a_full_server_takes_a_cancel(port: net.Port) {
  var window = Window(port)
  make_long_files(edit window, "/home/big", 8000)
  window.expect_ok(make_folder("/usb/big"))
  before = places_below(edit window, ["/home/big", "/usb"])
  window.send(move_files("/home", ["big"], "/usb"))
  window.skip_to(`"question":1`)
  _ = fill_memory(edit window, "/home/filler")

  window.expect_ok(cancel(1))
  read_report(edit window).expect_all("canceled", "canceled", 8004)
  if places_below(edit window, ["/home/big", "/usb"]) != before { panic("something changed") }
}

// There's no memory for its whole account, so it gives that when its turn comes.
fn a_canceled_discard_keeps_its_place(port: net.Port) {
  var window = Window(port), other = Window(port)
  make_files(edit window, "/home/d", 50_000, 40)
  window.expect_ok(make_folder("/usb/b"))
  for file in ["/home/d/q", "/usb/b/q"] { window.expect_ok(make_file(file, 1)) }
  window.send(copy_files("/home/d", ["q"], "/usb/b"))
  window.skip_to(`"question":1`)
  window.send(discard("/home", ["d"]))
  window.expect_line(`"waits_for":[1]`)
  _ = fill_memory(edit window, "/usb/filler")

  // Each reply is the very next line, so no notice has come.
  for _ in 0..2 { window.expect_ok(cancel(2)) }
  window.send(list_folder("/usb/b"))
  window.expect_line(`"name":"q"`)
  other.send(cancel(2))
  other.expect_line(`"reason":"no_such_operation"`)
  other.send(discard("/home/d", [padded(0, 40)]))
  other.expect_line(`"operation":3,"waits_for":[2]`)

  window.expect_ok(answer(1, 1, "skip"))
  read_report(edit window).expect_all("finished", "skipped", 1)
  canceled = read_report(edit window)
  canceled.expect_all("canceled", "canceled", 50_002)
  if not canceled.has_started { panic("it didn't send started") }
  if canceled.has_progressed { panic("it reported progress") }
  read_report(edit other).expect_all("finished", "discarded", 1)
  if file_count(edit window) != 50_000 { panic("more than one file has gone") }
}

fn a_full_server_takes_a_discard(port: net.Port) {
  var window = Window(port)
  folder = fill_memory(edit window, "/spare/filler").folder
  window.send(discard(folder, [long_name(0)]))
  window.expect_line(`"accepted"`)
  read_report(edit window).expect_all("finished", "discarded", 1)
}

fn one_discard_empties_a_full_server(port: net.Port) {
  var window = Window(port)
  filler = fill_memory(edit window, "/home/big")
  window.send(discard("/home", ["big"]))
  read_report(edit window).expect_all("finished", "discarded", filler.size)
  window.expect_ok(make_file("/home/one more", 1))
}

// Each waits for all that came before it, so the line itself is large.
fn a_long_line_gets_through_a_full_server(port: net.Port) {
  var first = Window(port), windows = List<Window>()
  first.expect_ok(make_file("/usb/gate", 1))
  first.send(copy_files("/usb", ["gate"], "/usb"))
  first.skip_to(`"question":1`)
  for _ in 0..8 { windows.push(Window(port)) }
  for edit window in windows {
    for _ in 0..100 {
      window.send(copy_files("/home", ["nothing"], "/usb"))
      window.expect_line(`"accepted"`)
    }
  }

  _ = fill_memory(edit first, "/home/filler")
  first.expect_ok(cancel(1))
  for edit window in windows {
    for _ in 0..100 { read_report(edit window).expect_all("finished", "failed", 1) }
  }
}

fn served_window(port: net.Port) -> Window {
  var window = Window(port)
  window.send(list_volumes())
  window.expect_line(`"reply":"volumes"`)
  window
}

// That's one for each 4 MB of the limit.
fn sixteen_windows_are_the_most(port: net.Port) {
  var windows = List<Window>()
  for _ in 0..16 { windows.push(served_window(port)) }
  var extra = Window(port)
  extra.expect_line(`{"notice":"goodbye","reason":"server_full"}`)
  extra.expect_closed()

  _ = windows.pop()
  _ = tasks.sleep(1s)
  windows.push(served_window(port))
}

// The operations that are still waiting when the memory fills up. Each will need more of it, and a
// move does because its paths get longer.
type Backlog = nothing | copies | replacements | moves

const backlog_size = 99
const lines_per_account = 44

// Queues a backlog behind operation 1.
fn queue(edit window: Window, backlog: Backlog, long_path: Str) {
  for number in 0..backlog_size {
    window.expect_ok(make_folder("/spare/{number}"))
    if backlog is :moves {
      name = long_name(number)
      window.expect_ok(make_folder("/spare/{number}/{name}"))
      for file in 1..lines_per_account {
        window.expect_ok(make_file("/spare/{number}/{name}/{file}", 1))
      }

      window.send(move_files("/spare/{number}", [name], long_path))
    } else {
      if backlog is :replacements { window.expect_ok(make_folder("/spare/{number}/big")) }
      window.send(copy_files("/home", ["big"], "/spare/{number}"))
    }

    window.expect_line(`"waits_for":[1`)
  }
}

// However the memory was filled, every operation ends, and a new window can free some.
fn a_full_server_recovers(port: net.Port, backlog: Backlog) {
  var window = Window(port)
  long_path = make_long_path(edit window, "/usb/deep")
  start_a_move_that_asks(edit window, lines_per_account - 4)
  if backlog is not :nothing { queue(edit window, backlog, long_path) }
  folder = fill_memory(edit window, "/spare/filler").folder

  window.send(cancel(1))
  last = if backlog is :nothing { 1 } else { 1 + backlog_size }
  for operation in 1..=last {
    var report = Report()
    report.answer_to_end(edit window, operation, "replace")
    if report.size() != lines_per_account { panic("an account has {report.outcomes}") }
  }

  var newcomer = Window(port)
  for round in 0..20 {
    newcomer.send(discard(folder, List.filled_by(100, index => long_name(100 * round + index))))
    newcomer.expect_line(`"accepted"`)
    read_report(edit newcomer).expect_all("finished", "discarded", 100)
  }

  newcomer.expect_ok(make_file("/home/one more", 1))
}

fn main() {
  volumes: List<Text> = ["home", "usb", "spare"]
  with_server("64M", volumes, a_window_that_leaves_gives_up_its_turn)
  with_server("64M", a_full_server_takes_a_cancel)
  with_server("64M", a_canceled_discard_keeps_its_place)
  with_server("64M", volumes, a_full_server_takes_a_discard)
  with_server("64M", one_discard_empties_a_full_server)
  with_server("64M", a_long_line_gets_through_a_full_server)
  with_server("64M", sixteen_windows_are_the_most)
  for backlog in Backlog.all {
    with_server("64M", volumes, port => a_full_server_recovers(port, backlog))
  }
}
