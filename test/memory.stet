// Runs the built server with little memory, and fills that up. A scene can't, as it has no limit.
import net
import ./support/call_lines {
  cancel, copy_files, discard, list_folder, make_file, make_folder, move_files,
}
import ./support/filling { fill_memory, long_name, make_long_files, make_long_path }
import ./support/report { Report, read_report }
import ./support/server { with_server }
import ./support/window { Window }

// Begins operation 1, which holds /a/big and /b until its question is answered.
fn start_a_move_that_asks(edit window: Window, file_count: Int) {
  make_long_files(edit window, "/a/big", file_count)
  window.expect_ok(make_folder("/b/big"))
  window.send(move_files("/a", ["big"], "/b"))
  window.skip_to(`"question":1`)
}

fn a_window_that_leaves_gives_up_its_turn(port: net.Port) {
  var leaver = Window(port), next = Window(port)
  start_a_move_that_asks(edit leaver, 8000)
  next.send(discard("/b", ["big"]))
  next.expect_line(`"waits_for":[1]`)
  _ = fill_memory(edit next, "/c/filler")

  _ = take leaver
  read_report(edit next).expect_all("finished", "discarded", 1)
}

// It keeps its place, since there's no room for its whole account.
fn a_cancel_that_does_not_fit_keeps_the_window(port: net.Port) {
  var window = Window(port)
  start_a_move_that_asks(edit window, 8000)
  window.send(discard("/a", ["big"]))
  window.expect_line(`"waits_for":[1]`)
  _ = fill_memory(edit window, "/c/filler")

  window.expect_ok(cancel(2))
  window.send(list_folder("/b"))
  window.expect_line(`"name":"big"`)
}

fn a_full_server_takes_a_discard(port: net.Port) {
  var window = Window(port)
  folder = fill_memory(edit window, "/c/filler").folder
  window.send(discard(folder, [long_name(0)]))
  window.expect_line(`"accepted"`)
  read_report(edit window).expect_all("finished", "discarded", 1)
}

// The operations that are still waiting when the memory fills up. Each will need more of it, and a
// move does because its paths get longer.
type Backlog = nothing | copies | replacements | moves

const backlog_size = 99
const lines_per_account = 44

// Queues a backlog behind operation 1.
fn queue(edit window: Window, backlog: Backlog, long_path: Str) {
  for number in 0..backlog_size {
    window.expect_ok(make_folder("/c/{number}"))
    if backlog is :moves {
      name = long_name(number)
      window.expect_ok(make_folder("/c/{number}/{name}"))
      for file in 1..lines_per_account {
        window.expect_ok(make_file("/c/{number}/{name}/{file}", 1))
      }

      window.send(move_files("/c/{number}", [name], long_path))
    } else {
      if backlog is :replacements { window.expect_ok(make_folder("/c/{number}/big")) }
      window.send(copy_files("/a", ["big"], "/c/{number}"))
    }

    window.expect_line(`"waits_for":[1`)
  }
}

// However the memory was filled, every operation ends, and a new window can make room.
fn a_full_server_recovers(port: net.Port, backlog: Backlog) {
  var window = Window(port)
  long_path = make_long_path(edit window, "/b/deep")
  start_a_move_that_asks(edit window, lines_per_account - 4)
  if backlog is not :nothing { queue(edit window, backlog, long_path) }
  folder = fill_memory(edit window, "/c/filler").folder

  window.send(cancel(1))
  last = if backlog is :nothing { 1 } else { 1 + backlog_size }
  for operation in 1..=last {
    var report = Report()
    report.answer_to_end(edit window, operation, "replace")
    if report.size() != lines_per_account { panic("an account has {report.outcomes}") }
  }

  var newcomer = Window(port)
  for batch in 0..20 {
    newcomer.send(discard(folder, List.filled_by(100, index => long_name(100 * batch + index))))
    newcomer.expect_line(`"accepted"`)
    read_report(edit newcomer).expect_all("finished", "discarded", 100)
  }

  newcomer.expect_ok(make_file("/a/room again", 1))
}

fn with_64_mb<E>(scenario: fn(net.Port) fails E) { with_server("64M", ["a", "b", "c"], scenario) }

fn main() {
  with_64_mb(a_window_that_leaves_gives_up_its_turn)
  with_64_mb(a_cancel_that_does_not_fit_keeps_the_window)
  with_64_mb(a_full_server_takes_a_discard)
  for backlog in Backlog.all { with_64_mb(port => a_full_server_recovers(port, backlog)) }
}
