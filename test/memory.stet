// Runs the built server with little memory, and fills that up. A scene can't, as it has no limit.
import exec
import json { Json }
import net
import settings
import ./client { Window, carry, discard, make_file, make_folder }

// Runs a scenario against a server of its own.
fn with_server<E>(scenario: fn(net.Port) fails E) {
  program = Env.get("PROGRAM") else panic("PROGRAM isn't set")
  port = settings.port("PORT") else panic("PORT isn't set")
  command = exec.any_program(program, [
    "--listen=127.0.0.1:{port}",
    "--volume=a=1000000",
    "--volume=b=1000000",
    "--volume=c=1000000",
  ])
  start = exec.Start {
    output: :pipe,
    error: :inherit,
    settings: [exec.EnvVar { name: "STET_MEMORY", value: "64M" }],
  }

  :started(server) = exec.start(command, start) else panic("the server didn't start")
  if Exec.stream(server, :output)?.next() is none { panic("the server didn't start") }
  scenario(port)
  if exec.stop(server, :term, 10s) is not :exited(0) { panic("the server didn't stop cleanly") }
}

// Paths are nearly the longest, so that few files take a lot of memory.
fn long_name(number: Int) -> Text { "{number}".pad_end(250, 'x') }

// Makes four folders, each in the last, and returns the deepest.
fn make_deep_folder(edit window: Window, top: Str) -> Text {
  var folder = copy top
  window.expect_ok(make_folder(folder))
  for depth in 0..3 {
    folder.add("/{long_name(depth)}")
    window.expect_ok(make_folder(folder))
  }

  folder
}

fn make_files(edit window: Window, top: Str, count: Int) {
  folder = make_deep_folder(edit window, top)
  for number in 0..count {
    window.expect_ok(make_file("{folder}/{long_name(number)}", 1))
  }
}

// Makes files until the server has no memory for more, and returns their folder.
fn fill_memory(edit window: Window) -> Text {
  folder = make_deep_folder(edit window, "/c/filler")
  for number in 0..99_000 {
    window.send(make_file("{folder}/{long_name(number)}", 1))
    if window.receive().contains("server_full") { return folder }
  }

  panic("the memory never filled")
}

// Begins operation 1, which holds /a/big and /b until its question is answered.
fn start_a_move_that_asks(edit window: Window, file_count: Int) {
  make_files(edit window, "/a/big", file_count)
  window.expect_ok(make_folder("/b/big"))
  window.send(carry("move", "/a", ["big"], "/b"))
  window.skip_to(`"question":1`)
}

fn a_window_that_leaves_gives_up_its_turn(port: net.Port) {
  var leaver = Window(port), next = Window(port)
  start_a_move_that_asks(edit leaver, 8000)
  next.send(discard("/b", ["big"]))
  next.expect_line(`"waits_for":[1]`)
  _ = fill_memory(edit next)

  _ = take leaver
  next.expect_account("discarded", 1)
}

fn a_cancel_that_does_not_fit_keeps_the_window(port: net.Port) {
  var window = Window(port)
  start_a_move_that_asks(edit window, 8000)
  _ = fill_memory(edit window)

  window.send(`{"call":"cancel","operation":1}`)
  window.expect_line("server_full")
  window.send(`{"call":"list","path":"/b"}`)
  window.expect_line(`"name":"big"`)
}

fn a_full_server_takes_a_discard(port: net.Port) {
  var window = Window(port)
  folder = fill_memory(edit window)
  window.send(discard(folder, [long_name(0)]))
  window.expect_line(`"accepted"`)
  window.expect_account("discarded", 1)
}

// The operations that are still waiting when the memory fills up. Each will need more of it, and a
// move does because its paths get longer.
type Backlog = nothing | copies | replacements | moves

const backlog_size = 99
const lines_per_account = 44

// Queues a backlog behind operation 1.
fn queue(edit window: Window, backlog: Backlog, deep_folder: Str) {
  for number in 0..backlog_size {
    window.expect_ok(make_folder("/c/{number}"))
    if backlog is :moves {
      name = long_name(number)
      window.expect_ok(make_folder("/c/{number}/{name}"))
      for file in 1..lines_per_account {
        window.expect_ok(make_file("/c/{number}/{name}/{file}", 1))
      }

      window.send(carry("move", "/c/{number}", [name], deep_folder))
    } else {
      if backlog is :replacements { window.expect_ok(make_folder("/c/{number}/big")) }
      window.send(carry("copy", "/a", ["big"], "/c/{number}"))
    }

    window.expect_line(`"waits_for":[1`)
  }
}

data Heard is Json { notice: Text = "", operation: Int = 0, outcomes: Map<Text, Int> = Map() }

// Replaces whatever clashes, until this many operations have ended, each with a whole account.
fn see_through(edit window: Window, count: Int) {
  var ended = 0
  while ended < count {
    Heard { notice, operation, outcomes } = json.decode<Heard>(window.receive())
    if notice == "question" {
      answer = json.object().put("call", "answer").put("operation", operation).put("question", 1)
      window.send(answer.put("choice", "replace").finish())
    } else if notice == "ended" {
      if outcomes.values().sum() != lines_per_account { panic("an account has {outcomes}") }
      ended += 1
    }
  }
}

// However the memory was filled, every operation ends, and a new window can make room.
fn a_full_server_recovers(port: net.Port, backlog: Backlog) {
  var window = Window(port)
  deep_folder = make_deep_folder(edit window, "/b/deep")
  start_a_move_that_asks(edit window, lines_per_account - 4)
  if backlog is not :nothing { queue(edit window, backlog, deep_folder) }
  folder = fill_memory(edit window)

  window.send(`{"call":"cancel","operation":1}`)
  see_through(edit window, if backlog is :nothing { 1 } else { 1 + backlog_size })

  var newcomer = Window(port)
  for batch in 0..20 {
    newcomer.send(discard(folder, List.filled_by(100, index => long_name(100 * batch + index))))
    newcomer.expect_line(`"accepted"`)
    newcomer.expect_account("discarded", 100)
  }

  newcomer.expect_ok(make_file("/a/room again", 1))
}

fn main() {
  with_server(a_window_that_leaves_gives_up_its_turn)
  with_server(a_cancel_that_does_not_fit_keeps_the_window)
  with_server(a_full_server_takes_a_discard)
  for backlog in Backlog.all { with_server(port => a_full_server_recovers(port, backlog)) }
}
