// Runs the built server with little memory, and fills that up. A scene can't, as it has no limit.
import exec
import net
import settings
import ./client { Window, carry, discard, make_file, make_folder }

// Runs a scenario against a server of its own.
fn with_server<E>(scenario: fn(net.Port) fails E) {
  program = Env.get("PROGRAM") else panic("PROGRAM isn't set")
  port = settings.port("PORT") else panic("PORT isn't set")
  command = exec.any_program(program, [
    "--listen=127.0.0.1:{port}",
    "--volume=a=1000000",
    "--volume=b=1000000",
    "--volume=c=1000000",
  ])
  start = exec.Start {
    output: :pipe,
    error: :inherit,
    settings: [exec.EnvVar { name: "STET_MEMORY", value: "64M" }],
  }

  :started(server) = exec.start(command, start) else panic("the server didn't start")
  if Exec.stream(server, :output)?.next() is none { panic("the server didn't start") }
  scenario(port)
  if exec.stop(server, :term, 10s) is not :exited(0) { panic("the server didn't stop cleanly") }
}

// Paths are nearly the longest, so that few files take a lot of memory.
fn long_name(number: Int) -> Text { "{number}".pad_end(250, 'x') }

// Makes four folders, each in the last, and returns the deepest.
fn make_deep_folder(edit window: Window, top: Str) -> Text {
  var folder = copy top
  window.expect_ok(make_folder(folder))
  for depth in 0..3 {
    folder.add("/{long_name(depth)}")
    window.expect_ok(make_folder(folder))
  }

  folder
}

fn make_files(edit window: Window, top: Str, count: Int) {
  folder = make_deep_folder(edit window, top)
  for number in 0..count {
    window.expect_ok(make_file("{folder}/{long_name(number)}", 1))
  }
}

// Makes files until the server has no memory for more, and returns their folder.
fn fill_memory(edit window: Window) -> Text {
  folder = make_deep_folder(edit window, "/c/filler")
  for number in 0..99_000 {
    window.send(make_file("{folder}/{long_name(number)}", 1))
    if window.receive().contains("server_full") { return folder }
  }

  panic("the memory never filled")
}

// Begins operation 1, which holds /a/big and /b until its question is answered.
fn start_a_move_that_asks(edit window: Window, file_count: Int) {
  make_files(edit window, "/a/big", file_count)
  window.expect_ok(make_folder("/b/big"))
  window.send(carry("move", "/a", ["big"], "/b"))
  window.skip_to(`"question":1`)
}

fn a_window_that_leaves_gives_up_its_turn(port: net.Port) {
  var leaver = Window(port), next = Window(port)
  start_a_move_that_asks(edit leaver, 8000)
  next.send(discard("/b", ["big"]))
  next.expect_line(`"waits_for":[1]`)
  _ = fill_memory(edit next)

  _ = take leaver
  next.expect_account("discarded", 1)
}

fn a_cancel_that_does_not_fit_keeps_the_window(port: net.Port) {
  var window = Window(port)
  start_a_move_that_asks(edit window, 8000)
  _ = fill_memory(edit window)

  window.send(`{"call":"cancel","operation":1}`)
  window.expect_line("server_full")
  window.send(`{"call":"list","path":"/b"}`)
  window.expect_line(`"name":"big"`)
}

fn a_full_server_takes_a_discard(port: net.Port) {
  var window = Window(port)
  folder = fill_memory(edit window)
  window.send(discard(folder, [long_name(0)]))
  window.expect_line(`"accepted"`)
  window.expect_account("discarded", 1)
}

fn main() {
  with_server(a_window_that_leaves_gives_up_its_turn)
  with_server(a_cancel_that_does_not_fit_keeps_the_window)
  with_server(a_full_server_takes_a_discard)
}
