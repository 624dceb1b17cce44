// What the scripts about memory share: a server that has little of it, and ways to use that up.
import exec
import net
import settings
import ./client { Window }
import ./support/call_lines { make_file, make_folder }

// Runs a scenario against a server of its own. Those that run at once need different lanes.
pub fn with_server<E>(
  memory: Setting,
  volumes: [Text],
  lane: Int = 0,
  scenario: fn(net.Port) fails E,
) {
  program = Env.get("PROGRAM") else panic("PROGRAM isn't set")
  first_port = settings.port("PORT") else panic("PORT isn't set")
  port = net.Port(Int(first_port) + lane)
  var options = volumes.map(name => "--volume={name}=1000000000")
  options.push("--listen=127.0.0.1:{port}")
  start = exec.Start {
    output: :pipe,
    error: :inherit,
    settings: [exec.EnvVar { name: "STET_MEMORY", value: memory }],
  }

  :started(server) =
    exec.start(exec.any_program(program, options), start) else panic("the server didn't start")
  if Exec.stream(server, :output)?.next() is none { panic("the server didn't start") }
  scenario(port)
  if exec.stop(server, :term, 10s) is not :exited(0) { panic("the server didn't stop cleanly") }
}

// Paths are nearly the longest, so that few files take a lot of memory.
pub fn long_name(number: Int) -> Text { "{number}".pad_end(250, 'x') }

// Makes four folders, each in the last, and returns the deepest.
pub fn make_deep_folder(edit window: Window, top: Str) -> Text {
  var folder = copy top
  window.expect_ok(make_folder(folder))
  for depth in 0..3 {
    folder.add("/{long_name(depth)}")
    window.expect_ok(make_folder(folder))
  }

  folder
}

pub fn make_long_files(edit window: Window, top: Str, count: Int) {
  folder = make_deep_folder(edit window, top)
  window.expect_all_ok(count, number => make_file("{folder}/{long_name(number)}", 1))
}

// Makes a folder of empty files, whose names are numbers that are padded to `name_size` bytes.
pub fn make_files(edit window: Window, folder: Str, count: Int, name_size: Size) {
  window.expect_ok(make_folder(folder))
  window.expect_all_ok(count, number => make_file("{folder}/{padded(number, name_size)}", 0))
}

// Makes /home/a, /home/a/a and so on, each with `count` files.
pub fn make_nested_files(edit window: Window, depth: Size, count: Int, name_size: Size) {
  for level in 1..=depth {
    make_files(edit window, "/home" + "/a".repeat(level), count, name_size)
  }
}

pub fn padded(number: Int, size: Size) -> Text { "{number}".pad_start(size, 'f') }

pub data Filler { folder: Text, file_count: Int }

// Makes long files until the server has no memory for more.
pub fn fill_memory(edit window: Window, top: Str) -> Filler {
  folder = make_deep_folder(edit window, top)
  var file_count = 0
  for batch in 0..990 {
    for number in 0..100 {
      window.send(make_file("{folder}/{long_name(100 * batch + number)}", 1))
    }

    for _ in 0..100 {
      if not window.receive().contains("server_full") { file_count += 1 }
    }

    if file_count < 100 * (batch + 1) { return Filler { folder, file_count } }
  }

  panic("the memory never filled")
}
