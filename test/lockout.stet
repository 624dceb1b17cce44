// However the tree filled the built server's memory, a window can still connect and discard.
import net
import tasks
import ./support/call_lines {
  copy_files, discard, empty_trash, list_volumes, make_file, make_folder, purge, rename, trash,
}
import ./support/filling { make_files, padded }
import ./support/report { read_report }
import ./support/server { with_server }
import ./support/window { Window }

const volumes: List<Text> = ["home", "usb"]

type Filling = folders | files | copies | longer_paths

// Makes calls until one gets `server_full`.
fn call_until_full(edit window: Window, call: fn(Int) -> Text) {
  var count = 0, is_full = false
  while not is_full {
    window.send(List.filled_by(200, index => call(count + index)).join("\n"))
    count += 200
    for _ in 0..200 {
      reply = window.receive()
      is_full = is_full or reply.contains("server_full")
      if not is_full and not reply.contains(`"ok"`) { panic("it got {reply}") }
    }
  }
}

// These fill one volume, and then the next.
fn place(number: Int, name_size: Size) -> Text {
  "/{volumes[number / 99_999]}/{padded(number, name_size)}"
}

// Copies a folder until that's refused or aborted.
fn copy_until_full(edit window: Window) {
  make_files(edit window, "/home/original", 4000, 1)
  for number in 0..46 {
    folder = "/{volumes[number % 2]}/{number}"
    window.send(make_folder(folder))
    if window.receive().contains("server_full") { return }
    window.send(copy_files("/home", ["original"], folder))
    if window.receive().contains("server_full") { return }
    if read_report(edit window).ending == "aborted" { return }
  }

  panic("the memory never filled")
}

// Each rename lengthens many paths at once.
fn rename_until_full(edit window: Window) {
  call_until_full(edit window, number => {
    folder = place(number / 2000 * 2000, 1)
    match number % 2000 {
      0 => make_folder(folder)
      1999 => rename(folder, padded(number, 255))
      else => make_file("{folder}/{number}", 0)
    }
  })
}

fn fill(edit window: Window, filling: Filling) {
  match filling {
    :folders => call_until_full(edit window, number => make_folder(place(number, 1)))
    :files => call_until_full(edit window, number => make_file(place(number, 16), 0))
    :copies => copy_until_full(edit window)
    :longer_paths => rename_until_full(edit window)
  }

  // Small things may fit where a large one didn't.
  call_until_full(edit window, number => make_file("/usb/last {number}", 0))
}

fn expect_finished(edit window: Window, call: Str) {
  window.send(call)
  window.expect_line(`"accepted"`)
  ended = read_report(edit window)
  if ended.ending != "finished" or ended.outcomes.has("failed") { panic("{call} didn't finish") }
}

fn run(port: net.Port, filling: Filling) {
  var window = Window(port)
  window.expect_ok(make_file("/usb/t", 0))
  expect_finished(edit window, trash("/usb", ["t"]))
  window.expect_ok(make_folder("/home/small"))
  fill(edit window, filling)

  var newcomer = Window(port)
  newcomer.send(list_volumes())
  newcomer.expect_line(`"reply":"volumes"`)
  for call in [discard("/home", ["small"]), purge(1, ["t"]), empty_trash("usb")] {
    expect_finished(edit window, call)
  }
}

// Whether a table's growth overshoots depends on where it falls, so this tries many limits.
const limits: List<Setting> = [
  "16M", "17M", "18M", "19M", "20M", "22M", "24M", "26M", "29M", "32M", "35M", "36M",
]

const lanes = 4

fn main() {
  with_server("64M", volumes, port => run(port, :folders))
  tasks.each_index(lanes, lane => {
    for index in lane..limits.size by lanes {
      for filling in Filling.all {
        Log.line("{limits[index]}, full of {filling.name}")
        with_server(limits[index], volumes, lane: lane, port => run(port, filling))
      }
    }
  })
}
