// However the tree filled the built server's memory, there's still room to make room.
import net
import tasks
import ./client { Window, discard, empty_trash, make_file, make_folder, purge, trash }
import ./report { read_report }
import ./scarce { padded, with_server }

const volumes: List<Text> = ["home", "usb"]

type Filling = folders | files

// Makes calls until one gets `server_full`.
fn call_until_full(edit window: Window, call: fn(Int) -> Text) {
  var count = 0, is_full = false
  while not is_full {
    window.send(List.filled_by(200, index => call(count + index)).join("\n"))
    count += 200
    for _ in 0..200 {
      reply = window.receive()
      is_full = is_full or reply.contains("server_full")
      if not is_full and not reply.contains(`"ok"`) { panic("it got {reply}") }
    }
  }
}

// These fill one volume, and then the next.
fn place(number: Int, name_size: Size) -> Text {
  "/{volumes[number / 100_000]}/{padded(number, name_size)}"
}

// Returns the name of something small in /home.
fn fill(edit window: Window, filling: Filling) -> Text {
  match filling {
    :folders => call_until_full(edit window, number => make_folder(place(number, 1)))
    :files => call_until_full(edit window, number => make_file(place(number, 16), 0))
  }

  padded(0, if filling is :files { 16 } else { 1 })
}

fn expect_finished(edit window: Window, call: Str) {
  window.send(call)
  window.expect_line(`"accepted"`)
  ended = read_report(edit window)
  if ended.ending != "finished" or ended.outcomes.has("failed") { panic("{call} didn't finish") }
}

fn run(port: net.Port, filling: Filling) {
  var window = Window(port)
  window.expect_ok(make_file("/usb/t", 0))
  expect_finished(edit window, trash("/usb", ["t"]))
  name = fill(edit window, filling)

  var newcomer = Window(port)
  newcomer.send(`{"call":"volumes"}`)
  newcomer.expect_line(`"reply":"volumes"`)
  for call in [discard("/home", [name]), purge(1, ["t"]), empty_trash("usb")] {
    expect_finished(edit window, call)
  }
}

fn main() {
  with_server("64M", volumes, port => run(port, :folders))
  with_server("32M", volumes, port => run(port, :files))

  // The scripts' build has larger rows than a release, so its tables overshoot at other limits.
  for filling in Filling.all { with_server("35M", volumes, port => run(port, filling)) }
}
