// A cancel is in time even behind calls that take longer than the operation would.
import net
import tasks
import ./support/call_lines { cancel, list_volumes, make_file, move_files, rename }
import ./support/filling { make_files }
import ./support/listing { places_below }
import ./support/report { Report }
import ./support/server { with_server }
import ./support/window { Window }

// The move takes a second and a half, and each rename about a tenth of a second.
fn move_behind_renames(port: net.Port, last_call: Str, is_canceled: Bool) {
  var window = Window(port), report = Report()
  make_files(edit window, "/home/d", 99_000, 8)
  window.expect_ok(make_file("/home/big", 150))
  window.send(move_files("/home", ["big"], "/usb"))
  window.skip_to(`"notice":"progress"`)

  there_and_back = "{rename("/home/d", "e")}\n{rename("/home/e", "d")}\n"
  window.send_now(there_and_back.repeat(12) + last_call)
  replies = report.read_replies(edit window, 25)
  if replies != List<Text>.filled(24, "ok") + [if is_canceled { "ok" } else { "volumes" }] {
    panic("the replies were {replies}")
  }

  report.read_to_end(edit window)
  on_usb = places_below(edit window, ["/usb"]).keys()
  if is_canceled {
    report.expect_all("canceled", "canceled", 1)
    if not on_usb.is_empty() { panic("the move has left {on_usb}") }
  } else {
    report.expect_all("finished", "moved", 1)
    if on_usb != ["/usb/big"] { panic("the move has left {on_usb}") }
  }
}

fn main() {
  tasks.each_index(3, lane => with_server(speed: 100, lane: lane, port => match lane {
    0 => move_behind_renames(port, cancel(1), is_canceled: true)
    1 => move_behind_renames(port, `{"call":"c\u0061ncel","operation":1}`, is_canceled: true)
    else => move_behind_renames(port, list_volumes(), is_canceled: false)
  }))
}
