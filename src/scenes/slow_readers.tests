// Windows that are behind with their reading.
import server/scenarios { write_bytes, write_bytes_until }
import /test/support/call_lines {
  answer, cancel, discard, list_folder, list_volumes, make_file, make_folder,
}
import ../main { with_server }
import ./helpers { accepted, add_file, hold_home, move_big, names_in, ok, send, send_until }

// Sends calls, and returns only what the connection was already holding.
fn send_unread(window: Str, calls: [Text]) -> Text {
  write_bytes_until(window, calls.join("\n") + "\n", 0s, _ => true).bytes().utf8_lossy()
}

// Reads on from `unread`, until this many replies and the end of this operation have arrived.
fn catch_up(window: Str, unread: Str, reply_count: Int, operation: Int) -> List<Text> {
  rest = write_bytes_until(window, "", 60s, so_far => {
    text = unread + so_far.bytes().utf8_lossy()
    text.ends_with("\n")
      and text.count(`{"reply"`) == reply_count
      and text.contains("\"operation\":{operation},\"ending\"")
  })

  (unread + rest.bytes().utf8_lossy()).lines().map(each => copy each)
}

// Its account is several times what a connection holds.
fn long_winded_discard() -> Text {
  names = List.filled_by(2000, number => "{number}".pad_start(250, 'x'))
  discard("/nowhere", names)
}

table EarlierCall | line: Text            | reply: Str {
  volumes         | list_volumes()        | `"volumes"`
  list            | list_folder("/home")  | `"listing"`
  make_folder     | make_folder("/usb/x") | `"busy"`
  answer          | answer(1, 1, "skip")  | `"no_such_question"`
  cancel          | cancel(99)            | `"no_such_operation"`
  mistake         | `{"call":"dance"}`    | `"bad_call"`
}

type FewCalls = List<EarlierCall> where it.size <= 8

// Operation 1 moves a file for four seconds, and operation 2 waits to discard it.
fn cancel_while_behind(id: Int, earlier: [EarlierCall], is_paused: Bool = false) {
  add_file("/home/big", 400)
  _ = send_until("a", move_big, "progress")
  _ = send_until("a", discard("/usb", ["big"]), "accepted")
  var unread = send_unread("a", [long_winded_discard()])
  scenarios.wait(1s)
  unread += send_unread("a", earlier.map(call => copy call.line) + [cancel(id)])

  scenarios.wait(10s)
  has_moved = id == 2 and not is_paused
  expect names_in("/home").has("big") != has_moved and names_in("/usb").has("big") == has_moved

  lines = catch_up("a", unread, earlier.size + 2, id)
  replies = lines.filter(line => line.starts_with(`{"reply"`))
  for index, call in earlier { expect replies[1 + index].contains(call.reply) }
  expect replies.last() == ok

  // Nothing overtakes what was queued before it.
  after_ok = lines[(lines.find(ok) else panic("there's no ok"))..].join("")
  expect after_ok.contains("\"operation\":{id},\"ending\":\"canceled\"")
  expect not after_ok.contains("\"progress\",\"operation\":{id}")
  expect not after_ok.contains(`"operation":3`)
}

test "a window that's behind can cancel, whatever it called first" (
  is_running: Bool,
  earlier: FewCalls,
) with scenarios {
  set_time_limit(120s)
  with_server(() => cancel_while_behind(if is_running { 1 } else { 2 }, earlier))
}

test "a cancel isn't too late behind more replies than the server will keep" with scenarios {
  set_time_limit(120s)
  with_server(() => {
    files = List.filled_by(200, number => make_file("/home/{number}", 0, "\u{1}".repeat(256)))
    _ = send("setup", files.join("\n"))
    cancel_while_behind(each(1, 2), List.filled(30, EarlierCall.list), is_paused: true)
  })
}

test "half of a cancel doesn't pause anything" with scenarios {
  with_server(() => {
    add_file("/home/big", 400)
    _ = send_until("a", move_big, "progress")
    _ = write_bytes("a", `{"call":"cancel",`, 0s)
    scenarios.wait(5s)
    expect names_in("/usb") == ["big"]
  })
}

test "a window that reads nothing for a minute is disconnected, but not one that reads slowly"
    with scenarios {
  with_server(() => {
    hold_home()
    expect send("b", discard("/home", ["a"])) == [accepted(2, [1])]
    _ = send_unread("a", [long_winded_discard()])
    for _ in 0..3 {
      scenarios.wait(50s)
      _ = send_unread("a", [list_volumes()])
    }

    expect names_in("/home") == ["a"]
    scenarios.wait(70s)
    expect names_in("/home") == []
  })
}
