// Canceling an operation, by a call or by disconnecting.
import server/scenarios { close }
import /test/support/call_lines { cancel, discard }
import ../main { with_server }
import ./helpers { accepted, add_file, ended, move_big, names_in, ok, refused, send, send_until }

test "only its own window can cancel an operation, and no half file is left" with scenarios {
  with_server(() => {
    add_file("/home/big", 400)
    _ = send_until("a", move_big, "progress")
    expect send("b", cancel(1)) == [refused("no_such_operation")]
    expect send_until("a", cancel(1), ended).last_items(3) == [
      ok,
      `{"notice":"account","operation":1,"items":[{"path":"/home/big","kind":"file","outcome":"canceled"}]}`,
      `{"notice":"ended","operation":1,"ending":"canceled","outcomes":{"canceled":1}}`,
    ]
    expect send("a", cancel(1)) == [refused("no_such_operation")]
    expect names_in("/home") == ["big"] and names_in("/usb") == []
    add_file("/usb/all the room", 500)
  })
}

test "an operation that's canceled while it waits still accounts for its files" with scenarios {
  with_server(() => {
    add_file("/home/big", 400)
    _ = send_until("a", move_big, "progress")
    _ = send("b", discard("/home", ["big"]))
    expect send("b", cancel(2))[1]
      == `{"notice":"account","operation":2,"items":[{"path":"/home/big","kind":"file","outcome":"canceled"}]}`
    _ = send_until("a", "", `{"moved":1}`)
  })
}

test "a window that disconnects gives up its turns and its room" with scenarios {
  with_server(() => {
    add_file("/home/big", 400)
    _ = send_until("a", move_big, "progress")
    _ = send_until("a", discard("/home", ["big"]), "accepted")
    expect send("b", move_big) == [accepted(3, [1, 2])]
    close("a")
    _ = send_until("b", "", `{"moved":1}`)
    expect names_in("/home") == [] and names_in("/usb") == ["big"]
  })
}
