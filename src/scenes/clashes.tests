// Questions about names that are taken, and their answers.
import server/scenarios
import /test/support/call_lines { answer, copy_files }
import ../main { with_server }
import ./helpers {
  add_file, add_folder, ended, move_big, names_in, paths_in, refused, send, send_until,
}

test "a clash calls back, and only the window that was asked can answer" with scenarios {
  with_server(() => {
    add_file("/home/big", 30)
    add_folder("/usb/big")
    expect send_until("a", move_big, "question").last()
      == `{"notice":"question","operation":1,"question":1,"source":"/home/big","target":"/usb/big",`
        + `"incoming":{"kind":"file","size":30,"content":""},"existing":{"kind":"folder"},`
        + `"choices":["skip","replace","keep_both"]}`

    keep_both = answer(1, 1, "keep_both")
    expect send("b", keep_both) == [refused("no_such_operation")]
    expect send("a", answer(1, 1, "merge")) == [refused("not_offered")]
    _ = send_until("a", keep_both, `"target":"/usb/big (2)","choice":"keep_both"`)
    expect names_in("/usb") == ["big", "big (2)"]
  })
}

test "apply to all reaches no other operation, even one of the same window" with scenarios {
  with_server(() => {
    for folder in ["/home/x", "/home/y", "/usb/x", "/usb/y"] {
      add_folder(folder)
      for name in ["a", "b"] { add_file("{folder}/{name}", 1) }
    }

    copy_x = copy_files("/home/x", ["a", "b"], "/usb/x")
    _ = send_until("a", copy_x, `"operation":1,"question":1`)
    _ = send_until("a", copy_x.replace("/x", "/y"), `"operation":2,"question":1`)
    _ = send_until(
      "a",
      answer(1, 1, "keep_both", apply_to_all: true),
      `"operation":1,"ending":"finished","outcomes":{"copied":2}`,
    )
    expect names_in("/usb/x") == ["a", "a (2)", "b", "b (2)"] and names_in("/usb/y") == ["a", "b"]

    // The one that ran beside it still asks about each clash, and so does a later one.
    _ = send_until("a", answer(2, 1, "skip"), `"operation":2,"question":2`)
    _ = send_until("a", copy_x, `"operation":3,"question":1`)
  })
}

test "a file has no line while its question is open, and the pages add up" with scenarios {
  with_server(() => {
    for folder in ["/home/d", "/usb/d"] { add_folder(folder) }
    for i in 0..250 { add_file("/home/d/{i.zero_pad(3)}", 0) }
    add_file("/usb/d/000", 0)
    _ = send_until("a", copy_files("/home", ["d"], "/usb"), "question")
    merge = answer(1, 1, "merge")
    so_far = send_until("a", merge, `"question":2`)
    expect names_in("/usb/d").size == 250
    expect paths_in(so_far).size == 250 and not paths_in(so_far).has("/home/d/000")

    rest = send_until("a", answer(1, 2, "skip"), ended)
    expect paths_in(rest) == ["/home/d/000"] and Set.of(paths_in(so_far + rest)).size == 251
    expect rest.last()
      == `{"notice":"ended","operation":1,"ending":"finished","outcomes":{"copied":250,"skipped":1}}`
  })
}
