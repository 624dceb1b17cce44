// How an operation reports its work, and waits for its turn.
import tasks
import server/scenarios
import /test/support/call_lines { answer, copy_files, discard, make_folder, move_files }
import ../main { with_server, with_small_server }
import ./helpers {
  accepted, account_in, add_file, add_folder, contents_of, ended, names_in, refused, send,
  send_until,
}

test "a move is counted, reports its progress and ends with an account" with scenarios {
  with_server(() => {
    add_file("/home/a", 15)
    total = `"total":{"files":1,"folders":0,"bytes":15}}`
    expect send_until("a", move_files("/home", ["a", "b"], "/usb"), ended) == [
      `{"reply":"accepted","operation":1,"waits_for":[]}`,
      `{"notice":"started","operation":1,` + total,
      `{"notice":"progress","operation":1,"handled":{"files":0,"folders":0,"bytes":10},` + total,
      `{"notice":"account","operation":1,"items":[`
        + `{"path":"/home/b","outcome":"failed","reason":"missing"}]}`,
      `{"notice":"progress","operation":1,"handled":{"files":1,"folders":0,"bytes":15},` + total,
      `{"notice":"account","operation":1,"items":[`
        + `{"path":"/home/a","kind":"file","outcome":"moved","target":"/usb/a"}]}`,
      `{"notice":"ended","operation":1,"ending":"finished","outcomes":{"failed":1,"moved":1}}`,
    ]
    expect names_in("/home") == [] and names_in("/usb") == ["a"]
  })
}

test "a folder can't be moved inside itself" with scenarios {
  with_server(() => {
    expect send("a", move_files("/home", ["a"], "/home/a/b")) == [refused("inside_itself")]
  })
}

test "an overlapping operation waits, and a separate one doesn't" with scenarios {
  with_server(() => {
    add_folder("/home/docs")
    add_file("/home/docs/big", 400)
    add_file("/home/note", 1)
    _ = send_until("a", copy_files("/home", ["docs"], "/usb"), "started")
    expect send("b", discard("/home/docs", ["big"])) == [accepted(2, [1])]
    expect send("c", make_folder("/home/docs/new")) == [refused("busy")]

    _ = send_until("c", discard("/home", ["note"]), ended)
    expect names_in("/home/docs") == ["big"] and names_in("/usb/docs") == []

    _ = send_until("b", "", ended)
    expect names_in("/home/docs") == [] and names_in("/usb/docs") == ["big"]
  })
}

test "a discard runs even if the copy that it waited for has failed" with scenarios {
  with_small_server(() => {
    add_file("/home/a", 500)
    add_file("/home/b", 1, "new")
    add_file("/usb/b", 1, "old")
    so_far = send_until("a", copy_files("/home", ["a", "b"], "/usb"), "question")
    expect send("a", discard("/home", ["a"])) == [accepted(2, [1])]

    lines = so_far + send_until("a", answer(1, 1, "skip"), `"operation":2,"ending"`)
    expect account_in(lines, 1) == ["/home/a failed no_space", "/home/b skipped"]
    expect account_in(lines, 2) == ["/home/a discarded"]
    expect contents_of("/home") == "b=new" and contents_of("/usb") == "b=old"
  })
}

test "when three windows move one file at once, just one of them gets it" with scenarios {
  with_server(() => {
    add_file("/home/a", 30)
    for i in 0..3 { add_folder("/usb/{i}") }
    summaries = simulate(only: [], () => tasks.map_index(3, i => {
      call = move_files("/home", ["a"], "/usb/{i}")
      copy send_until("window-{i}", call, ended).last() else panic("no summary")
    }))

    expect summaries.count(summary => summary.contains(`{"failed":1}`)) == 2
    for i, summary in summaries {
      expect (names_in("/usb/{i}") == ["a"]) == summary.contains(`{"moved":1}`)
    }
  })
}
