// Renaming, by itself and beside operations.
import tasks
import server/scenarios
import /test/support/call_lines {
  answer, cancel, copy_files, discard, list_folder, move_files, rename, restore, trash,
}
import ../main { with_server, with_small_server }
import ./helpers {
  accepted, account_of, add_file, add_folder, bad_call, contents_of, items_in_trash, names_in, ok,
  paths_in, refused, room_on, send, send_until,
}

const copy_film = copy_files("/home", ["film"], "/usb")

test "a rename happens at once, with no notice and no number" with scenarios {
  with_small_server(() => {
    add_file("/home/paln.txt", 10, "one")
    expect send("a", rename("/home/paln.txt", "plan.txt")) == [ok]
    expect send("a", rename("/home/plan.txt", "Plan.txt")) == [ok]
    expect send("b", list_folder("/home")) == [
      `{"reply":"listing","entries":[{"name":"Plan.txt",`
        + `"entry":{"kind":"file","size":10,"content":"one"}}],"has_more":false}`,
    ]
    copy_plan = copy_files("/home", ["Plan.txt"], "/usb")
    expect send_until("a", copy_plan, `{"copied":1}`)[0] == accepted(1, [])
  })
}

test "a folder can be renamed on a full volume" with scenarios {
  with_small_server(() => {
    for folder in ["/home/d", "/home/d/sub", "/home/d2"] { add_folder(folder) }
    add_file("/home/d/a", 600, "A")
    add_file("/home/d/sub/b", 400, "B")
    expect send("a", rename("/home/d", "e")) == [ok]
    expect contents_of("/home") == "d2/ e/"
    expect contents_of("/home/e") == "a=A sub/" and contents_of("/home/e/sub") == "b=B"
    expect send("a", list_folder("/home/d")) == [refused("missing")]
    expect room_on("home") == ("2+3=1000", "0+0=0")
  })
}

test "a rename that's refused, or that keeps the name, changes nothing" with scenarios {
  with_small_server(() => {
    for name in ["a", "b"] { add_file("/home/{name}", 1, name) }
    for folder in ["/home/d", "/home/e"] { add_folder(folder) }
    for (path, name, reason) in [
      ("/home/a", "b", "name_taken"),
      ("/home/a", "d", "name_taken"),
      ("/home/d", "e", "name_taken"),
      ("/home/nope", "a", "missing"),
      ("/home/nope", "nope", "missing"),
      ("/home/a/x", "y", "missing"),
      ("/home", "usb", "outside_volumes"),
      ("/", "x", "outside_volumes"),
    ] {
      expect send("a", rename(path, name)) == [refused(reason)]
    }

    for name in ["d/a", "..", "", "x".repeat(256)] {
      expect send("a", rename("/home/a", name))[0].starts_with(bad_call)
    }

    expect send("a", rename("/home/a", "a")) == [ok]
    expect names_in("/") == ["home", "usb"] and contents_of("/home") == "a=a b=b d/ e/"
    expect room_on("home") == ("2+2=2", "0+0=0")
  })
}

test "a rename can give a file the longest path, and no longer" with scenarios {
  with_small_server(() => {
    step = "/" + "x".repeat(253)
    for depth in 0..=3 { add_folder("/home/d" + step.repeat(depth)) }
    add_file("/home/d" + step.repeat(4), 0)
    expect send("a", rename("/home/d", "dd")) == [ok]
    expect send("a", rename("/home/dd", "ddd")) == [refused("too_long")]
    expect names_in("/home") == ["dd"]
  })
}

test "an item keeps the folder and the name that it was trashed with" with scenarios {
  with_small_server(() => {
    add_folder("/home/d")
    add_file("/home/d/a", 10, "old")
    add_file("/home/d/b", 20, "new")
    _ = account_of(trash("/home/d", ["a"]))
    expect send("a", rename("/home/d/b", "a")) == [ok]
    expect send("a", rename("/home/d", "e")) == [ok]
    expect items_in_trash() == ["1 /home/d/a 1+0=10"]

    _ = send_until("a", restore(1, ["a"], "/home/e"), "question")
    expect account_of(answer(2, 1, "keep_both")) == ["/home/d/a 1 restored /home/e/a (2)"]
    expect contents_of("/home/e") == "a=new a (2)=old"
  })
}

test "a window can rename while its question is open" with scenarios {
  with_small_server(() => {
    add_folder("/usb/s")
    for file in ["/usb/a", "/usb/s/a", "/home/x"] { add_file(file, 1) }
    _ = send_until("a", copy_files("/usb", ["a"], "/usb/s"), "question")
    expect send("a", rename("/home/x", "y")) == [ok] and names_in("/home") == ["y"]
    rest = send_until("a", answer(1, 1, "skip"), `"ending":"finished","outcomes":{"skipped":1}`)
    expect paths_in(rest) == ["/usb/a"]
  })
}

test "a rename can't reach into a running operation" with scenarios {
  with_small_server(() => {
    for folder in ["/home/d", "/usb/up", "/usb/up/d"] { add_folder(folder) }
    for file in ["/home/d/a", "/home/d/b", "/usb/up/d/a"] { add_file(file, 1, file) }
    move = move_files("/home/d", ["a", "absent"], "/usb/up/d")
    _ = send_until("a", move, "question")
    for path in ["/home/d", "/home/d/a", "/usb/up", "/usb/up/d", "/usb/up/d/a"] {
      expect send("b", rename(path, "x")) == [refused("busy")]
    }

    // Its account has already said that this one is missing.
    expect send("b", rename("/home/d/b", "absent")) == [refused("busy")]

    expect send("b", rename("/home/d/absent", "x")) == [refused("missing")]
    expect send("b", rename("/home/d/a", "b")) == [refused("name_taken")]
    expect send("b", rename("/home/d/a", "a")) == [ok]
    expect send("b", rename("/home/d/b", "ab")) == [ok]

    _ = send_until("a", answer(1, 1, "replace"), `{"failed":1,"moved":1}`)
    expect send("b", rename("/usb/up", "x")) == [ok]
    expect contents_of("/usb/x/d") == "a=/home/d/a"
  })
}

test "a rename can't put another file under a waiting discard" with scenarios {
  with_server(() => {
    add_file("/home/film", 500)
    add_file("/home/report", 1, "old")
    add_file("/home/report2", 1, "new")
    add_folder("/home/d")
    add_file("/home/d/a", 1)
    _ = send_until("a", copy_film, "started")
    discard_all = discard("/home", ["film", "report", "d", "ghost"])
    expect send_until("a", discard_all, "accepted").has(accepted(2, [1]))

    expect send("b", rename("/home/report", "report.old")) == [refused("busy")]
    expect send("b", rename("/home/report2", "report")) == [refused("name_taken")]
    expect send("b", rename("/home/report2", "ghost")) == [refused("busy")]
    expect send("b", rename("/home/report", "report")) == [ok]
    expect send("b", rename("/home/report2", "draft")) == [ok]
    expect send("b", rename("/home/d/a", "b")) == [ok]

    rest = send_until("a", "", `"operation":2,"ending":"finished"`).join("")
    expect rest.contains(`{"path":"/home/ghost","outcome":"failed","reason":"missing"}`)
    expect rest.ends_with(`"outcomes":{"discarded":4,"failed":1}}`)
    expect contents_of("/home") == "draft=new"
  })
}

test "a rename can't take a waiting move's destination, or a folder above its source"
    with scenarios {
  with_server(usb: 1000, () => {
    add_file("/home/film", 500)
    for folder in ["/home/e", "/home/d"] { add_folder(folder) }
    add_file("/home/d/a", 1, "old")
    _ = send_until("a", copy_film, "started")
    _ = send_until("a", move_files("/home/d", ["a"], "/usb"), accepted(2, [1]))
    _ = send_until("a", move_files("/home", ["film"], "/home/e"), accepted(3, [1]))
    expect send("b", rename("/home/d", "old")) == [refused("busy")]
    expect send("b", rename("/home/e", "f")) == [refused("busy")]

    _ = send_until("a", cancel(3), ok)
    expect send("b", rename("/home/e", "f")) == [ok]
    _ = send_until("a", "", `"operation":2,"ending"`)
    expect contents_of("/usb") == "a=old film="
    expect send("b", rename("/home/d", "old")) == [ok]
  })
}

test "a waiting restore keeps its folder from being renamed, but not what's in that"
    with scenarios {
  with_small_server(() => {
    add_folder("/home/d")
    add_file("/home/d/a", 1, "old")
    add_file("/home/d/b", 1, "b")
    add_file("/usb/a", 1)
    _ = account_of(trash("/home/d", ["a"]))
    _ = send_until("a", restore(1, ["a"], "/usb"), "question")
    expect send("a", restore(1, ["a"])) == [accepted(3, [2])]
    expect send("a", rename("/home/d", "e")) == [refused("busy")]
    expect send("a", rename("/home/d/b", "a")) == [ok]

    expect send_until("a", answer(2, 1, "skip"), `"operation":3,"question":1`).last()
      == `{"notice":"question","operation":3,"question":1,"source":"/home/d/a","target":"/home/d/a",`
        + `"incoming":{"kind":"file","size":1,"content":"old"},`
        + `"existing":{"kind":"file","size":1,"content":"b"},`
        + `"choices":["skip","replace","keep_both"]}`
    expect account_of(answer(3, 1, "keep_both")) == ["/home/d/a 1 restored /home/d/a (2)"]
    expect contents_of("/home/d") == "a=b a (2)=old" and items_in_trash() == []
  })
}

test "when three windows go for one name at once, just one of them gets it" with scenarios {
  with_small_server(() => {
    for i in 0..3 { add_file("/home/{i}", 1, "{i}") }
    replies = simulate(only: [], () => tasks.map_index(3, i => {
      send_until("window-{i}", rename("/home/{i}", "x"), "reply").join("")
    }))

    winner = replies.find(ok) else panic("nobody got it")
    expect replies.count(reply => reply == refused("name_taken")) == 2
    expect contents_of("/home") == "0=0 1=1 2=2 x={winner}".replace("{winner}={winner} ", "")
  })
}
