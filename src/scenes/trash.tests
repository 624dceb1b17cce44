// Trashing, restoring and purging.
import tasks
import server/scenarios { checkpoint, close }
import /test/support/call_lines {
  answer, cancel, discard, empty_trash, list_trash_after, make_file, purge, restore, trash,
}
import ../main { with_server, with_small_server }
import ./helpers {
  accepted, account_in, account_of, add_file, add_folder, contents_of, ended, hold_home,
  items_in_trash, names_in, refused, room_on, send, send_until,
}

test "a full volume can be trashed, stays full, and is restored by another window" with scenarios {
  with_small_server(() => {
    for folder in ["/home/d", "/home/d/sub"] { add_folder(folder) }
    add_file("/home/d/a", 600, "A")
    add_file("/home/d/sub/b", 400, "B")
    places = ["/home/d", "/home/d/a", "/home/d/sub", "/home/d/sub/b"]
    expect account_of(trash("/home", ["d"])) == places.map(place => "{place} 1 trashed")
    expect names_in("/home") == [] and names_in("/") == ["home", "usb"]
    expect room_on("home") == ("2+2=1000", "2+2=1000")
    expect send("a", make_file("/home/x", 1)) == [refused("no_space")]

    close("a")
    expect items_in_trash() == ["1 /home/d 2+2=1000"]
    expect account_of(restore(1, ["d"]), "b") == places.map(place => "{place} 1 restored {place}")
    expect contents_of("/home/d") == "a=A sub/" and contents_of("/home/d/sub") == "b=B"
    expect room_on("home") == ("2+2=1000", "0+0=0")
    for batch in -1..=3 {
      expect send("b", restore(batch, ["d"])) == [refused("no_such_batch")]
    }
  })
}

test "a trash reports what isn't there, and can't take a volume" with scenarios {
  with_small_server(() => {
    from = each("/home", "/home/gone", "/trash/home")
    expect send("a", trash("/", ["home"])) == [refused("outside_volumes")]
    expect account_of(trash(from, ["a"])) == ["{from}/a 1 failed missing"]
  })
}

test "the trash is listed by batch and then name, from all volumes" with scenarios {
  with_small_server(() => {
    var items = List<Text>()
    for batch in 1..=10 {
      from = if batch % 2 == 0 { "/home" } else { "/usb" }
      for name in ["a", "b"] {
        add_file("{from}/{name}", batch, name)
        items.push("{batch} {from}/{name} 1+0={batch}")
      }

      _ = account_of(trash(from, ["b", "a"]))
    }

    expect items_in_trash() == items
    expect items_in_trash(list_trash_after(2, "aa")) == items[3..]
    expect send("b", list_trash_after(10, "a")) == [
      `{"reply":"trash_listing","items":[{"batch":10,"from":"/home","name":"b",`
        + `"entry":{"kind":"file","size":10,"content":"b"},`
        + `"total":{"files":1,"folders":0,"bytes":10}}],"has_more":false}`,
    ]
  })
}

test "each version of one path can be restored" with scenarios {
  with_small_server(() => {
    plan = "/home/plan.txt"
    for (size, content) in [(10, "one"), (20, "two")] {
      add_file(plan, size, content)
      _ = account_of(trash("/home", ["plan.txt"]))
    }

    add_file(plan, 30, "three")
    question = send_until("a", restore(1, ["plan.txt"]), "question").join("")
    expect question.contains(`"source":"/home/plan.txt","target":"/home/plan.txt"`)
    expect question.contains(`"choices":["skip","replace","keep_both"]`)
    expect account_of(answer(3, 1, "skip")) == ["{plan} 1 skipped"]
    expect items_in_trash() == ["1 {plan} 1+0=10", "2 {plan} 1+0=20"]

    _ = send_until("a", restore(1, ["plan.txt"]), "question")
    expect account_of(answer(4, 1, "keep_both")) == ["{plan} 1 restored /home/plan (2).txt"]
    _ = send_until("a", restore(2, ["plan.txt"]), "question")
    expect account_of(answer(5, 1, "replace")) == ["{plan} 2 restored {plan}"]
    expect contents_of("/home") == "plan (2).txt=one plan.txt=two"
    expect items_in_trash() == [] and room_on("home") == ("2+0=30", "0+0=0")
  })
}

test "what a merge doesn't restore stays in its item" with scenarios {
  with_small_server(() => {
    add_folder("/home/d")
    for name in ["a", "b"] { add_file("/home/d/{name}", 10, "old") }
    _ = account_of(trash("/home", ["d"]))
    add_folder("/home/d")
    add_file("/home/d/a", 10, "new")

    _ = send_until("a", restore(1, ["d"]), "question")
    so_far = send_until("a", answer(2, 1, "merge"), `"question":2,"source":"/home/d/a"`)
    expect account_in(so_far + send_until("a", answer(2, 2, "skip"), ended))
      == ["/home/d 1 partly_moved /home/d", "/home/d/a 1 skipped", "/home/d/b 1 restored /home/d/b"]
    expect items_in_trash() == ["1 /home/d 1+1=10"]
    expect account_of(purge(1, ["d"])) == ["/home/d 1 discarded", "/home/d/a 1 discarded"]
    expect contents_of("/home/d") == "a=new b=old"
  })
}

test "a folder that has gone isn't remade, but its items can go elsewhere" with scenarios {
  with_small_server(() => {
    add_folder("/home/d")
    add_file("/home/d/big", 200)
    add_file("/home/d/small", 50)
    _ = account_of(trash("/home/d", ["big", "small"]))
    _ = send_until("a", discard("/home", ["d"]), `{"discarded":1}`)
    expect account_of(restore(1, ["big", "small"]))
      == ["/home/d/big 1 failed no_destination", "/home/d/small 1 failed no_destination"]
    expect items_in_trash().size == 2

    expect send("a", restore(1, ["big"], "/")) == [refused("outside_volumes")]
    expect account_of(restore(1, ["big", "small"], "/usb"))
      == ["/home/d/big 1 failed no_space", "/home/d/small 1 restored /usb/small"]
    expect items_in_trash() == ["1 /home/d/big 1+0=200"]
    expect room_on("home") == ("1+0=200", "1+0=200") and room_on("usb") == ("1+0=50", "0+0=0")
  })
}

test "a folder can be restored into a new one at its own old path" with scenarios {
  with_small_server(() => {
    add_folder("/home/d")
    _ = account_of(trash("/home", ["d"]))
    add_folder("/home/d")
    expect account_of(restore(1, ["d"], "/home/d")) == ["/home/d 1 restored /home/d/d"]
  })
}

test "a canceled restore leaves its item whole" with scenarios {
  with_server(1000, 1000, () => {
    add_file("/home/film", 900)
    _ = account_of(trash("/home", ["film"]))
    _ = send_until("a", restore(1, ["film"], "/usb"), `"bytes":100}`)
    expect account_of(cancel(2)) == ["/home/film 1 canceled"]
    expect names_in("/usb") == [] and room_on("usb") == ("0+0=0", "0+0=0")
    expect items_in_trash() == ["1 /home/film 1+0=900"]

    since = checkpoint()
    expect account_of(`{"call":"restore","batch":1,"names":["film"],"into":null}`)
      == ["/home/film 1 restored /home/film"]
    expect checkpoint().at - since.at < 1000
    add_file("/usb/all the room", 1000)
  })
}

test "operations on the trash wait only for those that hold the same items" with scenarios {
  with_small_server(() => {
    add_folder("/home/d")
    for name in ["d/a", "d/b", "x", "y"] { add_file("/home/{name}", 1) }
    _ = account_of(trash("/home/d", ["a", "b"]))
    add_file("/home/d/a", 1)
    _ = send_until("a", restore(1, ["a"]), "question")
    expect send_until("b", purge(1, ["b"]), ended)[0] == accepted(3, [])
    expect send_until("b", trash("/home", ["x"]), ended)[0] == accepted(4, [])
    expect send("b", purge(1, ["a"])) == [accepted(5, [2])]
    expect send("b", empty_trash("home")) == [accepted(6, [2, 5])]
    expect send("b", trash("/home", ["y"])) == [accepted(7, [6])]

    _ = account_of(answer(2, 1, "keep_both"))
    rest = send_until("b", "", `"operation":7,"ending"`)
    expect account_in(rest, 5) == ["/home/d/a 1 failed missing"]
    expect account_in(rest, 6) == ["/home/x 4 discarded"]
    expect names_in("/home/d") == ["a", "a (2)"] and items_in_trash() == ["7 /home/y 1+0=1"]
  })
}

test "a trash that hasn't run yet can be taken back" with scenarios {
  with_small_server(() => {
    for file in ["/home/old", "/home/x"] { add_file(file, 1) }
    _ = account_of(trash("/home", ["old"]))
    hold_home()
    expect send("a", trash("/home", ["x"])) == [accepted(3, [2])]
    expect send("a", restore(3, ["x"])) == [accepted(4, [2, 3])]
    expect send_until("a", purge(1, ["old"]), ended)[0] == accepted(5, [])

    // The trash holds its own items, and not the rest of its batch.
    expect account_of(purge(3, ["y"])) == ["/home/y 3 failed missing"]

    rest = send_until("a", answer(2, 1, "skip"), `"operation":4,"ending"`)
    expect account_in(rest, 3) == ["/home/x 3 trashed"]
    expect account_in(rest, 4) == ["/home/x 3 restored /home/x"]
    expect names_in("/home") == ["a", "x"] and items_in_trash() == []
  })
}

test "a batch goes with a trash that's canceled before its turn" with scenarios {
  with_small_server(() => {
    hold_home()
    expect send("a", trash("/home", ["a"])) == [accepted(2, [1])]
    expect send("b", purge(1, ["a"])) == [refused("no_such_batch")]
    expect send("b", purge(2, ["a"])) == [accepted(3, [2])]
    expect send("b", purge(3, ["a"])) == [refused("no_such_batch")]
    expect account_of(cancel(2)) == ["/home/a 2 canceled"]
    expect account_of("", "b") == ["/home/a 2 failed missing"]
    expect send("b", purge(2, ["a"])) == [refused("no_such_batch")]
  })
}

test "emptying a trash takes every batch of that volume, and counts none of them" with scenarios {
  with_small_server(() => {
    for from in ["/home", "/usb", "/home"] {
      add_file("{from}/a", 5)
      _ = account_of(trash(from, ["a"]))
    }

    expect send("a", empty_trash("trash")) == [refused("missing")]
    lines = send_until("a", empty_trash("home"), ended)
    expect lines[1].ends_with(`"total":{"files":2,"folders":0,"bytes":10}}`)
    expect account_in(lines) == ["/home/a 1 discarded", "/home/a 3 discarded"]
    expect items_in_trash() == ["2 /usb/a 1+0=5"] and room_on("home") == ("0+0=0", "0+0=0")
    _ = send_until("a", empty_trash("home"), `"ending":"finished","outcomes":{}`)
  })
}

test "when three windows go for one item at once, just one of them gets it" with scenarios {
  with_small_server(() => {
    add_file("/home/a", 30)
    add_file("/home/b", 1)
    _ = account_of(trash("/home", ["a", "b"]))
    requests = [restore(1, ["a"]), restore(1, ["a"], "/usb"), purge(1, ["a"])]
    accounts =
      simulate(only: [], () => tasks.map_index(3, i => account_of(requests[i], "window-{i}")))

    has_won = accounts.map(account => account != ["/home/a 1 failed missing"])
    expect has_won.count(each => each) == 1 and items_in_trash() == ["1 /home/b 1+0=1"]
    expect names_in("/home").has("a") == has_won[0] and names_in("/usb").has("a") == has_won[1]
  })
}
