// These tests run the real main on a simulated network and clock.
import json
import runtime
import sim
import tasks
import server/scenarios { checkpoint, close, send_sigterm, write_bytes, write_bytes_until }
import /test/support/call_lines {
  answer, cancel, copy_files, discard, empty_trash, list_folder, list_trash, list_trash_after,
  list_volumes, make_file, make_folder, move_files, purge, rename, restore, trash,
}

// An operation copies 10 bytes in each tenth of a second.
fn with_server(home: Int = 9000, usb: Int = 500, scenario: fn()) {
  scenarios.run(
    main,
    settings: [
      "--listen",
      "127.0.0.1:8090",
      "--volume",
      "usb={usb}",
      "--volume",
      "home={home}",
      "--speed",
      "100",
    ],
    scenario,
  )
}

// Sends a line on the named connection, and returns the lines that arrive before the next pause.
fn send(window: Str, line: Str) -> List<Text> {
  write_bytes(window, "{line}\n", 1s).bytes().utf8_lossy().lines().map(each => copy each)
}

// Like `send`, but reads on until a line has arrived that contains `last`.
fn send_until(window: Str, line: Str, last: Str) -> List<Text> {
  reply = write_bytes_until(
    window,
    if line.is_empty() { "" } else { "{line}\n" },
    60s,
    so_far => so_far.bytes().contains(last) and so_far.bytes().ends_with("\n"),
  )
  expect reply.bytes().contains(last)
  reply.bytes().utf8_lossy().lines().map(each => copy each)
}

fn add_folder(path: Str) { expect send("setup", make_folder(path)) == [ok] }

fn add_file(path: Str, size: Int, content: Str = "") {
  expect send("setup", make_file(path, size, content)) == [ok]
}

fn names_in(path: Str) -> List<Text> {
  listing = json.parse(send("setup", list_folder(path))[0])
  listing.at("entries").items().map(entry => copy entry.at("name").text())
}

const ended = `"notice":"ended"`
const ok = `{"reply":"ok"}`

fn refused(reason: Str) -> Text { "\{\"reply\":\"refused\",\"reason\":\"{reason}\"}" }

test "windows share one tree, which takes room on its volumes" with scenarios {
  with_server(() => {
    expect send("a", make_folder("/home/my docs")) == [ok]
    expect send("a", make_file("/home/é", 70, "hi")) == [ok]
    expect send("b", make_folder("/home/é")) == [refused("name_taken")]
    expect send("b", make_file("/usb/a", 501)) == [refused("no_space")]
    expect send("b", list_folder("/home/é")) == [refused("not_a_folder")]
    expect send("b", list_folder("/home")) == [
      `{"reply":"listing","entries":[{"name":"my docs","entry":{"kind":"folder"}},`
        + `{"name":"é","entry":{"kind":"file","size":70,"content":"hi"}}],"has_more":false}`,
    ]
    expect send("b", list_folder("/", after: "home")) == [
      `{"reply":"listing","entries":[{"name":"usb","entry":{"kind":"folder"}}],"has_more":false}`,
    ]
    expect send("b", list_volumes()) == [
      `{"reply":"volumes","volumes":[`
        + `{"name":"home","capacity":9000,"used":{"files":1,"folders":1,"bytes":70},`
        + `"trash":{"files":0,"folders":0,"bytes":0}},`
        + `{"name":"usb","capacity":500,"used":{"files":0,"folders":0,"bytes":0},`
        + `"trash":{"files":0,"folders":0,"bytes":0}}]}`,
    ]
  })
}

test "a mistaken call keeps the connection, and another protocol loses it" with scenarios {
  with_server(() => {
    line = each(
      `{"call":"dance"}`,
      `{"call":"list","path":"/home/../usb"}`,
      `{"call":"make_file","path":"/home/a","size":-1}`,
      `{"call":"make_file","path":"/home/a","size":1,"contnet":"x"}`,
    )
    mistake = write_bytes("a", "{line}\n", 1s)
    expect mistake.bytes().starts_with(`{"reply":"bad_call",`) and not mistake.is_closed()

    stranger = write_bytes("a", "HELO there\n", 1s)
    expect stranger.bytes().starts_with(`{"reply":"bad_call",`) and stranger.is_closed()
  })
}

test "a name may have any control character but ASCII's" with scenarios {
  with_server(() => {
    for name in ["\u{80}", "\u{9f}"] { add_file("/home/{name}", 1) }
    expect names_in("/home") == ["\u{80}", "\u{9f}"]
    expect send("a", `{"call":"discard","from":"/home","names":["\u007f"]}`)[0]
      .contains("with no slash or ASCII control character")
  })
}

test "a line that's too long is refused, and the next call is served" with scenarios {
  with_server(() => {
    lines = "\{{" ".repeat(1 << 20)}}\n" + make_folder("/home/a")
    expect send_until("a", lines, ok)
      == [`{"reply":"bad_call","problem":"the line is over 1 MiB"}`, ok]
  })
}

test "only its first byte decides whether a bad line loses the connection" with scenarios {
  with_server(() => {
    first = each("x", " ", "[", "\{")
    size = each(1, 1 << 20, (1 << 20) + 1, 3 << 20)
    line = "{first}{"x".repeat(size - 1)}\n"
    reply = write_bytes("a", line + make_folder("/home/a") + "\n", 1s)
    expect reply.bytes().starts_with(`{"reply":"bad_call",`)
    expect reply.is_closed() == (first != "\{")
    expect names_in("/home").has("a") == (first == "\{")
  })
}

test "a shutdown says goodbye, and doesn't wait for an idle window" with scenarios {
  with_server(() => {
    _ = send("a", list_volumes())
    since = checkpoint()
    send_sigterm()
    expect since.exit_codes() == [0]
    expect checkpoint().at - since.at < 1000
    expect write_bytes("a", "", 1s).bytes()
      == `{"notice":"goodbye","reason":"shutting_down"}` + "\n"
  })
}

// ## Operations

test "a move is counted, reports its progress and ends with an account" with scenarios {
  with_server(() => {
    add_file("/home/a", 15)
    total = `"total":{"files":1,"folders":0,"bytes":15}}`
    expect send_until("a", move_files("/home", ["a", "b"], "/usb"), ended) == [
      `{"reply":"accepted","operation":1,"waits_for":[]}`,
      `{"notice":"started","operation":1,` + total,
      `{"notice":"progress","operation":1,"handled":{"files":0,"folders":0,"bytes":10},` + total,
      `{"notice":"account","operation":1,"items":[`
        + `{"path":"/home/b","outcome":"failed","reason":"missing"}]}`,
      `{"notice":"progress","operation":1,"handled":{"files":1,"folders":0,"bytes":15},` + total,
      `{"notice":"account","operation":1,"items":[`
        + `{"path":"/home/a","kind":"file","outcome":"moved","target":"/usb/a"}]}`,
      `{"notice":"ended","operation":1,"ending":"finished","outcomes":{"failed":1,"moved":1}}`,
    ]
    expect names_in("/home") == [] and names_in("/usb") == ["a"]
  })
}

test "a folder can't be moved inside itself" with scenarios {
  with_server(() => {
    expect send("a", move_files("/home", ["a"], "/home/a/b")) == [refused("inside_itself")]
  })
}

test "an overlapping operation waits, and a separate one doesn't" with scenarios {
  with_server(() => {
    add_folder("/home/docs")
    add_file("/home/docs/big", 400)
    add_file("/home/note", 1)
    _ = send_until("a", copy_files("/home", ["docs"], "/usb"), "started")
    expect send("b", discard("/home/docs", ["big"])) == [accepted(2, [1])]
    expect send("c", make_folder("/home/docs/new")) == [refused("busy")]

    _ = send_until("c", discard("/home", ["note"]), ended)
    expect names_in("/home/docs") == ["big"] and names_in("/usb/docs") == []

    _ = send_until("b", "", ended)
    expect names_in("/home/docs") == [] and names_in("/usb/docs") == ["big"]
  })
}

test "when three windows move one file at once, just one of them gets it" with scenarios {
  with_server(() => {
    add_file("/home/a", 30)
    for i in 0..3 { add_folder("/usb/{i}") }
    summaries = simulate(only: [], () => tasks.map_index(3, i => {
      call = move_files("/home", ["a"], "/usb/{i}")
      copy send_until("window-{i}", call, ended).last() else panic("no summary")
    }))

    expect summaries.count(summary => summary.contains(`{"failed":1}`)) == 2
    for i, summary in summaries {
      expect (names_in("/usb/{i}") == ["a"]) == summary.contains(`{"moved":1}`)
    }
  })
}

// ## Canceling

const move_big = move_files("/home", ["big"], "/usb")

test "only its own window can cancel an operation, and no half file is left" with scenarios {
  with_server(() => {
    add_file("/home/big", 400)
    _ = send_until("a", move_big, "progress")
    expect send("b", cancel(1)) == [refused("no_such_operation")]
    expect send_until("a", cancel(1), ended).last_items(3) == [
      ok,
      `{"notice":"account","operation":1,"items":[{"path":"/home/big","kind":"file","outcome":"canceled"}]}`,
      `{"notice":"ended","operation":1,"ending":"canceled","outcomes":{"canceled":1}}`,
    ]
    expect send("a", cancel(1)) == [refused("no_such_operation")]
    expect names_in("/home") == ["big"] and names_in("/usb") == []
    add_file("/usb/all the room", 500)
  })
}

test "an operation that's canceled while it waits still accounts for its files" with scenarios {
  with_server(() => {
    add_file("/home/big", 400)
    _ = send_until("a", move_big, "progress")
    _ = send("b", discard("/home", ["big"]))
    expect send("b", cancel(2))[1]
      == `{"notice":"account","operation":2,"items":[{"path":"/home/big","kind":"file","outcome":"canceled"}]}`
    _ = send_until("a", "", `{"moved":1}`)
  })
}

test "a window that disconnects gives up its turns and its room" with scenarios {
  with_server(() => {
    add_file("/home/big", 400)
    _ = send_until("a", move_big, "progress")
    _ = send_until("a", discard("/home", ["big"]), "accepted")
    expect send("b", move_big) == [accepted(3, [1, 2])]
    close("a")
    _ = send_until("b", "", `{"moved":1}`)
    expect names_in("/home") == [] and names_in("/usb") == ["big"]
  })
}

// ## Windows that are behind

// Sends calls, and returns only what the connection was already holding.
fn send_unread(window: Str, calls: [Text]) -> Text {
  write_bytes_until(window, calls.join("\n") + "\n", 0s, _ => true).bytes().utf8_lossy()
}

// Reads on from `unread`, until this many replies and the end of this operation have arrived.
fn catch_up(window: Str, unread: Str, reply_count: Int, operation: Int) -> List<Text> {
  rest = write_bytes_until(window, "", 60s, so_far => {
    text = unread + so_far.bytes().utf8_lossy()
    text.ends_with("\n")
      and text.count(`{"reply"`) == reply_count
      and text.contains("\"operation\":{operation},\"ending\"")
  })

  (unread + rest.bytes().utf8_lossy()).lines().map(each => copy each)
}

// Its account is several times what a connection holds.
fn long_winded_discard() -> Text {
  names = List.filled_by(2000, number => "{number}".pad_start(250, 'x'))
  discard("/nowhere", names)
}

table EarlierCall | line: Text            | reply: Str {
  volumes         | list_volumes()        | `"volumes"`
  list            | list_folder("/home")  | `"listing"`
  make_folder     | make_folder("/usb/x") | `"busy"`
  answer          | answer(1, 1, "skip")  | `"no_such_question"`
  cancel          | cancel(99)            | `"no_such_operation"`
  mistake         | `{"call":"dance"}`    | `"bad_call"`
}

type FewCalls = List<EarlierCall> where it.size <= 8

// Operation 1 moves a file for four seconds, and operation 2 waits to discard it.
fn cancel_while_behind(id: Int, earlier: [EarlierCall], is_paused: Bool = false) {
  add_file("/home/big", 400)
  _ = send_until("a", move_big, "progress")
  _ = send_until("a", discard("/usb", ["big"]), "accepted")
  var unread = send_unread("a", [long_winded_discard()])
  scenarios.wait(1s)
  unread += send_unread("a", earlier.map(call => copy call.line) + [cancel(id)])

  scenarios.wait(10s)
  has_moved = id == 2 and not is_paused
  expect names_in("/home").has("big") != has_moved and names_in("/usb").has("big") == has_moved

  lines = catch_up("a", unread, earlier.size + 2, id)
  replies = lines.filter(line => line.starts_with(`{"reply"`))
  for index, call in earlier { expect replies[1 + index].contains(call.reply) }
  expect replies.last() == ok

  // Nothing overtakes what was queued before it.
  after_ok = lines[(lines.find(ok) else panic("there's no ok"))..].join("")
  expect after_ok.contains("\"operation\":{id},\"ending\":\"canceled\"")
  expect not after_ok.contains("\"progress\",\"operation\":{id}")
  expect not after_ok.contains(`"operation":3`)
}

test "a window that's behind can cancel, whatever it called first" (
  is_running: Bool,
  earlier: FewCalls,
) with scenarios {
  set_time_limit(120s)
  with_server(() => cancel_while_behind(if is_running { 1 } else { 2 }, earlier))
}

test "a cancel isn't too late behind more replies than the server will keep" with scenarios {
  set_time_limit(120s)
  with_server(() => {
    files = List.filled_by(200, number => make_file("/home/{number}", 0, "\u{1}".repeat(256)))
    _ = send("setup", files.join("\n"))
    cancel_while_behind(each(1, 2), List.filled(30, EarlierCall.list), is_paused: true)
  })
}

test "half of a cancel doesn't pause anything" with scenarios {
  with_server(() => {
    add_file("/home/big", 400)
    _ = send_until("a", move_big, "progress")
    _ = write_bytes("a", `{"call":"cancel",`, 0s)
    scenarios.wait(5s)
    expect names_in("/usb") == ["big"]
  })
}

test "a window that reads nothing for a minute is disconnected, but not one that reads slowly"
    with scenarios {
  with_server(() => {
    hold_home()
    expect send("b", discard("/home", ["a"])) == [accepted(2, [1])]
    _ = send_unread("a", [long_winded_discard()])
    for _ in 0..3 {
      scenarios.wait(50s)
      _ = send_unread("a", [list_volumes()])
    }

    expect names_in("/home") == ["a"]
    scenarios.wait(70s)
    expect names_in("/home") == []
  })
}

// ## Clashes

test "a clash calls back, and only the window that was asked can answer" with scenarios {
  with_server(() => {
    add_file("/home/big", 30)
    add_folder("/usb/big")
    expect send_until("a", move_big, "question").last()
      == `{"notice":"question","operation":1,"question":1,"source":"/home/big","target":"/usb/big",`
        + `"incoming":{"kind":"file","size":30,"content":""},"existing":{"kind":"folder"},`
        + `"choices":["skip","replace","keep_both"]}`

    keep_both = answer(1, 1, "keep_both")
    expect send("b", keep_both) == [refused("no_such_operation")]
    expect send("a", answer(1, 1, "merge")) == [refused("not_offered")]
    _ = send_until("a", keep_both, `"target":"/usb/big (2)","choice":"keep_both"`)
    expect names_in("/usb") == ["big", "big (2)"]
  })
}

test "apply to all reaches no other operation, even one of the same window" with scenarios {
  with_server(() => {
    for folder in ["/home/x", "/home/y", "/usb/x", "/usb/y"] {
      add_folder(folder)
      for name in ["a", "b"] { add_file("{folder}/{name}", 1) }
    }

    copy_x = copy_files("/home/x", ["a", "b"], "/usb/x")
    _ = send_until("a", copy_x, `"operation":1,"question":1`)
    _ = send_until("a", copy_x.replace("/x", "/y"), `"operation":2,"question":1`)
    _ = send_until(
      "a",
      answer(1, 1, "keep_both", apply_to_all: true),
      `"operation":1,"ending":"finished","outcomes":{"copied":2}`,
    )
    expect names_in("/usb/x") == ["a", "a (2)", "b", "b (2)"] and names_in("/usb/y") == ["a", "b"]

    // The one that ran beside it still asks about each clash, and so does a later one.
    _ = send_until("a", answer(2, 1, "skip"), `"operation":2,"question":2`)
    _ = send_until("a", copy_x, `"operation":3,"question":1`)
  })
}

test "a file has no line while its question is open, and the pages add up" with scenarios {
  with_server(() => {
    for folder in ["/home/d", "/usb/d"] { add_folder(folder) }
    for i in 0..250 { add_file("/home/d/{i.zero_pad(3)}", 0) }
    add_file("/usb/d/000", 0)
    _ = send_until("a", copy_files("/home", ["d"], "/usb"), "question")
    merge = answer(1, 1, "merge")
    so_far = send_until("a", merge, `"question":2`)
    expect names_in("/usb/d").size == 250
    expect paths_in(so_far).size == 250 and not paths_in(so_far).has("/home/d/000")

    rest = send_until("a", answer(1, 2, "skip"), ended)
    expect paths_in(rest) == ["/home/d/000"] and Set.of(paths_in(so_far + rest)).size == 251
    expect rest.last()
      == `{"notice":"ended","operation":1,"ending":"finished","outcomes":{"copied":250,"skipped":1}}`
  })
}

// The paths in the account pages among these lines.
fn paths_in(lines: [Text]) -> List<Text> {
  lines.filter(line => line.starts_with(`{"notice":"account"`)).flat_map(line => {
    json.parse(line).at("items").items().map(item => copy item.at("path").text())
  })
}

// ## The trash

fn with_small_server(scenario: fn()) { with_server(1000, 100, scenario) }

fn accepted(operation: Int, waits_for: [Int]) -> Text {
  reply = json.object().put("reply", "accepted").put("operation", operation)
  reply.put("waits_for", waits_for).finish()
}

// A folder's entries, as in "a=old sub/".
fn contents_of(path: Str) -> Text {
  listing = json.parse(send("setup", list_folder(path))[0])
  words = listing.at("entries")
    .items()
    .map(each => match each.at("entry").at("content").opt_text() {
      some(content) => "{each.at("name").text()}={content}"
      none => "{each.at("name").text()}/"
    })

  words.join(" ")
}

// The account among these lines, in order of path, as in "/home/a 1 restored /usb/a".
fn account_in(lines: [Text], operation: Int? = none) -> List<Text> {
  var account = List<Text>()
  for line in lines.filter(each => each.starts_with(`{"notice":"account"`)) {
    page = json.parse(line)
    if operation is some(id) and page.at("operation").int() != id { continue }
    for item in page.at("items").items() {
      var text = "{item.at("path").text()} {item.at("batch").int()} {item.at("outcome").text()}"
      if item.at("target").opt_text() is some(target) { text.add(" {target}") }
      if item.at("reason").opt_text() is some(reason) { text.add(" {reason}") }
      account.push(text)
    }
  }

  account.sorted()
}

// Makes a call, and returns the account that arrives before an operation ends.
fn account_of(call: Str, window: Str = "a") -> List<Text> {
  account_in(send_until(window, call, ended))
}

// A count of files, folders and bytes, as in "2+1=30".
fn tally_text(tally: json.Node) -> Text {
  "{tally.at("files").int()}+{tally.at("folders").int()}={tally.at("bytes").int()}"
}

// A volume's `used` and `trash`.
fn room_on(name: Str) -> (Text, Text) {
  reply = json.parse(send("setup", list_volumes())[0])
  volume = reply.at("volumes").item(if name == "home" { 0 } else { 1 })
  (tally_text(volume.at("used")), tally_text(volume.at("trash")))
}

// The listed items, as in "1 /home/d 2+1=30".
fn items_in_trash(call: Str = list_trash()) -> List<Text> {
  listing = json.parse(send("setup", call)[0])
  expect not listing.at("has_more").bool()
  listing.at("items").items().map(item => {
    place = "{item.at("from").text()}/{item.at("name").text()}"
    "{item.at("batch").int()} {place} {tally_text(item.at("total"))}"
  })
}

test "a full volume can be trashed, stays full, and is restored by another window" with scenarios {
  with_small_server(() => {
    for folder in ["/home/d", "/home/d/sub"] { add_folder(folder) }
    add_file("/home/d/a", 600, "A")
    add_file("/home/d/sub/b", 400, "B")
    places = ["/home/d", "/home/d/a", "/home/d/sub", "/home/d/sub/b"]
    expect account_of(trash("/home", ["d"])) == places.map(place => "{place} 1 trashed")
    expect names_in("/home") == [] and names_in("/") == ["home", "usb"]
    expect room_on("home") == ("2+2=1000", "2+2=1000")
    expect send("a", make_file("/home/x", 1)) == [refused("no_space")]

    close("a")
    expect items_in_trash() == ["1 /home/d 2+2=1000"]
    expect account_of(restore(1, ["d"]), "b") == places.map(place => "{place} 1 restored {place}")
    expect contents_of("/home/d") == "a=A sub/" and contents_of("/home/d/sub") == "b=B"
    expect room_on("home") == ("2+2=1000", "0+0=0")
    for batch in -1..=3 {
      expect send("b", restore(batch, ["d"])) == [refused("no_such_batch")]
    }
  })
}

test "a trash reports what isn't there, and can't take a volume" with scenarios {
  with_small_server(() => {
    from = each("/home", "/home/gone", "/trash/home")
    expect send("a", trash("/", ["home"])) == [refused("outside_volumes")]
    expect account_of(trash(from, ["a"])) == ["{from}/a 1 failed missing"]
  })
}

test "the trash is listed by batch and then name, from all volumes" with scenarios {
  with_small_server(() => {
    var items = List<Text>()
    for batch in 1..=10 {
      from = if batch % 2 == 0 { "/home" } else { "/usb" }
      for name in ["a", "b"] {
        add_file("{from}/{name}", batch, name)
        items.push("{batch} {from}/{name} 1+0={batch}")
      }

      _ = account_of(trash(from, ["b", "a"]))
    }

    expect items_in_trash() == items
    expect items_in_trash(list_trash_after(2, "aa")) == items[3..]
    expect send("b", list_trash_after(10, "a")) == [
      `{"reply":"trash_listing","items":[{"batch":10,"from":"/home","name":"b",`
        + `"entry":{"kind":"file","size":10,"content":"b"},`
        + `"total":{"files":1,"folders":0,"bytes":10}}],"has_more":false}`,
    ]
  })
}

test "each version of one path can be restored" with scenarios {
  with_small_server(() => {
    plan = "/home/plan.txt"
    for (size, content) in [(10, "one"), (20, "two")] {
      add_file(plan, size, content)
      _ = account_of(trash("/home", ["plan.txt"]))
    }

    add_file(plan, 30, "three")
    question = send_until("a", restore(1, ["plan.txt"]), "question").join("")
    expect question.contains(`"source":"/home/plan.txt","target":"/home/plan.txt"`)
    expect question.contains(`"choices":["skip","replace","keep_both"]`)
    expect account_of(answer(3, 1, "skip")) == ["{plan} 1 skipped"]
    expect items_in_trash() == ["1 {plan} 1+0=10", "2 {plan} 1+0=20"]

    _ = send_until("a", restore(1, ["plan.txt"]), "question")
    expect account_of(answer(4, 1, "keep_both")) == ["{plan} 1 restored /home/plan (2).txt"]
    _ = send_until("a", restore(2, ["plan.txt"]), "question")
    expect account_of(answer(5, 1, "replace")) == ["{plan} 2 restored {plan}"]
    expect contents_of("/home") == "plan (2).txt=one plan.txt=two"
    expect items_in_trash() == [] and room_on("home") == ("2+0=30", "0+0=0")
  })
}

test "what a merge doesn't restore stays in its item" with scenarios {
  with_small_server(() => {
    add_folder("/home/d")
    for name in ["a", "b"] { add_file("/home/d/{name}", 10, "old") }
    _ = account_of(trash("/home", ["d"]))
    add_folder("/home/d")
    add_file("/home/d/a", 10, "new")

    _ = send_until("a", restore(1, ["d"]), "question")
    so_far = send_until("a", answer(2, 1, "merge"), `"question":2,"source":"/home/d/a"`)
    expect account_in(so_far + send_until("a", answer(2, 2, "skip"), ended))
      == ["/home/d 1 partly_moved /home/d", "/home/d/a 1 skipped", "/home/d/b 1 restored /home/d/b"]
    expect items_in_trash() == ["1 /home/d 1+1=10"]
    expect account_of(purge(1, ["d"])) == ["/home/d 1 discarded", "/home/d/a 1 discarded"]
    expect contents_of("/home/d") == "a=new b=old"
  })
}

test "a folder that has gone isn't remade, but its items can go elsewhere" with scenarios {
  with_small_server(() => {
    add_folder("/home/d")
    add_file("/home/d/big", 200)
    add_file("/home/d/small", 50)
    _ = account_of(trash("/home/d", ["big", "small"]))
    _ = send_until("a", discard("/home", ["d"]), `{"discarded":1}`)
    expect account_of(restore(1, ["big", "small"]))
      == ["/home/d/big 1 failed no_destination", "/home/d/small 1 failed no_destination"]
    expect items_in_trash().size == 2

    expect send("a", restore(1, ["big"], "/")) == [refused("outside_volumes")]
    expect account_of(restore(1, ["big", "small"], "/usb"))
      == ["/home/d/big 1 failed no_space", "/home/d/small 1 restored /usb/small"]
    expect items_in_trash() == ["1 /home/d/big 1+0=200"]
    expect room_on("home") == ("1+0=200", "1+0=200") and room_on("usb") == ("1+0=50", "0+0=0")
  })
}

test "a folder can be restored into a new one at its own old path" with scenarios {
  with_small_server(() => {
    add_folder("/home/d")
    _ = account_of(trash("/home", ["d"]))
    add_folder("/home/d")
    expect account_of(restore(1, ["d"], "/home/d")) == ["/home/d 1 restored /home/d/d"]
  })
}

test "a canceled restore leaves its item whole" with scenarios {
  with_server(1000, 1000, () => {
    add_file("/home/film", 900)
    _ = account_of(trash("/home", ["film"]))
    _ = send_until("a", restore(1, ["film"], "/usb"), `"bytes":100}`)
    expect account_of(cancel(2)) == ["/home/film 1 canceled"]
    expect names_in("/usb") == [] and room_on("usb") == ("0+0=0", "0+0=0")
    expect items_in_trash() == ["1 /home/film 1+0=900"]

    since = checkpoint()
    expect account_of(`{"call":"restore","batch":1,"names":["film"],"into":null}`)
      == ["/home/film 1 restored /home/film"]
    expect checkpoint().at - since.at < 1000
    add_file("/usb/all the room", 1000)
  })
}

test "operations on the trash wait only for those that hold the same items" with scenarios {
  with_small_server(() => {
    add_folder("/home/d")
    for name in ["d/a", "d/b", "x", "y"] { add_file("/home/{name}", 1) }
    _ = account_of(trash("/home/d", ["a", "b"]))
    add_file("/home/d/a", 1)
    _ = send_until("a", restore(1, ["a"]), "question")
    expect send_until("b", purge(1, ["b"]), ended)[0] == accepted(3, [])
    expect send_until("b", trash("/home", ["x"]), ended)[0] == accepted(4, [])
    expect send("b", purge(1, ["a"])) == [accepted(5, [2])]
    expect send("b", empty_trash("home")) == [accepted(6, [2, 5])]
    expect send("b", trash("/home", ["y"])) == [accepted(7, [6])]

    _ = account_of(answer(2, 1, "keep_both"))
    rest = send_until("b", "", `"operation":7,"ending"`)
    expect account_in(rest, 5) == ["/home/d/a 1 failed missing"]
    expect account_in(rest, 6) == ["/home/x 4 discarded"]
    expect names_in("/home/d") == ["a", "a (2)"] and items_in_trash() == ["7 /home/y 1+0=1"]
  })
}

// Begins an operation that holds /home until its question is answered.
fn hold_home() {
  for file in ["/home/a", "/usb/a"] { add_file(file, 1) }
  _ = send_until("a", copy_files("/usb", ["a"], "/home"), "question")
}

test "a trash that hasn't run yet can be taken back" with scenarios {
  with_small_server(() => {
    for file in ["/home/old", "/home/x"] { add_file(file, 1) }
    _ = account_of(trash("/home", ["old"]))
    hold_home()
    expect send("a", trash("/home", ["x"])) == [accepted(3, [2])]
    expect send("a", restore(3, ["x"])) == [accepted(4, [2, 3])]
    expect send_until("a", purge(1, ["old"]), ended)[0] == accepted(5, [])

    // The trash holds its own items, and not the rest of its batch.
    expect account_of(purge(3, ["y"])) == ["/home/y 3 failed missing"]

    rest = send_until("a", answer(2, 1, "skip"), `"operation":4,"ending"`)
    expect account_in(rest, 3) == ["/home/x 3 trashed"]
    expect account_in(rest, 4) == ["/home/x 3 restored /home/x"]
    expect names_in("/home") == ["a", "x"] and items_in_trash() == []
  })
}

test "a batch goes with a trash that's canceled before its turn" with scenarios {
  with_small_server(() => {
    hold_home()
    expect send("a", trash("/home", ["a"])) == [accepted(2, [1])]
    expect send("b", purge(1, ["a"])) == [refused("no_such_batch")]
    expect send("b", purge(2, ["a"])) == [accepted(3, [2])]
    expect send("b", purge(3, ["a"])) == [refused("no_such_batch")]
    expect account_of(cancel(2)) == ["/home/a 2 canceled"]
    expect account_of("", "b") == ["/home/a 2 failed missing"]
    expect send("b", purge(2, ["a"])) == [refused("no_such_batch")]
  })
}

test "emptying a trash takes every batch of that volume, and counts none of them" with scenarios {
  with_small_server(() => {
    for from in ["/home", "/usb", "/home"] {
      add_file("{from}/a", 5)
      _ = account_of(trash(from, ["a"]))
    }

    expect send("a", empty_trash("trash")) == [refused("missing")]
    lines = send_until("a", empty_trash("home"), ended)
    expect lines[1].ends_with(`"total":{"files":2,"folders":0,"bytes":10}}`)
    expect account_in(lines) == ["/home/a 1 discarded", "/home/a 3 discarded"]
    expect items_in_trash() == ["2 /usb/a 1+0=5"] and room_on("home") == ("0+0=0", "0+0=0")
    _ = send_until("a", empty_trash("home"), `"ending":"finished","outcomes":{}`)
  })
}

test "when three windows go for one item at once, just one of them gets it" with scenarios {
  with_small_server(() => {
    add_file("/home/a", 30)
    add_file("/home/b", 1)
    _ = account_of(trash("/home", ["a", "b"]))
    requests = [restore(1, ["a"]), restore(1, ["a"], "/usb"), purge(1, ["a"])]
    accounts =
      simulate(only: [], () => tasks.map_index(3, i => account_of(requests[i], "window-{i}")))

    has_won = accounts.map(account => account != ["/home/a 1 failed missing"])
    expect has_won.count(each => each) == 1 and items_in_trash() == ["1 /home/b 1+0=1"]
    expect names_in("/home").has("a") == has_won[0] and names_in("/usb").has("a") == has_won[1]
  })
}

// ## Renaming

test "a rename happens at once, with no notice and no number" with scenarios {
  with_small_server(() => {
    add_file("/home/paln.txt", 10, "one")
    expect send("a", rename("/home/paln.txt", "plan.txt")) == [ok]
    expect send("a", rename("/home/plan.txt", "Plan.txt")) == [ok]
    expect send("b", list_folder("/home")) == [
      `{"reply":"listing","entries":[{"name":"Plan.txt",`
        + `"entry":{"kind":"file","size":10,"content":"one"}}],"has_more":false}`,
    ]
    copy_plan = copy_files("/home", ["Plan.txt"], "/usb")
    expect send_until("a", copy_plan, `{"copied":1}`)[0] == accepted(1, [])
  })
}

test "a folder can be renamed on a full volume" with scenarios {
  with_small_server(() => {
    for folder in ["/home/d", "/home/d/sub", "/home/d2"] { add_folder(folder) }
    add_file("/home/d/a", 600, "A")
    add_file("/home/d/sub/b", 400, "B")
    expect send("a", rename("/home/d", "e")) == [ok]
    expect contents_of("/home") == "d2/ e/"
    expect contents_of("/home/e") == "a=A sub/" and contents_of("/home/e/sub") == "b=B"
    expect send("a", list_folder("/home/d")) == [refused("missing")]
    expect room_on("home") == ("2+3=1000", "0+0=0")
  })
}

test "a rename that's refused, or that keeps the name, changes nothing" with scenarios {
  with_small_server(() => {
    for name in ["a", "b"] { add_file("/home/{name}", 1, name) }
    for folder in ["/home/d", "/home/e"] { add_folder(folder) }
    for (path, name, reason) in [
      ("/home/a", "b", "name_taken"),
      ("/home/a", "d", "name_taken"),
      ("/home/d", "e", "name_taken"),
      ("/home/nope", "a", "missing"),
      ("/home/nope", "nope", "missing"),
      ("/home/a/x", "y", "missing"),
      ("/home", "usb", "outside_volumes"),
      ("/", "x", "outside_volumes"),
    ] {
      expect send("a", rename(path, name)) == [refused(reason)]
    }

    for name in ["d/a", "..", "", "x".repeat(256)] {
      expect send("a", rename("/home/a", name))[0].starts_with(`{"reply":"bad_call",`)
    }

    expect send("a", rename("/home/a", "a")) == [ok]
    expect names_in("/") == ["home", "usb"] and contents_of("/home") == "a=a b=b d/ e/"
    expect room_on("home") == ("2+2=2", "0+0=0")
  })
}

test "a rename can give a file the longest path, and no longer" with scenarios {
  with_small_server(() => {
    step = "/" + "x".repeat(253)
    for depth in 0..=3 { add_folder("/home/d" + step.repeat(depth)) }
    add_file("/home/d" + step.repeat(4), 0)
    expect send("a", rename("/home/d", "dd")) == [ok]
    expect send("a", rename("/home/dd", "ddd")) == [refused("too_long")]
    expect names_in("/home") == ["dd"]
  })
}

test "an item keeps the folder and the name that it was trashed with" with scenarios {
  with_small_server(() => {
    add_folder("/home/d")
    add_file("/home/d/a", 10, "old")
    add_file("/home/d/b", 20, "new")
    _ = account_of(trash("/home/d", ["a"]))
    expect send("a", rename("/home/d/b", "a")) == [ok]
    expect send("a", rename("/home/d", "e")) == [ok]
    expect items_in_trash() == ["1 /home/d/a 1+0=10"]

    _ = send_until("a", restore(1, ["a"], "/home/e"), "question")
    expect account_of(answer(2, 1, "keep_both")) == ["/home/d/a 1 restored /home/e/a (2)"]
    expect contents_of("/home/e") == "a=new a (2)=old"
  })
}

test "a window can rename while its question is open" with scenarios {
  with_small_server(() => {
    add_folder("/usb/s")
    for file in ["/usb/a", "/usb/s/a", "/home/x"] { add_file(file, 1) }
    _ = send_until("a", copy_files("/usb", ["a"], "/usb/s"), "question")
    expect send("a", rename("/home/x", "y")) == [ok] and names_in("/home") == ["y"]
    rest = send_until("a", answer(1, 1, "skip"), `"ending":"finished","outcomes":{"skipped":1}`)
    expect paths_in(rest) == ["/usb/a"]
  })
}

test "a rename can't reach into a running operation" with scenarios {
  with_small_server(() => {
    for folder in ["/home/d", "/usb/up", "/usb/up/d"] { add_folder(folder) }
    for file in ["/home/d/a", "/home/d/b", "/usb/up/d/a"] { add_file(file, 1, file) }
    move = move_files("/home/d", ["a", "absent"], "/usb/up/d")
    _ = send_until("a", move, "question")
    for path in ["/home/d", "/home/d/a", "/usb/up", "/usb/up/d", "/usb/up/d/a"] {
      expect send("b", rename(path, "x")) == [refused("busy")]
    }

    // Its account has already said that this one is missing.
    expect send("b", rename("/home/d/b", "absent")) == [refused("busy")]

    expect send("b", rename("/home/d/absent", "x")) == [refused("missing")]
    expect send("b", rename("/home/d/a", "b")) == [refused("name_taken")]
    expect send("b", rename("/home/d/a", "a")) == [ok]
    expect send("b", rename("/home/d/b", "ab")) == [ok]

    _ = send_until("a", answer(1, 1, "replace"), `{"failed":1,"moved":1}`)
    expect send("b", rename("/usb/up", "x")) == [ok]
    expect contents_of("/usb/x/d") == "a=/home/d/a"
  })
}

const copy_film = copy_files("/home", ["film"], "/usb")

test "a rename can't put another file under a waiting discard" with scenarios {
  with_server(() => {
    add_file("/home/film", 500)
    add_file("/home/report", 1, "old")
    add_file("/home/report2", 1, "new")
    add_folder("/home/d")
    add_file("/home/d/a", 1)
    _ = send_until("a", copy_film, "started")
    discard_all = discard("/home", ["film", "report", "d", "ghost"])
    expect send_until("a", discard_all, "accepted").has(accepted(2, [1]))

    expect send("b", rename("/home/report", "report.old")) == [refused("busy")]
    expect send("b", rename("/home/report2", "report")) == [refused("name_taken")]
    expect send("b", rename("/home/report2", "ghost")) == [refused("busy")]
    expect send("b", rename("/home/report", "report")) == [ok]
    expect send("b", rename("/home/report2", "draft")) == [ok]
    expect send("b", rename("/home/d/a", "b")) == [ok]

    rest = send_until("a", "", `"operation":2,"ending":"finished"`).join("")
    expect rest.contains(`{"path":"/home/ghost","outcome":"failed","reason":"missing"}`)
    expect rest.ends_with(`"outcomes":{"discarded":4,"failed":1}}`)
    expect contents_of("/home") == "draft=new"
  })
}

test "a rename can't take a waiting move's destination, or a folder above its source"
    with scenarios {
  with_server(usb: 1000, () => {
    add_file("/home/film", 500)
    for folder in ["/home/e", "/home/d"] { add_folder(folder) }
    add_file("/home/d/a", 1, "old")
    _ = send_until("a", copy_film, "started")
    _ = send_until("a", move_files("/home/d", ["a"], "/usb"), accepted(2, [1]))
    _ = send_until("a", move_files("/home", ["film"], "/home/e"), accepted(3, [1]))
    expect send("b", rename("/home/d", "old")) == [refused("busy")]
    expect send("b", rename("/home/e", "f")) == [refused("busy")]

    _ = send_until("a", cancel(3), ok)
    expect send("b", rename("/home/e", "f")) == [ok]
    _ = send_until("a", "", `"operation":2,"ending"`)
    expect contents_of("/usb") == "a=old film="
    expect send("b", rename("/home/d", "old")) == [ok]
  })
}

test "when three windows go for one name at once, just one of them gets it" with scenarios {
  with_small_server(() => {
    for i in 0..3 { add_file("/home/{i}", 1, "{i}") }
    replies = simulate(only: [], () => tasks.map_index(3, i => {
      send_until("window-{i}", rename("/home/{i}", "x"), "reply").join("")
    }))

    winner = replies.find(ok) else panic("nobody got it")
    expect replies.count(reply => reply == refused("name_taken")) == 2
    expect contents_of("/home") == "0=0 1=1 2=2 x={winner}".replace("{winner}={winner} ", "")
  })
}

// ## Memory

test "every call gets its reply when memory is short, and the window carries on" with scenarios {
  with_server(() => {
    for file in ["/home/a", "/home/b", "/usb/a", "/usb/b"] { add_file(file, 1) }
    move_both = move_files("/home", ["a", "b"], "/usb")
    _ = send_until("a", move_both, "question")

    full = refused("server_full")
    (call, reply) = each(
      (list_volumes(), `{"reply":"volumes",`),
      (list_folder("/"), `{"reply":"listing",`),
      (list_trash(), `{"reply":"trash_listing",`),
      (make_folder("/home/c"), full),
      (make_file("/home/c", 1), full),
      (copy_files("/home", ["a"], "/usb"), full),
      (move_both, full),
      (rename("/home/a", "c"), full),
      (discard("/home", ["a"]), full),
      (trash("/home", ["a"]), full),
      (answer(1, 1, "skip"), ok),
      (empty_trash("home"), full),
      (cancel(1), ok),
    )

    lines = simulate(only: [], () => {
      sim.allow_panics(1)
      runtime.simulate_memory_shortage(true)
      when_short = send("a", call)
      runtime.simulate_memory_shortage(false)
      when_short + send("a", cancel(1))
    })

    expect lines.first()?.starts_with(reply) == true
    outcomes = if call.contains("skip") { `{"skipped":1,"canceled":1}` } else { `{"canceled":2}` }
    expect lines.any(line => line.contains(`"outcomes":` + outcomes))
  })
}
