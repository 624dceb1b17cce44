// Scenes run the real main on a simulated network and clock. These are about connections and calls,
// and those in scenes/ are about what the calls do.
import runtime
import sim
import server/scenarios { checkpoint, send_sigterm, write_bytes }
import /test/support/call_lines {
  answer, cancel, copy_files, discard, empty_trash, list_folder, list_trash, list_volumes,
  make_file, make_folder, move_files, rename, trash,
}
import ./scenes/helpers {
  accepted, account_in, add_file, bad_call, ended, move_big, names_in, ok, refused, send,
  send_until,
}

// An operation copies 10 bytes in each tenth of a second.
pub fn with_server(home: Int = 9000, usb: Int = 500, scenario: fn()) {
  scenarios.run(
    main,
    settings: [
      "--listen",
      "127.0.0.1:8090",
      "--volume",
      "usb={usb}",
      "--volume",
      "home={home}",
      "--speed",
      "100",
    ],
    scenario,
  )
}

pub fn with_small_server(scenario: fn()) { with_server(1000, 100, scenario) }

test "windows share one tree, which takes room on its volumes" with scenarios {
  with_server(() => {
    expect send("a", make_folder("/home/my docs")) == [ok]
    expect send("a", make_file("/home/é", 70, "hi")) == [ok]
    expect send("b", make_folder("/home/é")) == [refused("name_taken")]
    expect send("b", make_file("/usb/a", 501)) == [refused("no_space")]
    expect send("b", list_folder("/home/é")) == [refused("not_a_folder")]
    expect send("b", list_folder("/home")) == [
      `{"reply":"listing","entries":[{"name":"my docs","entry":{"kind":"folder"}},`
        + `{"name":"é","entry":{"kind":"file","size":70,"content":"hi"}}],"has_more":false}`,
    ]
    expect send("b", list_folder("/", after: "home")) == [
      `{"reply":"listing","entries":[{"name":"usb","entry":{"kind":"folder"}}],"has_more":false}`,
    ]
    expect send("b", list_volumes()) == [
      `{"reply":"volumes","volumes":[`
        + `{"name":"home","capacity":9000,"used":{"files":1,"folders":1,"bytes":70},`
        + `"trash":{"files":0,"folders":0,"bytes":0}},`
        + `{"name":"usb","capacity":500,"used":{"files":0,"folders":0,"bytes":0},`
        + `"trash":{"files":0,"folders":0,"bytes":0}}]}`,
    ]
  })
}

test "a mistaken call keeps the connection, and another protocol loses it" with scenarios {
  with_server(() => {
    line = each(
      `{"call":"dance"}`,
      `{"call":"list","path":"/home/../usb"}`,
      `{"call":"make_file","path":"/home/a","size":-1}`,
      `{"call":"make_file","path":"/home/a","size":1,"contnet":"x"}`,
    )
    mistake = write_bytes("a", "{line}\n", 1s)
    expect mistake.bytes().starts_with(bad_call) and not mistake.is_closed()

    stranger = write_bytes("a", "HELO there\n", 1s)
    expect stranger.bytes().starts_with(bad_call) and stranger.is_closed()
  })
}

test "a name may have any control character but ASCII's" with scenarios {
  with_server(() => {
    for name in ["\u{80}", "\u{9f}"] { add_file("/home/{name}", 1) }
    expect names_in("/home") == ["\u{80}", "\u{9f}"]
    expect send("a", `{"call":"discard","from":"/home","names":["\u007f"]}`)[0]
      .contains("with no slash or ASCII control character")
  })
}

test "a content can have 256 bytes, and an operation 1 to 10,000 different names" with scenarios {
  with_small_server(() => {
    expect send("a", make_file("/home/0", 0, "é".repeat(128))) == [ok]
    expect send("a", make_file("/home/1", 0, "é".repeat(128) + "x"))[0].starts_with(bad_call)

    numbers = List.filled_by(10_001, index => "{index + 1}")
    for call in [discard("/home", []), discard("/home", ["0", "0"]), discard("/home", numbers)] {
      expect send("a", call)[0].starts_with(bad_call)
    }

    most = numbers[..10_000]
    lines = send_until("a", discard("/home", most), ended)
    expect lines[0] == accepted(1, [])
    expect account_in(lines) == most.map(name => "/home/{name} failed missing").sorted()
    expect lines[lines.size - 1].ends_with(`"ending":"finished","outcomes":{"failed":10000}}`)
    expect names_in("/home") == ["0"]
  })
}

test "a line that's too long is refused, and the next call is served" with scenarios {
  with_server(() => {
    lines = "\{{" ".repeat(1 << 20)}}\n" + make_folder("/home/a")
    expect send_until("a", lines, ok)
      == [`{"reply":"bad_call","problem":"the line is over 1 MiB"}`, ok]
  })
}

test "only its first byte decides whether a bad line loses the connection" with scenarios {
  with_server(() => {
    first = each("x", " ", "[", "\{")
    size = each(1, 1 << 20, (1 << 20) + 1, 3 << 20)
    line = "{first}{"x".repeat(size - 1)}\n"
    reply = write_bytes("a", line + make_folder("/home/a") + "\n", 1s)
    expect reply.bytes().starts_with(bad_call)
    expect reply.is_closed() == (first != "\{")
    expect names_in("/home").has("a") == (first == "\{")
  })
}

test "a shutdown says goodbye, and doesn't wait for an idle window" with scenarios {
  with_server(() => {
    _ = send("a", list_volumes())
    since = checkpoint()
    send_sigterm()
    expect since.exit_codes() == [0]
    expect checkpoint().at - since.at < 1000
    expect write_bytes("a", "", 1s).bytes()
      == `{"notice":"goodbye","reason":"shutting_down"}` + "\n"
  })
}

test "a shutdown during a move says goodbye, and sends no account" with scenarios {
  with_server(1000, 1000, () => {
    add_file("/home/big", 900)
    so_far = send_until("a", move_big, "progress").join("\n")
    since = checkpoint()
    send_sigterm()
    expect since.exit_codes() == [0]
    expect checkpoint().at - since.at < 2000

    rest = write_bytes("a", "", 1s).bytes().utf8_lossy()
    expect rest.ends_with(`{"notice":"goodbye","reason":"shutting_down"}` + "\n")
    expect not (so_far + rest).contains(`"notice":"account"`)
      and not (so_far + rest).contains(ended)
  })
}

test "every call gets its reply when memory is short, and the window carries on" with scenarios {
  with_server(() => {
    for file in ["/home/a", "/home/b", "/usb/a", "/usb/b"] { add_file(file, 1) }
    move_both = move_files("/home", ["a", "b"], "/usb")
    _ = send_until("a", move_both, "question")

    full = refused("server_full")
    (call, reply) = each(
      (list_volumes(), `{"reply":"volumes",`),
      (list_folder("/"), `{"reply":"listing",`),
      (list_trash(), `{"reply":"trash_listing",`),
      (make_folder("/home/c"), full),
      (make_file("/home/c", 1), full),
      (copy_files("/home", ["a"], "/usb"), full),
      (move_both, full),
      (rename("/home/a", "c"), full),
      (discard("/home", ["a"]), full),
      (trash("/home", ["a"]), full),
      (answer(1, 1, "skip"), ok),
      (empty_trash("home"), full),
      (cancel(1), ok),
    )

    lines = simulate(only: [], () => {
      sim.allow_panics(1)
      runtime.simulate_memory_shortage(true)
      when_short = send("a", call)
      runtime.simulate_memory_shortage(false)
      when_short + send("a", cancel(1))
    })

    expect lines.first()?.starts_with(reply) == true
    outcomes = if call.contains("skip") { `{"skipped":1,"canceled":1}` } else { `{"canceled":2}` }
    expect lines.any(line => line.contains(`"outcomes":` + outcomes))
  })
}
