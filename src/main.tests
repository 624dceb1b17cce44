// These tests run the real main on a simulated network and clock.
import server/scenarios { checkpoint, send_sigterm, write_bytes }

fn with_server(scenario: fn()) {
  scenarios.run(
    main,
    settings: ["--listen", "127.0.0.1:8090", "--volume", "usb=500", "--volume", "home=9000"],
    scenario,
  )
}

// Sends a line on the named connection, and returns the lines that arrive before the next pause.
fn send(window: Str, line: Str) -> List<Text> {
  write_bytes(window, "{line}\n", 1s).bytes().utf8_lossy().lines().map(each => copy each)
}

const ok = `{"reply":"ok"}`

fn refused(reason: Str) -> Text { "\{\"reply\":\"refused\",\"reason\":\"{reason}\"}" }

test "windows share one tree, which takes room on its volumes" with scenarios {
  with_server(() => {
    expect send("a", `{"call":"make_folder","path":"/home/my docs"}`) == [ok]
    expect send("a", `{"call":"make_file","path":"/home/é","size":70,"content":"hi"}`) == [ok]
    expect send("b", `{"call":"make_folder","path":"/home/é"}`) == [refused("name_taken")]
    expect send("b", `{"call":"make_file","path":"/usb/a","size":501}`) == [refused("no_space")]
    expect send("b", `{"call":"list","path":"/home/é"}`) == [refused("not_a_folder")]
    expect send("b", `{"call":"list","path":"/home"}`) == [
      `{"reply":"listing","entries":[{"name":"my docs","entry":{"kind":"folder"}},`
        + `{"name":"é","entry":{"kind":"file","size":70,"content":"hi"}}],"has_more":false}`,
    ]
    expect send("b", `{"call":"list","path":"/","after":"home"}`) == [
      `{"reply":"listing","entries":[{"name":"usb","entry":{"kind":"folder"}}],"has_more":false}`,
    ]
    expect send("b", `{"call":"volumes"}`) == [
      `{"reply":"volumes","volumes":[`
        + `{"name":"home","capacity":9000,"used":{"files":1,"folders":1,"bytes":70}},`
        + `{"name":"usb","capacity":500,"used":{"files":0,"folders":0,"bytes":0}}]}`,
    ]
  })
}

test "a mistaken call keeps the connection, and another protocol loses it" with scenarios {
  with_server(() => {
    line = each(
      `{"call":"dance"}`,
      `{"call":"list","path":"/home/../usb"}`,
      `{"call":"make_file","path":"/home/a","size":-1}`,
      `{"call":"make_file","path":"/home/a","size":1,"contnet":"x"}`,
    )
    mistake = write_bytes("a", "{line}\n", 1s)
    expect mistake.bytes().starts_with(`{"reply":"bad_call",`) and not mistake.is_closed()

    stranger = write_bytes("a", "HELO there\n", 1s)
    expect stranger.bytes().starts_with(`{"reply":"bad_call",`) and stranger.is_closed()
  })
}

test "a shutdown says goodbye, and doesn't wait for an idle window" with scenarios {
  with_server(() => {
    _ = send("a", `{"call":"volumes"}`)
    since = checkpoint()
    send_sigterm()
    expect since.exit_codes() == [0]
    expect checkpoint().at - since.at < 1000
    expect write_bytes("a", "", 1s).bytes()
      == `{"notice":"goodbye","reason":"shutting_down"}` + "\n"
  })
}
