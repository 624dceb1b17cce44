// These tests run the real main on a simulated network and clock.
import server/scenarios { checkpoint, send_sigterm, write_bytes }

fn with_server(scenario: fn()) {
  scenarios.run(
    main,
    settings: ["--listen", "127.0.0.1:8090", "--volume", "usb=500", "--volume", "home=9000"],
    scenario,
  )
}

// Sends a line on the named connection, and returns the lines that arrive before the next pause.
fn send(window: Str, line: Str) -> List<Text> {
  write_bytes(window, "{line}\n", 1s).bytes().utf8_lossy().lines().map(each => copy each)
}

test "the volumes are listed by name" with scenarios {
  with_server(() => {
    expect send("a", `{"call":"volumes"}`) == [
      `{"reply":"volumes","volumes":[{"name":"home","capacity":9000},{"name":"usb","capacity":500}]}`,
    ]
  })
}

test "a mistaken call keeps the connection, and another protocol loses it" with scenarios {
  with_server(() => {
    mistake = write_bytes("a", `{"call":"dance"}` + "\n", 1s)
    expect mistake.bytes().starts_with(`{"reply":"bad_call",`) and not mistake.is_closed()

    stranger = write_bytes("a", "HELO there\n", 1s)
    expect stranger.bytes().starts_with(`{"reply":"bad_call",`) and stranger.is_closed()
  })
}

test "a shutdown says goodbye, and doesn't wait for an idle window" with scenarios {
  with_server(() => {
    _ = send("a", `{"call":"volumes"}`)
    since = checkpoint()
    send_sigterm()
    expect since.exit_codes() == [0]
    expect checkpoint().at - since.at < 1000
    expect write_bytes("a", "", 1s).bytes()
      == `{"notice":"goodbye","reason":"shutting_down"}` + "\n"
  })
}
