// What the scenes share. A window is named by a word, and connects when it first sends.
import json
import server/scenarios { write_bytes, write_bytes_until }
import /test/support/call_lines {
  copy_files, list_folder, list_trash, list_volumes, make_file, make_folder, move_files,
}

// ## Lines

pub const move_big = move_files("/home", ["big"], "/usb")
pub const ended = `"notice":"ended"`
pub const bad_call = `{"reply":"bad_call",`
pub const ok = `{"reply":"ok"}`

pub fn accepted(operation: Int, waits_for: [Int]) -> Text {
  reply = json.object().put("reply", "accepted").put("operation", operation)
  reply.put("waits_for", waits_for).finish()
}

pub fn refused(reason: Str) -> Text { "\{\"reply\":\"refused\",\"reason\":\"{reason}\"}" }

// ## Calling

// Sends a line on the named connection, and returns the lines that arrive before the next pause.
pub fn send(window: Str, line: Str) -> List<Text> {
  write_bytes(window, "{line}\n", 1s).bytes().utf8_lossy().lines().map(each => copy each)
}

// Like `send`, but reads on until a line has arrived that contains `last`.
pub fn send_until(window: Str, line: Str, last: Str) -> List<Text> {
  reply = write_bytes_until(
    window,
    if line.is_empty() { "" } else { "{line}\n" },
    60s,
    so_far => so_far.bytes().contains(last) and so_far.bytes().ends_with("\n"),
  )
  expect reply.bytes().contains(last)
  reply.bytes().utf8_lossy().lines().map(each => copy each)
}

// ## Setting up

pub fn add_folder(path: Str) { expect send("setup", make_folder(path)) == [ok] }

pub fn add_file(path: Str, size: Int, content: Str = "") {
  expect send("setup", make_file(path, size, content)) == [ok]
}

// Begins an operation that holds /home until its question is answered.
pub fn hold_home() {
  for file in ["/home/a", "/usb/a"] { add_file(file, 1) }
  _ = send_until("a", copy_files("/usb", ["a"], "/home"), "question")
}

// ## Looking at the tree and the trash

pub fn names_in(path: Str) -> List<Text> {
  listing = json.parse(send("setup", list_folder(path))[0])
  listing.at("entries").items().map(entry => copy entry.at("name").text())
}

// A folder's entries, as in "a=old sub/".
pub fn contents_of(path: Str) -> Text {
  listing = json.parse(send("setup", list_folder(path))[0])
  words = listing.at("entries")
    .items()
    .map(each => match each.at("entry").at("content").opt_text() {
      some(content) => "{each.at("name").text()}={content}"
      none => "{each.at("name").text()}/"
    })

  words.join(" ")
}

// A volume's `used` and `trash`.
pub fn room_on(name: Str) -> (Text, Text) {
  reply = json.parse(send("setup", list_volumes())[0])
  volume = reply.at("volumes").item(if name == "home" { 0 } else { 1 })
  (tally_text(volume.at("used")), tally_text(volume.at("trash")))
}

// The listed items, as in "1 /home/d 2+1=30".
pub fn items_in_trash(call: Str = list_trash()) -> List<Text> {
  listing = json.parse(send("setup", call)[0])
  expect not listing.at("has_more").bool()
  listing.at("items").items().map(item => {
    place = "{item.at("from").text()}/{item.at("name").text()}"
    "{item.at("batch").int()} {place} {tally_text(item.at("total"))}"
  })
}

// A count of files, folders and bytes, as in "2+1=30".
fn tally_text(tally: json.Node) -> Text {
  "{tally.at("files").int()}+{tally.at("folders").int()}={tally.at("bytes").int()}"
}

// ## Reading accounts

// The paths in the account pages among these lines.
pub fn paths_in(lines: [Text]) -> List<Text> {
  lines.filter(line => line.starts_with(`{"notice":"account"`)).flat_map(line => {
    json.parse(line).at("items").items().map(item => copy item.at("path").text())
  })
}

// The account among these lines, in order of path, as in "/home/a 1 restored /usb/a", where 1 is
// the batch.
pub fn account_in(lines: [Text], operation: Int? = none) -> List<Text> {
  var account = List<Text>()
  for line in lines.filter(each => each.starts_with(`{"notice":"account"`)) {
    page = json.parse(line)
    if operation is some(id) and page.at("operation").int() != id { continue }
    for item in page.at("items").items() {
      var text = copy item.at("path").text()
      if item.at("batch").opt_int() is some(batch) { text.add(" {batch}") }
      text.add(" {item.at("outcome").text()}")
      if item.at("target").opt_text() is some(target) { text.add(" {target}") }
      if item.at("reason").opt_text() is some(reason) { text.add(" {reason}") }
      account.push(text)
    }
  }

  account.sorted()
}

// Makes a call, and returns the account that arrives before an operation ends.
pub fn account_of(call: Str, window: Str = "a") -> List<Text> {
  account_in(send_until(window, call, ended))
}
