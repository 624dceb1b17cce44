// Reads an operation's account from a real socket, and checks it. Every script does that here.
import json { Json }
import tasks
import ./call_lines { answer, list_volumes }
import ./window { Window }

data Item is Json { path: Text, outcome: Text, target: Text? = none, reason: Text? = none }

data Heard is Json {
  reply: Text = "",
  reason: Text = "",
  notice: Text = "",
  question: Int = 0,
  items: List<Item> = [],
  ending: Text = "",
  outcomes: Map<Text, Int> = Map(),
}

pub type Report {
  pub readonly has_started: Bool = false,
  pub readonly has_progressed: Bool = false,
  pub readonly refusals: List<Text> = [],  // of the calls that were made meanwhile
  pub readonly ending: Text = "",
  pub readonly outcomes: Map<Text, Int> = Map(),
  items: Map<Text, Item> = Map(),
}

pub fn Report.new() -> Report { Report {} }

// Reads to the end of the window's next operation. No other may be sending it notices meanwhile.
pub fn read_report(edit window: Window) -> Report {
  var report = Report()
  report.read_to_end(edit window)
  report
}

// Returns the next question's number, or none once the operation has ended. That may take a minute.
// No path may be named twice, and `ended` has to count the items of every page.
pub fn Report.read_to_question(edit self, edit window: Window) -> Int? {
  began = Clock.monotonic()
  while @ending.is_empty() {
    heard = @hear(window.receive())
    if Clock.monotonic() - began > 1m { panic("the operation took over a minute") }
    if heard.notice == "question" { return heard.question }
  }

  none
}

// Reads on until the operation has nothing to do but wait for an answer.
pub fn Report.read_until_idle(edit self, edit window: Window) {
  var volumes = ""
  loop {
    _ = tasks.sleep(150ms)
    window.send(list_volumes())
    var line = window.receive()
    while @hear(line).reply != "volumes" { line = window.receive() }
    if line == volumes { return }
    volumes = line
  }
}

// Reads on until this many calls have been answered, and returns the kind of each reply.
pub fn Report.read_replies(edit self, edit window: Window, count: Int) -> List<Text> {
  var replies = List<Text>()
  while replies.size < count {
    reply = @hear(window.receive()).reply
    if not reply.is_empty() { replies.push(reply) }
  }

  replies
}

// Takes 50 ms over each page.
pub fn Report.read_slowly_for(edit self, edit window: Window, time: Duration) {
  began = Clock.monotonic()
  while Clock.monotonic() - began < time {
    if @hear(window.receive()).notice == "account" { _ = tasks.sleep(50ms) }
  }
}

pub fn Report.read_to_end(edit self, edit window: Window) {
  if @read_to_question(edit window) is not none { panic("it asked a question") }
}

// Gives each question this answer, with "apply to all".
pub fn Report.answer_to_end(edit self, edit window: Window, operation: Int, choice: Str) {
  while @read_to_question(edit window) is some(question) {
    window.send(answer(operation, question, choice, apply_to_all: true))
  }
}

fn Report.hear(edit self, line: Str) -> Heard {
  heard = json.decode<Heard>(line)
  if heard.notice == "started" { @has_started = true }
  if heard.notice == "progress" { @has_progressed = true }
  if heard.reply is "refused" | "bad_call" { @refusals.push(heard.reason) }
  for item in heard.items {
    if @items.has(item.path) { panic("{item.path} is named twice") }
    @items[item.path] = item
    @outcomes.increment(item.outcome)
  }

  if heard.notice == "ended" and heard.outcomes != @outcomes {
    panic("the pages have {@outcomes}, but the summary has {heard.outcomes}")
  }

  if heard.notice == "ended" { @ending = heard.ending }
  heard
}

pub fn Report.size(self) -> Int { @items.size }

pub fn Report.reason_for(self, path: Str) -> Text? { @items[path].reason }

pub fn Report.expect_canceled(self) {
  if @ending != "canceled" or not @refusals.is_empty() {
    panic("it was {@ending}, after the refusals {@refusals}")
  }
}

pub fn Report.expect_all(self, ending: Str, outcome: Str, count: Int) {
  if @ending != ending or @outcomes != Map.of_pairs([(copy outcome, count)]) {
    panic("expected {ending} with {count} {outcome}, but got {@ending} with {@outcomes}")
  }
}

// The account names everything that was in the sources, and doing what it says to the places as
// they were gives the places as they are.
pub fn Report.expect_true(self, sources: Set<Text>, before: Set<Text>, after: Set<Text>) {
  if @size() != sources.size or not sources.all(place => @items.has(place)) {
    panic("the account names {@size()} places, and not the {sources.size} in its sources")
  }

  var expected = copy before
  for _, item in @items {
    if item.outcome is "moved" | "trashed" | "discarded" { expected.swap_remove(item.path) }
    if item.target is some(target) { expected.add(target) }
  }

  if expected != after { panic("the tree isn't as an account of {@outcomes} says") }
}
