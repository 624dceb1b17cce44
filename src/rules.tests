// Three windows make random calls on a small, crowded tree, while a watcher checks the rules in
// NOTES.md. It knows only the calls, the notices and listings of the tree, and it compares paths as
// plain text. It knows an item by a path such as trash/home/7/a, where 7 is the batch.
import random
import shared_state { Tx }
import ./account { Line, Outcome }
import ./clash { Choice }
import ./helpers { at, plenty, read_notices }
import ./operation { Ending }
import ./order { Action, Order }
import ./path { Name }
import ./protocol { Answer, Asked, Notice }
import ./refusal { Refusal }
import ./state { State, WindowId }
import ./tree { Entry, Kind, Tree }
import ./volume { Tally }

// The last is too long to number, and three of it in a path leave space for just one more.
const long_name: Name = "x".repeat(254)
const names: List<Name> = ["a", "b", "a (2)", long_name]

const volume_names: List<Name> = ["home", "usb"]

type Listing = Map<Text, Entry>

fn listing_of(tree: Tree) -> Listing {
  var places = tree.subtree(path.root())
  for id in tree.batches.keys().sorted() {
    shelf = tree.batches.at(id).shelf()
    for name in tree.names_in(shelf) { places.append(tree.subtree(shelf.join(name))) }
  }

  Map.of(places, place => ("{place}", tree.at(place)))
}

fn tally_in(listing: Listing, top: Text) -> Tally {
  var total = Tally {}
  for place, entry in listing {
    if is_in(place, [top]) { total = total.plus(entry.tally()) }
  }

  total
}

fn shelf_of(batch: Int, from: Str) -> Text { "trash/{from[1..].cut('/').0}/{batch}" }

fn is_in(place: Str, tops: [Text]) -> Bool { tops.any(top => "{place}/".starts_with("{top}/")) }

fn folder_of(place: Str) -> Text { place.cut_last('/').0 }

fn name_of(place: Str) -> Text { place.cut_last('/').1 else panic("the root has no name") }

// What the watcher knows of one operation.
data Watched {
  window: WindowId,
  action: Action,
  from: Text,
  sources: List<Text>,
  held: List<Text>,
  batch: Int? = none,
  at_start: Listing? = none,
  total: Tally = Tally {},
  handled: Tally = Tally {},
  least_room: Int? = none,  // Its destination never had less room than this during its steps.
  question: Asked? = none,
  answers: Map<Text, Choice> = Map(),  // by the source that was asked about
  standing: List<(Kind, Kind, Choice)> = [],
  lines: List<Line> = [],
  stopped_as: Ending? = none,
}

fn Watched.overlaps(self, other: Watched) -> Bool {
  @held.any(top => is_in(top, other.held)) or other.held.any(top => is_in(top, @held))
}

fn Watched.may_destroy(self) -> Bool { @action is :discard or @answers.values().has(:replace) }

// The outcome of whatever goes well.
fn Watched.success(self) -> Outcome {
  match @action {
    :copy_into(_) => :copied
    :move_into(_) => if @batch is none { :moved } else { :restored }
    :trash_into(_) => :trashed
    :discard => :discarded
  }
}

fn Watched.line_above(self, source: Str) -> Line? {
  @lines.first_where(line => "{line.path}" == folder_of(source))
}

// Where a source goes, unless it's kept beside what's there.
fn Watched.usual_target(self, source: Str) -> Text {
  folder = if @sources.has(source) { @action.destination() } else { @line_above(source)?.target }
  "{folder else panic("its folder went nowhere")}/{name_of(source)}"
}

fn Watched.choices(self, target: Str, incoming: Kind, existing: Kind) -> List<Choice> {
  Choice.all.filter(choice => match choice {
    :skip | :keep_both => true
    :replace => not is_in(target, @sources) and not is_in(@from, [copy target])
    :merge => incoming is :folder and existing is :folder and not is_in(target, @sources)
  })
}

// A question describes a real clash, which no answer has covered.
fn Watched.check_question(self, question: Asked, source: Text) {
  expect @action is not :trash_into(_)
  at_start = @at_start else panic("it hasn't started")
  target = "{question.target}"
  expect is_in(source, @sources) and not @answers.has(source)
  expect question.incoming == protocol.describe(at_start[source])
  expect question.existing == protocol.describe(at_start[target])

  (incoming, existing) = (question.incoming.kind, question.existing.kind)
  expect question.choices == @choices(target, incoming, existing)
  if @standing.last_where(each => each.0 == incoming and each.1 == existing) is some(latest) {
    expect not question.choices.has(latest.2)
  }
}

// An answer is carried out as it was given. Any other choice needs an "apply to all" from a clash
// between the same kinds, and has to be one that would have been offered.
fn Watched.check_choice(self, line: Line, before: Listing) {
  source = "{line.path}"
  if @answers.get(source) is some(answer) {
    expect line.choice == answer or line.outcome is :failed | :canceled
  }

  if line.outcome is :skipped and line.choice is none {
    expect @line_above(source)?.outcome == :skipped
  }

  choice = line.choice else return
  target = @usual_target(source)
  expect @choices_given(source, target, before).has(choice)
  expect @choices(target, before[source].kind(), before[target].kind()).has(choice)
  expect (line.outcome is :skipped) == (choice is :skip)
  if line.target is some(actual) {
    expect folder_of("{actual}") == folder_of(target)
    expect ("{actual}" == target) == (choice is not :keep_both)
  }
}

// A failure has a reason, which is true of it, or of the folder that it failed along with.
fn Watched.check_reason(self, line: Line, before: Listing) {
  source = "{line.path}"
  expect (line.reason is not none) == (line.outcome is :failed)
  expect (line.reason is some(:missing)) == not before.has(source)
  if not before.has(source) { return }

  if @action is :trash_into(_) {
    expect line.outcome is :trashed | :canceled
    expect @sources.has(source) or @line_above(source)?.outcome == line.outcome
    return
  }

  into = @action.destination()
  expect (line.reason is some(:no_destination))
    == (into is some(folder) and before.get("{folder}") != :folder)
  if @line_above(source) is some(above) and above.outcome is :failed {
    expect line.reason == above.reason
    return
  }

  reason = line.reason else return
  if reason is :no_destination { return }

  // Only a move within a volume or a replacement takes a folder as a whole.
  target = @usual_target(source)
  stays_on_volume =
    @action is :move_into(_) and source.split('/').get(1) == target.split('/').get(1)
  choice = if before.has(target) { @choices_given(source, target, before) } else { [] }
  whole = before.filter((place, _) => is_in(place, [copy source]))
  part = if stays_on_volume or choice.has(:replace) {
    whole
  } else {
    whole.filter((place, _) => place == source)
  }

  number_size = if choice.has(:keep_both) { " (2)".size } else { 0 }
  match reason {
    :no_space => {
      expect not stays_on_volume
      expect bytes_in(part) > (@least_room else panic("it took no step"))
    }
    :too_long => {
      expect name_of(target).size + number_size > 255
        or part.any((place, _) => target.size + number_size + place.size - source.size > 1024)
    }
    else => panic("an operation has no cause to fail as {reason.name}")
  }
}

// The choices that may have settled a clash. The line of a failure doesn't say which did.
fn Watched.choices_given(self, source: Str, target: Str, before: Listing) -> List<Choice> {
  if @answers.get(source) is some(answer) { return [answer] }
  kinds = (before[source].kind(), before[target].kind())
  @standing.filter(each => (each.0, each.1) == kinds).map(each => each.2)
}

fn bytes_in(listing: Listing) -> Int { listing.values().sum(entry => entry.tally().bytes) }

// The account names each source once, and tells the whole truth: doing what it says to the tree as
// it was gives the tree as it is.
fn Watched.check_account(self, before: Listing, after: Listing) {
  present = before.keys().filter(place => is_in(place, @sources))
  absent = @sources.filter(source => not before.has(source) and @from != "trash")
  expect @lines.map(line => "{line.path}").sorted() == (present + absent).sorted()

  var expected = copy before
  for line in @lines {
    source = "{line.path}"
    expect line.kind == before.get(source)?.kind()
    @check_choice(line, before)
    @check_reason(line, before)
    expect line.outcome == @success()
      or line.outcome is :partly_moved | :skipped | :canceled | :failed
    if line.outcome is :copied | :moved | :trashed | :restored | :partly_moved {
      target = "{line.target else panic("no target")}"
      expect not is_in(target, [source])
      if line.choice is some(:replace) { expected.retain((place, _) => not is_in(place, [target])) }
      expect expected.has(target) == (line.choice is some(:merge))
      expected[target] = before[source]
    }

    if line.outcome is :moved | :trashed | :restored | :discarded { expected.swap_remove(source) }
  }

  expect expected.filter((place, _) => is_in(place, @held))
    == after.filter((place, _) => is_in(place, @held))
}

type Desktop {
  state: State,
  rng: random.Rng,
  windows: List<WindowId> = [],
  watched: Map<Int, Watched> = Map(),
  files_made: Int = 0,
  uses_trash: Bool,
  origins: Map<Int, Text> = Map(),  // the folder of every trash so far, by its number
}

fn Desktop.pick<T: Copy>(edit self, items: [T]) -> T { items[@rng.below(items.size)] }

fn Desktop.pick_folder(edit self) -> Text {
  folders = listing_of(@state.tree)
    .filter((place, entry) => place != "/" and place.starts_with("/") and entry is :folder)
  @pick(folders.keys())
}

fn Desktop.create(edit self) {
  place = "{@pick_folder()}/{@pick(names)}"
  @files_made += 1
  entry: Entry = if @rng.below(2) == 0 { :folder } else { :file(@rng.below(12), "{@files_made}") }
  is_held = @watched.any((_, each) => each.at_start is not none and is_in(place, each.held))
  @state.create(at(place), entry) catch reason {
    expect (reason is :busy) == is_held
    return
  }

  expect not is_held
}

fn Desktop.rename(edit self) {
  folder = if @rng.below(10) == 0 { "" } else { @pick_folder() }
  source = "{folder}/{@pick(if folder.is_empty() { volume_names + ["a"] } else { names })}"
  name = @pick(names)
  target = "{folder}/{name}"
  before = listing_of(@state.tree)
  volumes = volume_names.map(each => copy @state.tree.volumes.at(each))
  var refusal: Refusal? = none
  @state.rename(at(source), name) catch reason { refusal = reason }
  expect refusal == @refusal_to_rename(source, target, before)
  expect listing_of(@state.tree)
    == if refusal is none { renamed(before, source, target) } else { before }
  expect volume_names.map(each => copy @state.tree.volumes.at(each)) == volumes
  expect not @windows.any(window => @state.has_notices(window))
}

fn renamed(listing: Listing, source: Text, target: Text) -> Listing {
  Map.of_pairs(listing.map((place, entry) => {
    now = if is_in(place, [source]) { target + place.trim_prefix(source) } else { copy place }
    (now, copy entry)
  }))
}

fn Desktop.refusal_to_rename(self, source: Text, target: Text, before: Listing) -> Refusal? {
  if volume_names.any(name => source == "/{name}") { return :outside_volumes }
  if not before.has(source) { return :missing }
  if target == source { return none }
  if before.has(target) { return :name_taken }

  after = renamed(before, source, target)
  if after.any((place, _) => is_in(place, [target]) and place.size > 1024) { return :too_long }

  held = @watched.values().filter(each => each.at_start is not none).flat_map(each => each.held)
  is_held =
    held.any(top => is_in(top, [source, target])) or is_in(source, held) or is_in(target, held)
  is_named = @watched.any((_, each) => each.held.any(top => is_in(top, [source, target])))
  if is_held or is_named { :busy } else { none }
}

fn Desktop.submit(edit self) {
  if @uses_trash {
    match @rng.below(16) {
      0..=3 => return @trash()
      4..=11 => return @restore_or_purge()
      12 => return @empty_trash()
      else => {}
    }
  }

  window = @pick(@windows)
  from = @pick_folder()
  into = @pick_folder()
  chosen = @pick_names()
  sources = chosen.keys().map(name => "{from}/{name}")
  action: Action = match @rng.below(9) {
    0 => :discard
    1..=4 => :copy_into(at(into))
    else => :move_into(at(into))
  }

  is_impossible =
    action is not :discard and (is_in(into, sources) or (into == from and action is :move_into(_)))
  order = Order(action, at(from), chosen) catch _ {
    expect is_impossible
    return
  }

  expect not is_impossible
  held = if action is :discard { sources } else { sources + [into] }
  @watch(order, Watched { window, action, from, sources, held })
}

fn Desktop.pick_names(edit self) -> Set<Name> {
  Set.of([@pick(names), @pick(names), @pick(names), @pick(names)])
}

fn Desktop.watch(edit self, order: Order, operation: Watched) {
  var tx = Tx.for_test()
  accepted = @state.submit(edit tx, operation.window, Frozen.of(order))
  expect accepted.waits_for
    == @watched.filter((_, each) => each.overlaps(operation)).keys().sorted()
  @watched[accepted.operation] = operation
}

fn Desktop.trash(edit self) {
  window = @pick(@windows)
  from = if @rng.below(2) == 0 { @pick_folder() } else { "/{@pick(volume_names)}" }
  chosen = @pick_names()
  batch = @state.next_operation()
  sources = chosen.keys().map(name => "{from}/{name}")
  held = sources + chosen.keys().map(name => "{shelf_of(batch, from)}/{name}")
  order = Order.trash(batch, at(from), chosen)
  @watch(order, Watched { window, action: order.action, from, sources, held, batch })
  @origins[batch] = from
  expect @watched[batch].batch == batch
}

fn Desktop.restore_or_purge(edit self) {
  listing = listing_of(@state.tree)
  batches = @origins.filter(
    (id, origin) => @watched.has(id) or tally_in(listing, shelf_of(id, origin)) != Tally {}
  )
  for id in 0..=@state.next_operation() {
    if not batches.has(id) { expect @state.batch(id) fails :no_such_batch }
  }

  if batches.is_empty() { return }
  window = @pick(@windows)
  batch = @pick(batches.keys())
  from = shelf_of(batch, batches[batch])
  chosen = @pick_names()
  sources = chosen.keys().map(name => "{from}/{name}")
  (order, held) = if @rng.below(5) == 0 {
    (Order.purge(@state.batch(batch), chosen), copy sources)
  } else {
    into: Text? = if @rng.below(2) == 0 { @pick_folder() } else { none }
    (Order.restore(@state.batch(batch), chosen, into.map(at)), sources + [into else batches[batch]])
  }

  @watch(order, Watched { window, action: order.action, from, sources, held, batch })
}

// Returns the place in a batch that a window knows by the path that it was trashed from.
fn Desktop.in_batch(self, batch: Int, shown: Str) -> Text {
  expect is_in(shown, [@origins[batch]])
  shelf_of(batch, @origins[batch]) + shown.trim_prefix(@origins[batch])
}

fn Desktop.source_of(self, question: Asked) -> Text {
  batch = @watched[question.operation].batch else return question.source
  @in_batch(batch, question.source)
}

// A window is sent paths from the tree, and a batch if the operation has to do with the trash.
fn Desktop.check_shown(self, operation: Watched, line: Line) {
  shown = line.stand_in()
  expect shown.batch == operation.batch or operation.from == "trash"
  expect (shown.target is none) == (line.target is none or line.outcome is :trashed)
  if operation.from.starts_with("/") {
    expect shown.path == "{line.path}"
  } else {
    expect @in_batch(shown.batch else panic("it has no batch"), shown.path) == "{line.path}"
  }
}

fn Desktop.empty_trash(edit self) {
  window = @pick(@windows)
  volume = @pick(volume_names)
  held: List<Text> = ["trash/{volume}"]
  @watch(Order.empty_trash(volume), Watched {
    window,
    action: :discard,
    from: "trash",
    sources: held,
    held,
  })
}

fn Desktop.is_blocked(self, id: Int) -> Bool {
  @watched.any((other, each) => other < id and each.overlaps(@watched[id]))
}

fn Desktop.advance(edit self, id: Int) {
  operation = copy @watched[id]
  is_blocked = @is_blocked(id)
  before = listing_of(@state.tree)
  volumes = copy @state.tree.volumes
  var tx = Tx.for_test()
  @state.advance(edit tx, id, @rng.below(8), @pick([1, 500, plenty]))
  if operation.action.destination() is some(into) {
    // What others had reserved was there both before the step and after it.
    was = volumes.at(into.volume())
    reserved = min(was.reserved.bytes, @state.tree.volumes.at(into.volume()).reserved.bytes)
    arrived = listing_of(@state.tree).filter((place, entry) => before.get(place) != entry)
    room = was.capacity - was.used.bytes - reserved - bytes_in(arrived)
    @watched[id].least_room = min(room, operation.least_room else room)
  }

  @observe(operation, before)
  if operation.stopped_as is not none {
    expect files_in(listing_of(@state.tree)) == files_in(before)
  }

  has_started = not @watched.has(id) or @watched[id].at_start is not none
  expect has_started == not is_blocked
}

fn Desktop.answer(edit self, id: Int) {
  question = @watched[id].question.take() else return
  choice = if question.choices.has(:merge) and @rng.below(2) == 0 {
    Choice.merge
  } else {
    @pick(question.choices)
  }

  answer = Answer {
    operation: id,
    question: question.question,
    choice,
    apply_to_all: @rng.below(3) == 0,
  }

  source = @source_of(question)
  @watched[id].answers[source] = choice
  if answer.apply_to_all {
    @watched[id].standing.push((question.incoming.kind, question.existing.kind, choice))
  }

  operation = copy @watched[id]
  before = listing_of(@state.tree)
  var tx = Tx.for_test()
  @state.answer(edit tx, operation.window, answer)
  @observe(operation, before)
}

fn Desktop.cancel_or_abort(edit self, id: Int) {
  operation = copy @watched[id]
  before = listing_of(@state.tree)
  var tx = Tx.for_test()
  is_blocked = @is_blocked(id)
  ending: Ending = if is_blocked or @rng.below(2) == 0 { :canceled } else { :aborted }
  budget = @pick([0, plenty])
  if ending is :canceled {
    @state.cancel(edit tx, operation.window, id, budget)
  } else {
    @state.abort(edit tx, id, 0)
  }

  // One that was waiting ends at once if its account fits. Any other keeps its place or its turn.
  @watched[id].stopped_as = operation.stopped_as else ending
  @watched[id].question = none
  @observe(operation, before)
  expect @watched.has(id) != (is_blocked and budget > 0)
  expect files_in(listing_of(@state.tree)) == files_in(before)
}

fn Desktop.reconnect(edit self) {
  index = @rng.below(@windows.size)
  window = @windows[index]
  before = listing_of(@state.tree)
  var canceled = copy @state, tx = Tx.for_test()
  for id, each in @watched {
    if each.window != window { continue }
    canceled.cancel(edit tx, window, id, plenty)
    canceled.advance(edit tx, id, 0, plenty)
  }

  // It leaves the tree just as canceling its operations would.
  while not @state.close_window(window, @pick([1, plenty])) {}
  expect files_in(listing_of(@state.tree)) == files_in(before)
  expect listing_of(@state.tree) == listing_of(canceled.tree)
  @watched.retain((_, each) => each.window != window)
  @windows[index] = @state.open_window()
}

fn files_in(listing: Listing) -> Listing { listing.filter((_, entry) => entry is not :folder) }

fn is_within(part: Tally, whole: Tally) -> Bool {
  part.files <= whole.files and part.folders <= whole.folders and part.bytes <= whole.bytes
}

fn has_every_file(listing: Listing, other: Listing) -> Bool {
  entries = listing.values()
  files_in(other).all((_, file) => entries.has(file))
}

// Checks what one operation just did, and reads the notices that it caused.
fn Desktop.observe(edit self, operation: Watched, before: Listing) {
  after = listing_of(@state.tree)
  expect before.filter((place, _) => not is_in(place, operation.held))
    == after.filter((place, _) => not is_in(place, operation.held))

  // No file is lost, even for a moment, and none appears that isn't a whole copy of another.
  if not operation.may_destroy() { expect has_every_file(after, before) }
  expect has_every_file(before, after)

  for name in volume_names {
    volume = @state.tree.volumes.at(name)
    entries =
      after.filter((place, _) => place.trim_prefix("trash").starts_with("/{name}/")).values()
    expect @state.tree.trash_total(name) == tally_in(after, "trash/{name}")
    expect volume.used.entries() == entries.size
    expect volume.used.bytes == entries.sum(entry => entry.tally().bytes)
    expect volume.used.bytes <= volume.capacity
  }

  for id in @state.tree.batches.keys() {
    shelf = @state.tree.batches.at(id).shelf()
    for item in @state.tree.names_in(shelf).map(name => shelf.join(name)) {
      expect @state.tree.item_total(item) == tally_in(after, "{item}")
    }
  }

  for notice in read_notices(edit @state, operation.window) { @read(notice, before, after) }
}

fn Desktop.read(edit self, notice: Notice, before: Listing, after: Listing) {
  match notice {
    :started(started) => {
      edit operation = @watched[started.operation]
      expect operation.at_start is none
      operation.at_start = before
      operation.total = started.total
      entries = before.filter((place, _) => is_in(place, operation.sources)).values()
      expect started.total.entries() == entries.size
      expect started.total.folders == entries.count(entry => entry is :folder)
      expect started.total.bytes == entries.sum(entry => entry.tally().bytes)
    }
    :progress(progress) => {
      edit operation = @watched[progress.operation]
      expect progress.total == operation.total and progress.handled != operation.handled
      expect is_within(operation.handled, progress.handled)
      expect is_within(progress.handled, operation.total)
      operation.handled = progress.handled
    }
    :question(question) => {
      expect @watched[question.operation].question is none
      expect @watched[question.operation].stopped_as is none
      @watched[question.operation].check_question(question, @source_of(question))
      @watched[question.operation].question = question
    }
    :account(page) => @watched[page.operation].lines.extend(page.items)
    :ended(ended) => {
      operation = @watched.swap_remove(ended.operation) else panic("it ended twice")
      operation.check_account(operation.at_start else before, after)
      for line in operation.lines { @check_shown(operation, line) }
      outcomes = operation.lines.group_by(line => copy line.outcome.name)
      expect ended.outcomes
        == Map.of_pairs(outcomes.map((name, lines) => (copy name, Int(lines.size))))
      expect ended.ending == (operation.stopped_as else :finished)
      if ended.ending is :finished {
        expect operation.lines.all(line => line.outcome is not :canceled)
        expect operation.handled == operation.total
      }
    }
    :goodbye(_) => panic("only the listener says goodbye")
  }
}

fn Desktop.act(edit self) {
  ids = @state.operations()
  roll = @rng.below(40)
  if ids.is_empty() or roll < 6 { return @submit() }

  id = @pick(ids)
  match roll {
    6 => @reconnect()
    7..=9 => @cancel_or_abort(id)
    10..=13 => @create()
    14..=23 => @answer(id)
    else => @advance(id)
  }
}

fn play(seed: u64, uses_trash: Bool, renames: Bool = false) {
  var desktop = Desktop {
    state: State(Tree([("home", 90), ("usb", 40)])),
    rng: random.new(seed),
    uses_trash,
  }

  for _ in 0..3 { desktop.windows.push(desktop.state.open_window()) }
  if desktop.rng.below(4) == 0 {
    for depth in 1..=3 {
      desktop.state.create(at("/usb" + "/{long_name}".repeat(depth)), :folder)
    }
  }

  for _ in 0..30 { desktop.create() }
  for _ in 0..100 {
    desktop.act()
    if renames and desktop.rng.below(2) == 0 { desktop.rename() }
  }

  // Once its questions are answered, every operation ends, and no room is left reserved.
  while desktop.state.operations().first() is some(oldest) {
    desktop.answer(oldest)
    desktop.advance(oldest)
  }

  expect desktop.watched.is_empty()
  for name in volume_names {
    expect desktop.state.tree.volumes.at(name).reserved == Tally {}
  }
}

test "the rules hold whatever the windows do" (seed: u64) {
  set_time_limit(120s)
  play(seed, uses_trash: false)
}

test "the rules hold when the windows use the trash too" (seed: u64) {
  set_time_limit(120s)
  play(seed, uses_trash: true)
}

test "the rules hold when the windows rename things meanwhile" (seed: u64) {
  set_time_limit(120s)
  play(seed, uses_trash: true, renames: true)
}
