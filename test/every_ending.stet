// However little memory is left, an operation ends with a whole, true account, and gives up its
// turn. This tries each kind of operation and each way to end it, on each shape of tree.
import net
import tasks
import ./support/call_lines {
  answer, cancel, copy_files, discard, empty_trash, make_file, make_folder, move_files, purge,
  restore, trash,
}
import ./support/filling { fill_memory, long_name, make_long_files, make_long_path }
import ./support/listing { places_below, trash_size }
import ./support/report { Report, read_report }
import ./support/server { with_server }
import ./support/window { Window }

type Shape = many_files | many_folders | deep | many_names

// Files fill memory until the tree stops growing, and waiting discards until nothing can be added.
type Filling = files | discards

// How far an operation has got when the memory fills up. The last three are moves.
type Stage =
  | waiting   // for its turn
  | asking    // about its top folder
  | clashing  // on every file
  | midway    // with only one file left

type Step =
  | discard
  | copy_files
  | move_files
  | move_within_volume
  | lose_the_way
  | skip
  | replace
  | cancel
  | leave

const plans: List<(Stage, Step)> = [
  (:waiting, :discard),
  (:waiting, :copy_files),
  (:waiting, :move_files),
  (:waiting, :move_within_volume),
  (:waiting, :lose_the_way),
  (:waiting, :cancel),
  (:asking, :skip),
  (:asking, :replace),
  (:asking, :cancel),
  (:clashing, :skip),
  (:clashing, :cancel),
  (:midway, :skip),
  (:midway, :cancel),
  (:midway, :leave),
]

type TrashStep = trash | restore | restore_elsewhere | purge | empty_trash

// ## What every trial does

data Sources { from: Text, names: List<Text> }

// The sources always begin with a folder, `big`, and a file, `x`. Some of the others are missing.
fn make_sources(edit window: Window, volume: Str, shape: Shape, is_empty: Bool = false) -> Sources {
  from = if shape is :many_names { make_long_path(edit window, "{volume}/in") } else { copy volume }

  var names: List<Text> = ["big", "x"]
  window.expect_ok(make_file("{from}/x", 1))
  if is_empty { return Sources { from, names } }

  match shape {
    :many_files => make_long_files(edit window, "{from}/big", 1500)
    :many_folders => {
      folder = make_long_path(edit window, "{from}/big")
      window.expect_all_ok(1200, number => make_folder("{folder}/{long_name(number)}"))
    }
    :deep => {
      window.expect_all_ok(500, depth => make_folder("{from}/big{"/d".repeat(depth)}"))
      window.expect_all_ok(500, depth => make_file("{from}/big{"/d".repeat(depth)}/f", 1))
    }
    :many_names => {
      window.expect_ok(make_folder("{from}/big"))
      window.expect_all_ok(1000, number => make_file("{from}/{long_name(number)}", 1))
      names.append(List.filled_by(1500, long_name))
    }
  }

  Sources { from, names }
}

// Begins an operation that holds a volume until it's canceled.
fn hold(edit window: Window, volume: Str) {
  window.expect_ok(make_file("{volume}/gate", 1))
  window.send(copy_files(volume, ["gate"], volume))
  window.skip_to(`"question":1`)
}

// Queues ever smaller discards behind a held volume, until not even the smallest is taken.
fn fill_with_discards(edit window: Window) {
  var count = 1024
  while count > 0 {
    window.send(discard("/held", List.filled_by(count, long_name)))
    reply = window.receive()
    if reply.contains("server_full") {
      count /= 2
    } else if not reply.contains("accepted") {
      panic("the memory never filled")
    }
  }
}

// It's refused until the server has seen the filler leave, and has dropped its waiting discards.
fn discard_filler(edit window: Window) {
  for _ in 0..500 {
    window.send(discard("/spare", ["filler"]))
    var reply = window.receive()
    while reply.contains("no_such_") { reply = window.receive() }  // to a late answer
    if reply.contains("accepted") { return }
    _ = tasks.sleep(20ms)
  }

  panic("the server takes no more discards")
}

// One operation, on a server of its own.
type Trial {
  window: Window,   // the operation's
  other: Window,    // This holds it up, or waits for it.
  filler: Window?,  // This fills the memory, and then leaves.
  filler_size: Int = 0,
  sources: Sources,
  into: Text,
  owed: Set<Text>,  // the places that its account has to name
  report: Report = Report(),
}

// The sources are on `home`. Either all of them clash with `usb`, or just one file does.
fn Trial.new(port: net.Port, shape: Shape, all_clash: Bool) -> Trial {
  var window = Window(port)
  sources = make_sources(edit window, "/home", shape)
  into = make_sources(edit window, "/usb", shape, is_empty: not all_clash).from
  var owed = places_below(edit window, ["{sources.from}/big"])
  owed.extend(sources.names.map(name => "{sources.from}/{name}"))
  Trial { window, other: Window(port), filler: Window(port), sources, into, owed }
}

fn Trial.places(edit self) -> Set<Text> { places_below(edit @window, ["/home", "/usb"]) }

fn Trial.fill(edit self, filling: Filling) {
  edit filler = @filler else panic("the filler has left")
  hold(edit filler, "/held")
  @filler_size = fill_memory(edit filler, "/spare/filler").size
  if filling is :discards { fill_with_discards(edit filler) }
}

fn Trial.expect_ending(self, endings: [Text]) {
  if not endings.has(@report.ending) { panic("it was {@report.ending} with {@report.outcomes}") }
}

// One discard frees enough memory to list the tree.
fn Trial.free_memory(edit self) {
  @filler = none
  discard_filler(edit @window)
  read_report(edit @window).expect_all("finished", "discarded", @filler_size)
}

// ## Copies, moves and discards

fn Trial.call_for(self, step: Step) -> Text {
  Sources { from, names } = @sources
  match step {
    :discard => discard(from, names)
    :copy_files => copy_files(from, names, @into)
    :move_within_volume => move_files(from, names, "/home/to")
    :lose_the_way => move_files(from, names, "/usb/nowhere")
    else => move_files(from, names, @into)
  }
}

// Takes an accepted operation to this stage, and returns the question that's open there.
fn Trial.reach(edit self, stage: Stage) -> Int? {
  if stage is :waiting { return none }

  var question = @report.read_to_question(edit @window)
  if stage is :clashing {
    @window.send(answer(1, 1, "merge", apply_to_all: true))
    question = @report.read_to_question(edit @window)
  }

  if stage is :clashing | :midway { @report.read_until_idle(edit @window) }
  question
}

fn Trial.run_to_end(edit self, stage: Stage, step: Step, open_question: Int?) {
  id = if stage is :waiting { 2 } else { 1 }
  is_withdrawn = stage is :waiting and step is :cancel
  if step is :cancel { @window.send(cancel(id)) }
  if is_withdrawn { @window.expect_line(`"ok"`) }
  if stage is :waiting { @other.send(cancel(1)) }

  var question = open_question
  choice = if step is :replace { "replace" } else { "skip" }
  loop {
    if step is not :cancel and question is some(number) {
      @window.send(answer(id, number, choice, apply_to_all: true))
    }

    question = @report.read_to_question(edit @window) else break
  }

  @expect_ending(match step {
    :discard | :lose_the_way => ["finished"]
    :cancel => ["canceled"]
    else => ["finished", "aborted"]
  })

  if not (@report.has_started or is_withdrawn) { panic("it didn't send started") }

  // An abort withdraws its question, perhaps as that's being answered.
  refusals =
    @report.refusals.filter(each => each != "no_such_question" or @report.ending != "aborted")
  if not refusals.is_empty() {
    panic("it was {@report.ending}, after the refusals {refusals}")
  }
}

fn try_on_tree(port: net.Port, shape: Shape, filling: Filling, stage: Stage, step: Step) {
  var trial = Trial(port, shape, all_clash: stage is :asking | :clashing)
  trial.window.expect_ok(make_folder("/home/to"))
  if stage is :waiting { hold(edit trial.other, "/home") }
  before = trial.places()
  trial.window.send(trial.call_for(step))
  trial.window.expect_line(`"accepted"`)
  question = trial.reach(stage)
  trial.other.send(discard(trial.sources.from, ["nothing", "x"]))
  trial.other.expect_line(`"accepted"`)
  trial.fill(filling)

  if step is :leave {
    _ = take trial.window
    _ = read_report(edit trial.other)
    return
  }

  trial.run_to_end(stage, step, question)

  // The next in line gets its turn.
  if stage is :waiting { _ = read_report(edit trial.other) }
  next = read_report(edit trial.other)
  trial.free_memory()
  var after = trial.places()
  if next.outcomes.has("discarded") { after.add("{trial.sources.from}/x") }
  trial.report.expect_true(trial.owed, before, after)
}

// ## The trash

fn Trial.trash_call_for(self, step: TrashStep) -> Text {
  Sources { from, names } = @sources
  match step {
    :trash => trash(from, names)
    :restore => restore(1, names)
    :restore_elsewhere => restore(1, names, @into)
    :purge => purge(1, names)
    :empty_trash => empty_trash("home")
  }
}

// Has the other window hold the source `x`, wherever that is, and returns that operation's number.
fn Trial.hold_source(edit self, is_trashed: Bool) -> Int {
  @other.send(
    if is_trashed { restore(1, ["x"], @into) } else { move_files(@sources.from, ["x"], @into) }
  )
  @other.skip_to(`"question":1`)
  if is_trashed { 2 } else { 1 }
}

// The operation waits for its turn while the memory fills up.
fn try_on_trash(port: net.Port, shape: Shape, filling: Filling, step: TrashStep) {
  var trial = Trial(port, shape, all_clash: false)
  untrashed = trial.places()
  if step is :empty_trash { trial.owed.retain(place => untrashed.has(place)) }
  if step is not :trash {
    trial.window.send(trial.trash_call_for(:trash))
    if read_report(edit trial.window).ending != "finished" { panic("the sources weren't trashed") }
  }

  before = trial.places()
  holder = trial.hold_source(is_trashed: step is not :trash)
  trial.window.send(trial.trash_call_for(step))
  trial.window.expect_line(`"waits_for":[` + "{holder}]")
  trial.fill(filling)

  trial.other.send(cancel(holder))
  trial.report.answer_to_end(edit trial.window, holder + 1, "skip")
  trial.expect_ending(
    if step is :purge | :empty_trash { ["finished"] } else { ["finished", "aborted"] }
  )
  trial.free_memory()
  after = trial.places()
  trial.report.expect_true(trial.owed, before, after)

  // Whatever wasn't discarded is in the tree or the trash. Only a partly moved folder is in both.
  discarded = trial.report.outcomes.get("discarded") else 0
  in_both = trial.report.outcomes.get("partly_moved") else 0
  if after.size + trash_size(edit trial.window) != untrashed.size - discarded + in_both {
    panic("the trash isn't as an account of {trial.report.outcomes} says")
  }
}

fn main() {
  volumes: List<Text> = ["home", "usb", "spare", "held"]
  tasks.each_index(Shape.all.size, lane => {
    shape = Shape.all[lane]
    for filling in Filling.all {
      for (stage, step) in plans {
        Log.line("{shape.name}, {stage.name}, {step.name}, full of {filling.name}")
        with_server(
          "32M",
          volumes,
          lane: lane,
          port => try_on_tree(port, shape, filling, stage, step),
        )
      }

      for step in TrashStep.all {
        Log.line("{shape.name}, {step.name}, full of {filling.name}")
        with_server("32M", volumes, lane: lane, port => try_on_trash(port, shape, filling, step))
      }
    }
  })
}
