// However little memory is left, an operation ends with a whole, true account, and gives up its
// turn. This tries each kind of operation and each way to end it, on each shape of tree.
import net
import tasks
import ./support/call_lines {
  answer, cancel, copy_files, discard, empty_trash, make_file, make_folder, move_files, purge,
  restore, trash,
}
import ./support/filling { fill_memory, long_name, make_long_files, make_long_path }
import ./support/listing { places_below, trash_size }
import ./support/report { Report, read_report }
import ./support/server { with_server }
import ./support/window { Window }

type Shape = many_files | many_folders | deep | many_names

// Files fill memory until the tree stops growing, and waiting discards until nothing can be added.
type Filling = files | discards

// How far an operation has got when the memory fills up. The last three are moves.
type Stage =
  | waiting   // for its turn
  | asking    // about its top folder
  | clashing  // on every file
  | midway    // with only one file left

type Step =
  | discard
  | copy_files
  | move_files
  | rename
  | lose_the_way
  | skip
  | replace
  | cancel
  | leave

const plans: List<(Stage, Step)> = [
  (:waiting, :discard),
  (:waiting, :copy_files),
  (:waiting, :move_files),
  (:waiting, :rename),
  (:waiting, :lose_the_way),
  (:waiting, :cancel),
  (:asking, :skip),
  (:asking, :replace),
  (:asking, :cancel),
  (:clashing, :skip),
  (:clashing, :cancel),
  (:midway, :skip),
  (:midway, :cancel),
  (:midway, :leave),
]

data Sources { from: Text, names: List<Text> }

// The sources always begin with a folder, `big`, and a file, `x`. Some of the others are missing.
fn make_sources(edit window: Window, volume: Str, shape: Shape, is_empty: Bool = false) -> Sources {
  from = if shape is :many_names { make_long_path(edit window, "{volume}/in") } else { copy volume }

  var names: List<Text> = ["big", "x"]
  window.expect_ok(make_file("{from}/x", 1))
  if is_empty { return Sources { from, names } }

  match shape {
    :many_files => make_long_files(edit window, "{from}/big", 1500)
    :many_folders => {
      folder = make_long_path(edit window, "{from}/big")
      window.expect_all_ok(1200, number => make_folder("{folder}/{long_name(number)}"))
    }
    :deep => {
      window.expect_all_ok(500, depth => make_folder("{from}/big{"/d".repeat(depth)}"))
      window.expect_all_ok(500, depth => make_file("{from}/big{"/d".repeat(depth)}/f", 1))
    }
    :many_names => {
      window.expect_ok(make_folder("{from}/big"))
      window.expect_all_ok(1000, number => make_file("{from}/{long_name(number)}", 1))
      names.append(List.filled_by(1500, long_name))
    }
  }

  Sources { from, names }
}

// Begins an operation that holds a volume until it's canceled.
fn hold(edit window: Window, volume: Str) {
  window.expect_ok(make_file("{volume}/gate", 1))
  window.send(copy_files(volume, ["gate"], volume))
  window.skip_to(`"question":1`)
}

// Queues ever smaller discards behind a held volume, until not even the smallest is taken.
fn fill_with_discards(edit window: Window) {
  var count = 1024
  while count > 0 {
    window.send(discard("/held", List.filled_by(count, long_name)))
    reply = window.receive()
    if reply.contains("server_full") {
      count /= 2
    } else if not reply.contains("accepted") {
      panic("the memory never filled")
    }
  }
}

// It's refused until the server has seen the filler leave, and has dropped its waiting discards.
fn discard_filler(edit window: Window) {
  for _ in 0..500 {
    window.send(discard("/spare", ["filler"]))
    var reply = window.receive()
    while reply.contains("no_such_") { reply = window.receive() }  // to a late answer
    if reply.contains("accepted") { return }
    _ = tasks.sleep(20ms)
  }

  panic("the server takes no more discards")
}

fn run(port: net.Port, shape: Shape, filling: Filling, stage: Stage, step: Step) {
  var window = Window(port), other = Window(port), filler = Window(port)
  Sources { from, names } = make_sources(edit window, "/home", shape)
  into = make_sources(edit window, "/usb", shape, is_empty: stage is :waiting | :midway).from
  window.expect_ok(make_folder("/home/to"))
  if stage is :waiting { hold(edit other, "/home") }
  before = places_below(edit window, ["/home", "/usb"])
  var sources = places_below(edit window, ["{from}/big"])
  sources.extend(names.map(name => "{from}/{name}"))

  id = if stage is :waiting { 2 } else { 1 }
  window.send(match step {
    :discard => discard(from, names)
    :copy_files => copy_files(from, names, into)
    :rename => move_files(from, names, "/home/to")
    :lose_the_way => move_files(from, names, "/usb/nowhere")
    else => move_files(from, names, into)
  })

  window.expect_line(`"accepted"`)
  var report = Report(), question: Int? = none
  if stage is not :waiting { question = report.read_to_question(edit window) }
  if stage is :clashing {
    window.send(answer(id, 1, "merge", apply_to_all: true))
    question = report.read_to_question(edit window)
  }

  if stage is :clashing | :midway { report.read_until_idle(edit window) }
  other.send(discard(from, ["nothing", "x"]))
  other.expect_line(`"accepted"`)
  hold(edit filler, "/held")
  filled = fill_memory(edit filler, "/spare/filler")
  if filling is :discards { fill_with_discards(edit filler) }

  if step is :leave {
    _ = take window
    _ = read_report(edit other)
    return
  }

  is_withdrawn = stage is :waiting and step is :cancel
  if step is :cancel { window.send(cancel(id)) }
  if is_withdrawn { window.expect_line(`"ok"`) }
  if stage is :waiting { other.send(cancel(1)) }
  loop {
    if step is not :cancel and question is some(number) {
      window.send(
        answer(id, number, if step is :replace { "replace" } else { "skip" }, apply_to_all: true)
      )
    }

    question = report.read_to_question(edit window) else break
  }

  endings: List<Text> = match step {
    :discard | :lose_the_way => ["finished"]
    :cancel => ["canceled"]
    else => ["finished", "aborted"]
  }

  // An abort withdraws its question, perhaps as that's being answered.
  refusals =
    report.refusals.filter(each => each != "no_such_question" or report.ending != "aborted")
  if not endings.has(report.ending)
      or not (report.has_started or is_withdrawn)
      or not refusals.is_empty() {
    panic("it was {report.ending} with {report.outcomes}, after the refusals {refusals}")
  }

  // The next in line gets its turn, and one discard makes room to list the tree.
  if stage is :waiting { _ = read_report(edit other) }
  last = read_report(edit other)
  _ = take filler
  discard_filler(edit window)
  read_report(edit window).expect_all("finished", "discarded", filled.size)
  var after = places_below(edit window, ["/home", "/usb"])
  if last.outcomes.has("discarded") { after.add("{from}/x") }
  report.expect_true(sources, before, after)
}

type TrashStep = trash | restore | restore_elsewhere | purge | empty_trash

// The operation waits for its turn while the memory fills up.
fn run_on_trash(port: net.Port, shape: Shape, filling: Filling, step: TrashStep) {
  var window = Window(port), other = Window(port), filler = Window(port)
  Sources { from, names } = make_sources(edit window, "/home", shape)
  into = make_sources(edit window, "/usb", shape, is_empty: true).from
  untrashed = places_below(edit window, ["/home", "/usb"])
  var sources = places_below(edit window, ["{from}/big"])
  sources.extend(names.map(name => "{from}/{name}"))
  if step is :empty_trash { sources.retain(place => untrashed.has(place)) }
  if step is not :trash {
    window.send(trash(from, names))
    if read_report(edit window).ending != "finished" { panic("the sources weren't trashed") }
  }

  before = places_below(edit window, ["/home", "/usb"])
  other.send(if step is :trash { move_files(from, ["x"], into) } else { restore(1, ["x"], into) })
  other.skip_to(`"question":1`)
  holder = if step is :trash { 1 } else { 2 }
  window.send(match step {
    :trash => trash(from, names)
    :restore => restore(1, names)
    :restore_elsewhere => restore(1, names, into)
    :purge => purge(1, names)
    :empty_trash => empty_trash("home")
  })

  window.expect_line(`"waits_for":[` + "{holder}]")
  hold(edit filler, "/held")
  filled = fill_memory(edit filler, "/spare/filler")
  if filling is :discards { fill_with_discards(edit filler) }

  other.send(cancel(holder))
  var report = Report()
  report.answer_to_end(edit window, holder + 1, "skip")

  endings: List<Text> = if step is :purge | :empty_trash {
    ["finished"]
  } else {
    ["finished", "aborted"]
  }

  if not endings.has(report.ending) { panic("it was {report.ending} with {report.outcomes}") }

  _ = take filler
  discard_filler(edit window)
  read_report(edit window).expect_all("finished", "discarded", filled.size)
  after = places_below(edit window, ["/home", "/usb"])
  report.expect_true(sources, before, after)

  // Whatever wasn't discarded is in the tree or the trash. Only a partly moved folder is in both.
  discarded = report.outcomes.get("discarded") else 0
  in_both = report.outcomes.get("partly_moved") else 0
  if after.size + trash_size(edit window) != untrashed.size - discarded + in_both {
    panic("the trash isn't as an account of {report.outcomes} says")
  }
}

fn main() {
  _ = tasks.map_index(Shape.all.size, lane => {
    shape = Shape.all[lane]
    for (stage, step) in plans {
      for filling in Filling.all {
        Log.line("{shape.name}, {stage.name}, {step.name}, full of {filling.name}")
        with_server("32M", ["home", "usb", "spare", "held"], lane: lane, port => {
          run(port, shape, filling, stage, step)
        })
      }
    }

    for step in TrashStep.all {
      for filling in Filling.all {
        Log.line("{shape.name}, {step.name}, full of {filling.name}")
        with_server("32M", ["home", "usb", "spare", "held"], lane: lane, port => {
          run_on_trash(port, shape, filling, step)
        })
      }
    }
  })
}
