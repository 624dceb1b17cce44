// Runs the built server over real sockets, at the largest sizes that it allows. Tests of behavior
// and races are in src/.
import net
import ./support/call_lines {
  answer, cancel, copy_files, discard, list_folder, make_file, make_folder, move_files,
}
import ./support/report { Report, read_report }
import ./support/server { with_server }
import ./support/window { Window }

const file_count = 99_999  // With their folder, these fill a volume.

fn file_name(number: Int) -> Text { "file {number.zero_pad(5)}.txt" }

fn fill_volume(edit window: Window) {
  window.expect_ok(make_folder("/a/big"))
  window.expect_all_ok(file_count, number => make_file("/a/big/{file_name(number)}", 10))
  window.send(make_folder("/a/one more"))
  window.expect_line("no_space")
}

fn list_pages(edit window: Window) {
  window.send(list_folder("/a/big"))
  window.expect_line(
    `"file 00999.txt","entry":{"kind":"file","size":10,"content":""}}],"has_more":true`
  )
  window.send(list_folder("/a/big", after: "file 98998.txt"))
  window.expect_line(
    `"file 99998.txt","entry":{"kind":"file","size":10,"content":""}}],"has_more":false`
  )
}

fn work_on_a_whole_volume(edit window: Window) {
  window.send(copy_files("/a", ["big"], "/b"))
  read_report(edit window).expect_all("finished", "copied", file_count + 1)

  // Every file clashes, and then the operation is canceled.
  window.send(copy_files("/a", ["big"], "/b"))
  var report = Report()
  for (question, call) in [(1, answer(2, 1, "merge")), (2, cancel(2))] {
    if report.read_to_question(edit window) != question { panic("question {question} didn't come") }
    window.send(call)
  }

  report.read_to_end(edit window)
  report.expect_canceled()
  if report.outcomes != Map<Text, Int>.of_pairs([("copied", 1), ("canceled", file_count)]) {
    panic("it had {report.outcomes}")
  }

  window.send(move_files("/b", ["big"], "/c"))
  read_report(edit window).expect_all("finished", "moved", file_count + 1)
  window.send(discard("/c", ["big"]))
  read_report(edit window).expect_all("finished", "discarded", file_count + 1)
}

fn replace_the_most_names(edit window: Window) {
  names = List.filled_by(10_000, file_name)
  window.send(copy_files("/a/big", names, "/b"))
  read_report(edit window).expect_all("finished", "copied", names.size)
  window.send(move_files("/a/big", names, "/b"))
  window.skip_to(`"question":1`)
  window.send(answer(6, 1, "replace", apply_to_all: true))
  read_report(edit window).expect_all("finished", "moved", names.size)
}

// They all have one destination, so each waits for all that came before it.
fn queue_the_most_operations(port: net.Port) {
  var windows = List<Window>()
  for _ in 0..10 { windows.push(Window(port)) }
  for index, edit window in windows {
    for i in 0..100 {
      window.send(move_files("/b", [file_name(100 * index + i)], "/c"))
    }
  }

  for edit window in windows {
    for _ in 0..100 { read_report(edit window).expect_all("finished", "moved", 1) }
  }
}

fn main() {
  with_server(volumes: ["a", "b", "c"], capacity: 1_000_000, port => {
    var window = Window(port)
    fill_volume(edit window)
    list_pages(edit window)
    work_on_a_whole_volume(edit window)
    replace_the_most_names(edit window)
    queue_the_most_operations(port)
  })
}
