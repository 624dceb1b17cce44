// All the reckoning of memory: how the process's limit is shared out, and what things take.
//
// As long-lived memory fills, it passes four marks, in percent of the limit:
// - At 70 the tree stops growing. That's the mark of `config.has_memory_for_growth`.
// - One change can add a lot, so a growth that begins below 70 also has to end below 74.
// - At 75 the shared state refuses any change that adds a row. The tree never gets it there, so a
//   server that the tree has filled still takes a new window or a discard, which each add one.
// - At 80 the shared state refuses most other changes. An operation keeps whatever can grow in
//   tables, and needs no new row to end, so it always has the memory from 75 to 80 to end in.
//
// Only 74 is ours to choose. The others are set by the libraries.
import runtime
import serving
import tasks
import server/config
import ./account { Line }
import ./path { TreePath }
import ./tree { Entry, Tree }
import ./volume

// ## Budgets
// A *budget* is how many more bytes some work may take.

const tree_mark = 74
const new_rows_mark = 75

// A task may always take this much, however full the memory is.
const min_task_budget = 64 << 10

// A step takes several times the size of its lines while it runs, and other windows need their
// share. So a window's accounts get one of this many parts of a task's budget.
const account_shares = 16

fn task_budget() -> Int {
  limit = runtime.read(:memory_limit) else return Int.max_value()
  in_use = runtime.read(:memory) else return Int.max_value()
  max(serving.may_hold(in_use, limit), min_task_budget)
}

// This is for the accounts that one window has waiting to be sent.
pub fn account_budget() -> Int { task_budget() / account_shares }

// Like `account_budget`, for an account that's written all at once. It's held twice meanwhile.
pub fn withdrawal_budget() -> Int { max(bytes_below(new_rows_mark) / 2, account_budget()) }

pub fn tree_budget() -> Int {
  if config.has_memory_for_growth() { bytes_below(tree_mark) } else { 0 }
}

// Returns how far long-lived memory is below one of the marks.
fn bytes_below(mark: Int) -> Int {
  limit = runtime.read(:memory_limit) else return Int.max_value()
  in_use = runtime.read(:memory_long_lived) else return Int.max_value()
  limit / 100 * mark - in_use
}

// Returns true if work was stopped for want of memory. The shared state panics, if it can't grow.
pub fn caused(stop: tasks.StopReport) -> Bool {
  stop.reason is :memory or not config.has_memory_for_growth()
}

// ## What things take
// These are rough. The tree's were measured, and test/lockout.stet checks that they're enough.

// Each takes this many bytes besides its texts.
const line_overhead = 128
const file_overhead = 256
const folder_overhead = 512

// No one file or folder takes more than this.
pub const max_entry_bytes = 4096

// A table that's full grows by many rows at once. That takes this many bytes for each row that the
// tree's tables have, and for each name in the folder that's added to.
const growth_per_row = 28
const growth_per_name = 12

pub fn line_bytes(line: Line) -> Int {
  line_overhead + line.path.size() + (line.target?.size() else 0) + (line.batch?.from.size() else 0)
}

pub fn entry_bytes(place: TreePath, entry: Entry) -> Int {
  text_size = place.size() + place.name().size
  match entry {
    :file(_, content) => file_overhead + text_size + content.size
    :folder => folder_overhead + 2 * text_size
  }
}

// Returns the most that it can take to add entries of this many bytes.
pub fn bytes_to_add(tree: Tree, bytes: Int) -> Int {
  most_names_in_a_folder = min(tree.entry_count(), volume.max_entries)
  bytes + growth_per_row * tree.row_count() + growth_per_name * most_names_in_a_folder
}

// ## What a walk holds
// A walk lists a folder a part at a time, and has to read the whole folder for each part. So the
// fewer names that it holds, the slower it is.

// It reads a folder this many times if its budget allows, and never more than the second.
const usual_readings = 64
const max_readings = 256

// To keep to the usual number, it reckons this many bytes for each name.
const budget_per_name = 64

// It takes one more name for each this many bytes of budget. That's far more than a name needs,
// since the memory may fill up while it's held.
const budget_per_extra_name = 8192

// Every step copies the names that a walk is holding, so more would be no faster.
const max_extra_names = 8192

// Returns how many of a folder's names a walk should list at once, if it already holds some.
pub fn names_to_list(folder_size: Size, budget: Int, held: Int) -> Size {
  share = (budget / budget_per_name - held).clamp(
    folder_size / max_readings,
    folder_size / usual_readings,
  )
  extra = (budget / budget_per_extra_name - held).clamp(0, max_extra_names)
  1 + share + extra
}
