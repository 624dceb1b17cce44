// One copy, move or discard, carried out a step at a time. While it runs, nothing else may change
// its sources or its destination.
import shared_state { Queue, Visitor }
import ./account { Account, Line, Outcome }
import ./order { Order }
import ./path { TreePath }
import ./refusal { Refusal }
import ./tree { Transfer, Tree, is_rename }
import ./volume { Tally }

// This keeps a step short when its files take no time, so that other work gets a turn.
const max_jobs_per_step = 2000

// A source, with everything below it, that's yet to be dealt with.
type Job = place(Placement) | discard(TreePath)

data Placement { source: TreePath, target: TreePath }

// Each source is in the account, in `opened`, or under one job or the transfer, and only there.
pub type Operation {
  order: Frozen<Order>,
  pub readonly total: Tally = Tally {},
  pub readonly account: Account = Account(),
  jobs: Queue<Job> = Queue(),
  transfer: Transfer? = none,
  // The source folders to remove at the end if they're empty, each before the one that holds it.
  opened: Queue<Job> = Queue(),
}

pub fn Operation.visit_tables(edit self, edit visitor: Visitor) {
  @account.visit_tables(edit visitor)
  @jobs.visit(edit visitor)
  @opened.visit(edit visitor)
}

// Counts the work, and changes nothing yet.
pub fn Operation.new(order: Frozen<Order>, tree: Tree) -> Operation {
  var operation = Operation { order }
  for name in order.names {
    source = order.from.join(name)
    if not tree.has(source) {
      operation.account.add_missing(source)
      continue
    }

    operation.total = operation.total.plus(tree.measure(tree.walk(source)))
    match order.action.destination() {
      none => operation.jobs.push_back(:discard(source))
      some(into) if tree.get(into) is some(:folder) => {
        operation.jobs.push_back(:place(Placement { source, target: into.join(name) }))
      }
      some(_) => operation.record_failure(tree, source, :no_destination)
    }
  }

  operation
}

pub fn Operation.is_finished(self) -> Bool { @jobs.is_empty() and @transfer is none }

// The part of the total that's been dealt with, whatever the outcome.
pub fn Operation.handled(self) -> Tally {
  @account.covered.plus(Tally { bytes: @transfer?.bytes_copied else 0 })
}

// Does the next part of the work, copying at most `byte_limit` bytes.
pub fn Operation.step(edit self, edit tree: Tree, byte_limit: Size) {
  var bytes_left = byte_limit
  for _ in 0..max_jobs_per_step {
    if @transfer is none {
      match @jobs.pop_front() else break {
        :place(placement) => @place(edit tree, placement) catch reason {
          @record_failure(tree, placement.source, reason)
        }
        :discard(source) => @discard(edit tree, source)
      }
    }

    edit transfer = @transfer else continue
    bytes_left -= transfer.advance(bytes_left)
    if not transfer.is_complete() { break }
    @finish_transfer(edit tree)
  }

  if @is_finished() { @remove_emptied_folders(edit tree) }
}

// Stops for good. What's done stays done, and the rest stays as it was.
pub fn Operation.cancel(edit self, edit tree: Tree) {
  if @transfer.take() is some(transfer) {
    tree.abandon(transfer)
    @record_all(tree, Line { path: transfer.source, outcome: :canceled })
  }

  while @jobs.pop_front() is some(job) {
    @record_all(tree, Line { path: job.source(), outcome: :canceled })
  }

  @remove_emptied_folders(edit tree)
}

// ## Jobs

fn Operation.discard(edit self, edit tree: Tree, source: TreePath) {
  if tree.at(source) is :folder {
    @opened.push_front(:discard(source))
    for name in reverse tree.names_in(source) { @jobs.push_front(:discard(source.join(name))) }
  } else {
    @record_all(tree, Line { path: source, outcome: :discarded })
    tree.remove(source)
  }
}

fn Operation.place(edit self, edit tree: Tree, placement: Placement) fails Refusal {
  Placement { source, target } = placement
  if tree.has(target) { fail Refusal.name_taken }
  if tree.at(source) is :folder and not is_rename(source, target, @order.is_move()) {
    tree.create(target, :folder)
    @open_folder(tree, placement)
  } else {
    @transfer = tree.begin(source, target, @order.is_move())
  }
}

// Turns a folder's contents into jobs, now that there's a folder at its target.
fn Operation.open_folder(edit self, tree: Tree, folder: Placement) {
  Placement { source, target } = folder
  if @order.is_move() {
    @opened.push_front(:place(folder))
  } else {
    @account.add(:folder, Line { path: source, outcome: :copied, target })
  }

  for name in reverse tree.names_in(source) {
    @jobs.push_front(:place(Placement { source: source.join(name), target: target.join(name) }))
  }
}

fn Operation.finish_transfer(edit self, edit tree: Tree) {
  proved require @transfer is some(transfer) and transfer.is_complete()

  transfer = @transfer.take() else panic("there's no transfer")
  outcome: Outcome = if transfer.is_move { :moved } else { :copied }
  @record_all(tree, Line { path: transfer.source, outcome, target: transfer.target })
  tree.finish(transfer)
}

fn Operation.remove_emptied_folders(edit self, edit tree: Tree) {
  while @opened.pop_front() is some(job) {
    is_empty = tree.is_empty_folder(job.source())
    @account.add(:folder, match job {
      :place(folder) => Line {
        path: folder.source,
        outcome: if is_empty { :moved } else { :partly_moved },
        target: folder.target,
      }
      :discard(source) => Line {
        path: source,
        outcome: if is_empty { :discarded } else { :canceled },
      }
    })

    if is_empty { tree.remove(job.source()) }
  }
}

fn Job.source(self) -> TreePath {
  match self {
    :place(placement) => placement.source
    :discard(source) => source
  }
}

// ## The account

// Adds a line, and one like it for everything below its path.
fn Operation.record_all(edit self, tree: Tree, top: Line) {
  for place in tree.walk(top.path) {
    target = top.target.map(target => place.rebase(top.path, target))
    @account.add(tree.at(place), Line { ..top, path: place, target })
  }
}

fn Operation.record_failure(edit self, tree: Tree, source: TreePath, reason: Refusal) {
  @record_all(tree, Line { path: source, outcome: :failed, reason })
}
