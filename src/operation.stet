// One copy, move or discard, carried out a step at a time. While it runs, nothing else may change
// its sources or its destination.
import shared_state { Visitor }
import ./account { Account, Line, Outcome }
import ./clash { Choice, Clash, StandingAnswers, numbered_name }
import ./order { Order }
import ./path { TreePath }
import ./refusal { Refusal }
import ./sequence { Sequence }
import ./tree { Transfer, Tree, is_rename }
import ./volume { Tally }

// This keeps a step short when its files take no time, so that other work gets a turn.
const max_jobs_per_step = 2000

// A source, with everything below it, that's yet to be dealt with.
type Job = place(Placement) | discard(TreePath)

data Placement { source: TreePath, target: TreePath, choice: Choice? = none }

data Underway { transfer: Transfer, choice: Choice? }

// Each source is in exactly one place: the account, `opened`, or under a job, a clash or
// `underway`.
pub type Operation {
  order: Frozen<Order>,
  pub readonly total: Tally = Tally {},
  pub readonly account: Account = Account(),
  jobs: Sequence<Job> = Sequence(),
  underway: Underway? = none,
  // These wait for an answer while the jobs go on. The window is asked about one at a time.
  clashes: Sequence<Clash> = Sequence(),
  questions_answered: Int = 0,
  standing: StandingAnswers = StandingAnswers(),
  // The source folders to remove at the end if they're empty, each before the one that holds it.
  opened: Sequence<Job> = Sequence(),
}

pub fn Operation.visit_tables(edit self, edit visitor: Visitor) {
  @account.visit_tables(edit visitor)
  @jobs.visit(edit visitor)
  @clashes.visit(edit visitor)
  @opened.visit(edit visitor)
}

// Counts the work, and changes nothing yet.
pub fn Operation.new(order: Frozen<Order>, tree: Tree) -> Operation {
  // It inherits nobody's "apply to all".
  claim result.standing.is_empty()

  var operation = Operation { order }
  for name in order.names {
    source = order.from.join(name)
    if not tree.has(source) {
      operation.account.add_missing(source)
      continue
    }

    operation.total = operation.total.plus(tree.measure(tree.walk(source)))
    match order.action.destination() {
      none => operation.jobs.push_back(:discard(source))
      some(into) if tree.get(into) is some(:folder) => {
        operation.jobs.push_back(:place(Placement { source, target: into.join(name) }))
      }
      some(_) => operation.record_failure(tree, source, :no_destination)
    }
  }

  operation
}

pub fn Operation.is_finished(self) -> Bool {
  @jobs.is_empty() and @underway is none and @clashes.is_empty()
}

// The part of the total that's been dealt with, whatever the outcome.
pub fn Operation.handled(self) -> Tally {
  @account.covered.plus(Tally { bytes: @underway?.transfer.bytes_copied else 0 })
}

// Does the next part of the work, copying at most `byte_limit` bytes.
pub fn Operation.step(edit self, edit tree: Tree, byte_limit: Size) {
  var bytes_left = byte_limit
  for _ in 0..max_jobs_per_step {
    if @underway is none {
      match @jobs.pop_front() else break {
        :place(placement) => @place(edit tree, placement) catch reason {
          @record_failure(tree, placement.source, reason)
        }
        :discard(source) => @discard(edit tree, source)
      }
    }

    edit underway = @underway else continue
    bytes_left -= underway.transfer.advance(bytes_left)
    if not underway.transfer.is_complete() { break }
    @finish_transfer(edit tree)
  }

  if @is_finished() { @remove_emptied_folders(edit tree) }
}

// Stops for good. What's done stays done, and the rest stays as it was.
pub fn Operation.cancel(edit self, edit tree: Tree) {
  // **Canceling** adds, changes and removes no file.
  claim has_same_files(tree, old tree)

  if @underway.take() is some(underway) {
    tree.abandon(underway.transfer)
    @record_canceled(tree, underway.transfer.source)
  }

  while @jobs.pop_front() is some(job) { @record_canceled(tree, job.source()) }
  while @clashes.pop_front() is some(clash) { @record_canceled(tree, clash.source) }
  @remove_emptied_folders(edit tree)
}

spec fn has_same_files(now: Tree, before: Tree) -> Bool {
  every place: TreePath { now.file_at(place) == before.file_at(place) }
}

// ## Questions

// Questions are numbered from 1, so that a repeated answer can't be taken for the next one's.
pub data Question { number: Int, clash: Clash, choices: List<Choice> }

pub fn Operation.question(self) -> Question? {
  clash = try @clashes.first()
  choices = Choice.all.filter(choice => clash.offers(@order, choice))
  Question { number: @questions_answered + 1, clash, choices }
}

pub fn Operation.answer(edit self, number: Int, choice: Choice, apply_to_all: Bool = false)
    fails Refusal {
  question = @question() else fail Refusal.no_such_question
  if number != question.number { fail Refusal.no_such_question }
  if not question.choices.has(choice) { fail Refusal.not_offered }

  @questions_answered += 1
  @clashes.pop_front()
  if apply_to_all {
    @standing.add(question.clash, choice)
    var waiting = replace(edit @clashes, Sequence())
    while waiting.pop_front() is some(clash) { @settle_or_ask(clash) }
  }

  @jobs.push_front(settled(question.clash, choice))
}

fn Operation.settle_or_ask(edit self, take clash: Clash) {
  match @standing.choice_for(@order, clash) {
    some(choice) => @jobs.push_front(settled(clash, choice))
    none => @clashes.push_back(clash)
  }
}

fn settled(clash: Clash, choice: Choice) -> Job {
  :place(Placement { source: clash.source, target: clash.target, choice })
}

// ## Jobs

fn Operation.discard(edit self, edit tree: Tree, source: TreePath) {
  if tree.at(source) is :folder {
    @opened.push_front(:discard(source))
    for name in reverse tree.names_in(source) { @jobs.push_front(:discard(source.join(name))) }
  } else {
    @account.add_all(tree, Line { path: source, outcome: :discarded })
    tree.remove(source)
  }
}

fn Operation.place(edit self, edit tree: Tree, placement: Placement) fails Refusal {
  Placement { source, target, choice } = placement
  match choice {
    none => match tree.get(target) {
      none => @place_at_free_name(edit tree, placement)
      some(existing) =>
        @settle_or_ask(Clash { source, target, incoming: tree.at(source), existing })
    }
    some(:skip) => @account.add_all(tree, Line { path: source, outcome: :skipped, choice })
    // A folder goes as a whole here, so that the old one stays until all of the new one has
    // arrived.
    some(:replace) => @begin_transfer(edit tree, placement)
    some(:merge) => @open_folder(tree, placement)
    some(:keep_both) => {
      @place_at_free_name(edit tree, Placement { ..placement, target: @free_name(tree, placement) })
    }
  }
}

fn Operation.place_at_free_name(edit self, edit tree: Tree, placement: Placement) fails Refusal {
  Placement { source, target, .. } = placement
  if tree.at(source) is :folder and not is_rename(source, target, @order.is_move()) {
    tree.create(target, :folder)
    @open_folder(tree, placement)
  } else {
    @begin_transfer(edit tree, placement)
  }
}

// Finds the first numbered name that isn't taken, and that another source won't need.
fn Operation.free_name(self, tree: Tree, placement: Placement) -> TreePath fails Refusal {
  Placement { source, target, .. } = placement
  var number = 2
  loop {
    name = numbered_name(source.name(), tree.at(source).kind(), number) else fail Refusal.too_long
    candidate = target.parent().join(name)
    rival = source.parent().join(name)
    if not tree.has(candidate) and not (tree.has(rival) and @order.selects(rival)) {
      return candidate
    }

    number += 1
  }
}

// Turns a folder's contents into jobs, now that there's a folder at its target.
fn Operation.open_folder(edit self, tree: Tree, folder: Placement) {
  Placement { source, target, choice } = folder
  if @order.is_move() {
    @opened.push_front(:place(folder))
  } else {
    @account.add(:folder, Line { path: source, outcome: :copied, target, choice })
  }

  for name in reverse tree.names_in(source) {
    @jobs.push_front(:place(Placement { source: source.join(name), target: target.join(name) }))
  }
}

fn Operation.begin_transfer(edit self, edit tree: Tree, placement: Placement) fails Refusal {
  transfer = tree.begin(
    placement.source,
    placement.target,
    @order.is_move(),
    may_replace: placement.choice is some(:replace),
  )
  @underway = Underway { transfer, choice: placement.choice }
}

fn Operation.finish_transfer(edit self, edit tree: Tree) {
  proved require @underway is some(underway) and underway.transfer.is_complete()

  Underway { transfer, choice } = @underway.take() else panic("there's no transfer")
  outcome: Outcome = if transfer.is_move { :moved } else { :copied }
  @account.add_all(tree, Line { path: transfer.source, outcome, target: transfer.target, choice })
  tree.finish(transfer)
}

fn Operation.remove_emptied_folders(edit self, edit tree: Tree) {
  claim has_same_files(tree, old tree)

  while @opened.pop_front() is some(job) {
    is_empty = tree.remove_if_empty(job.source())
    @account.add(:folder, match job {
      :place(folder) => Line {
        path: folder.source,
        outcome: if is_empty { :moved } else { :partly_moved },
        target: folder.target,
        choice: folder.choice,
      }
      :discard(source) => Line {
        path: source,
        outcome: if is_empty { :discarded } else { :canceled },
      }
    })
  }
}

fn Job.source(self) -> TreePath {
  match self {
    :place(placement) => placement.source
    :discard(source) => source
  }
}

// ## The account

fn Operation.record_failure(edit self, tree: Tree, source: TreePath, reason: Refusal) {
  @account.add_all(tree, Line { path: source, outcome: :failed, reason })
}

// An operation is also canceled after a step has panicked, perhaps because a bug took its source.
fn Operation.record_canceled(edit self, tree: Tree, source: TreePath) {
  if tree.has(source) {
    @account.add_all(tree, Line { path: source, outcome: :canceled })
  } else {
    @account.add_missing(source)
  }
}
