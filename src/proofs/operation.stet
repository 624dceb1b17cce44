// How an operation's queues are tied to its ledger.
part of operation

spec fn times_queued(jobs: [Placement], clashes: [Clash], source: TreePath) -> Int {
  jobs.count(job => job.source == source) + clashes.count(clash => clash.source == source)
}

// A job's target has its source's name, until the job is taken up.
spec fn Placement.is_queued_in(self, books: Ledger) -> Bool {
  @is_in(books) and @target.has_name_of(@source)
}

// True if the job is on the ledger, and its choice is one that could have been offered.
spec fn Placement.is_in(self, books: Ledger) -> Bool {
  books.pending.get(@source) == @target
    and books.order.action is not :discard
    and (if books.order.is_trash() { @choice is none })
    and (if @choice is some(:replace) { books.may_clear(@target) })
    and if @choice is some(:merge) { not books.order.has_in_sources(@target) }
}

spec fn clash_is_in(books: Ledger, clash: Clash) -> Bool {
  books.pending.get(clash.source) == clash.target
    and books.order.action is :copy_into(_) | :move_into(_)
    and clash.target.has_name_of(clash.source)
    and describes(books.found, clash)
}

spec fn describes(tree: Tree, clash: Clash) -> Bool {
  tree.get(clash.source) == clash.incoming and tree.get(clash.target) == clash.existing
}

spec fn Operation.may_do(self, job: Placement) -> Bool {
  is_allowed(@consent, @ledger, job.source, job.target, job.choice)
}

spec fn Underway.is_in(self, books: Ledger) -> Bool {
  Placement { source: @transfer.source, target: @transfer.target, choice: @choice }.is_in(books)
    and @transfer.is_move == books.order.is_move()
    and @transfer.may_replace == (@choice is some(:replace))
}

// True if the job suits the order, and has had no clash yet.
spec fn Placement.is_fresh(self, order: Order) -> Bool {
  @target.has_name_of(@source) and @choice is none and order.action is not :discard
}

spec fn Placement.settles_one_of(
  self,
  clashes: [Clash],
  standing: StandingAnswers,
  order: Order,
) -> Bool {
  @choice is some(choice) and any clash in clashes {
    @source == clash.source
      and @target == clash.target
      and standing.covers(clash, choice)
      and clash.allows(order, choice)
  }
}

// True if it has taken up this source, and has done nothing about it yet.
spec fn Operation.is_at(self, source: TreePath, tree: Tree) -> Bool {
  @ledger.balances(@account.by_path, tree)
    and @in_hand == source
    and @underway is none
    and @stage is :doing_jobs
}

spec fn Operation.has_only_queued(self, earlier: Operation) -> Bool {
  identical(self, Operation { ..earlier, jobs: @jobs, ledger: @ledger })
    and identical(@ledger, Ledger { ..earlier.ledger, pending: @ledger.pending })
}

spec fn Operation.has_queued(self, earlier: Operation, job: Placement) -> Bool {
  @has_only_queued(earlier) and identical(@ledger, earlier.ledger.with_job(job.source, job.target))
}

spec fn Operation.as_sweep(self) -> Sweep {
  Sweep { ledger: @ledger, walk: @walk, names_reached: @names_reached }
}

proof fn account_is_true(operation: Operation, tree: Tree) {
  require operation.fits(tree)
  claim operation.ledger.has_only_true_lines(operation.account.by_path, tree)
  claim if operation.is_finished() { operation.has_full_account(tree) }

  if operation.stage is :sweeping {
    ledger.swept_lines_are_true(operation.as_sweep(), operation.account.by_path, tree)
  } else if operation.stage is :doing_jobs {
    ledger.lines_are_true(operation.ledger, operation.account.by_path, tree)
  }
}

// **A file that's trashed or restored** is whole at its target, and isn't also where it was.
pub proof fn crossing_leaves_nothing(operation: Operation, tree: Tree, line: Line) {
  require operation.fits(tree), operation.account.lines().has(line)
  require line.kind is some(:file), line.outcome is :trashed | :restored
  claim line.target is some(target) and tree.get(target) == operation.ledger.found.get(line.path)
  claim not tree.has(line.path)

  account_is_true(operation, tree)
  prove operation.ledger.is_owed(line.path) and operation.ledger.is_true(line, tree)
  prove not operation.ledger.order.has_in_destination(line.path)
}

// Others may change whatever its order doesn't hold.
pub proof fn still_fits(operation: Operation, before: Tree, tree: Tree) {
  require operation.fits(before)
  require every place: TreePath {
    if operation.ledger.order.has_hold_on(place.names()) { tree.get(place) == before.get(place) }
  }

  claim operation.fits(tree)

  if operation.stage is :sweeping {
    ledger.changing_beside_sweep(operation.as_sweep(), operation.account.by_path, before, tree)
  } else if operation.stage is :doing_jobs {
    ledger.changing_elsewhere(operation.ledger, operation.account.by_path, before, tree)
  }
}

proof fn losses_are_explained(operation: Operation, earlier: Operation, before: Tree, tree: Tree) {
  require operation.fits(tree), operation.follows(earlier, before, tree)
  claim every place: TreePath {
    if before.file_at(place) is some(file) and tree.get(place) != file {
      operation.has_taken(place, file, tree)
        or (operation.has_overwritten(place) and earlier.may_overwrite(place))
    }
  } by {
    account_is_true(operation, tree)
    prove every source: TreePath {
      if ledger.has_replaced(operation.account.by_path, source, place) {
        operation.has_overwritten(place) and earlier.may_overwrite(place)
      }
    }
  }
}
