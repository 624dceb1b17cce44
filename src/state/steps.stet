// Takes each operation from its turn to its end, and tells its window how it's going.
part of state

pub fn State.has_operations(self) -> Bool { not @submissions.is_empty() }

// Returns the operations that haven't ended, oldest first.
pub fn State.operations(self) -> List<OperationId> {
  claim every id: OperationId {
    if @submissions.has(id) { result.has(id) }
  }

  ids = @submissions.keys()

  // The prover needs a long search without this.
  prove every id: OperationId {
    if @submissions.has(id) { ids.has(id) }
  }

  ids.sorted()
}

// Returns the oldest of a window's operations that can sweep without waiting for a tick.
pub fn State.next_to_sweep(self, window: WindowId) -> OperationId? {
  @submissions.keys_where((_, each) => each.window == window and each.operation.can_sweep()).min()
}

pub fn State.only_sweeps(self, id: OperationId) -> Bool {
  @submissions.get(id) is some(submission) and submission.operation.only_sweeps()
}

// Takes an operation's next step, if it's still there and its turn has come. It waits for its
// window to read, if that has `budget` bytes of accounts queued.
pub fn State.advance(
  edit self,
  edit tx: Tx,
  id: OperationId,
  byte_limit: Size,
  budget: Int,
  is_new_tick: Bool = true,
) {
  // An operation does nothing before its turn.
  claim if (old @submissions).get(id) is some(submission)
      and not submission.operation.has_started()
      and not (old @turns).has_turn(id) {
    identical(self, old self)
  }

  // One whose turn has come takes a step, unless its window is behind or paused.
  claim if (old @submissions).get(id) is some(submission)
      and (old @turns).has_turn(id)
      and (old @outboxes).get(submission.window) is some(outbox)
      and outbox.notices.size + outbox.notices_taken < max_unsent_notices
      and not outbox.is_paused {
    Operation.step called
  }

  // A window that's behind starts nothing, and one that's paused takes no step.
  claim if (old @submissions).get(id) is some(submission)
      and (old @outboxes).get(submission.window) is some(outbox)
      and (outbox.is_paused
        or (not submission.operation.has_started()
          and outbox.notices.size + outbox.notices_taken >= 500)) {
    identical(self, old self)
  }

  // **A file goes missing** only if it's a source of a discard, or of a move that has put it in the
  // destination, or if it's in something that the window has said to replace.
  claim every place: TreePath {
    if (old @tree).file_at(place) is some(file) and @tree.get(place) != file {
      (old @submissions).get(id) is some(submission) and submission.may_take(place, file, @tree)
    }
  }

  // **What's in the trash stays exactly as it is,** unless this restores, purges or empties it.
  claim if (old @submissions).get(id) is some(submission) {
    keeps_trash(submission.order, old @tree, @tree)
  }

  // **A copy leaves its sources alone,** folders too.
  claim every place: TreePath {
    if (old @submissions).get(id) is some(submission)
        and submission.order.copies(place)
        and (old @tree).has(place) {
      @tree.get(place) == (old @tree).get(place)
    }
  }

  // It changes only what it holds, and no other operation.
  claim every place: TreePath {
    @tree.get(place) == (old @tree).get(place)
      or ((old @submissions).get(id) is some(submission)
        and submission.order.has_hold_on(place.names()))
  }

  claim @has_same_others(old self, id)

  // **After a cancel or an abort,** it adds, changes and removes no file.
  claim if (old self).is_stopped(id) { has_same_files(@tree, old @tree) }

  // It takes lines from the account only to queue them.
  claim never uses Account.take_unsent except [State.send_new_lines]

  window = @submissions.get(id)?.window else return
  if @outboxes.at(window).is_paused { return }
  if not @submissions.at(id).operation.has_started() {
    if not @turns.is_due(id) or @is_behind(window) { return }
    @start(edit tx, id, budget)
  }

  // The prover needs a long search without this.
  prove every place: TreePath {
    if @submissions.get(id)?.operation is some(operation) and operation.may_overwrite(place) {
      (old @submissions).get(id)?.operation is some(earlier) and earlier.may_overwrite(place)
    }
  }

  is_finished = @take_step(id, byte_limit, budget - @outboxes.at(window).account_bytes, is_new_tick)
  if is_new_tick or is_finished { @report_progress(edit tx, id) }
  if is_finished { return @finish(edit tx, id) }
  @send_new_lines(edit tx, id)
  @ask_new_question(edit tx, id)
}

spec fn Submission.may_take(self, place: TreePath, file: Entry, tree: Tree) -> Bool {
  @operation.may_overwrite(place)
    or (@order.has_in_sources(place) and match @order.action {
      :copy_into(_) => false
      :move_into(into) | :trash_into(into) => any arrival: TreePath {
        arrival.is_in(into) and tree.get(arrival) == file
      }
      :discard => true
    })
}

// Returns true if that was the last.
fn State.take_step(
  edit self,
  id: OperationId,
  byte_limit: Size,
  budget: Int,
  is_new_tick: Bool,
) -> Bool {
  proved require @submissions.get(id) is some(submission) and submission.operation.has_started()
  claim @has_same_others(old self, id)
  claim (old @submissions).get(id)?.operation is some(earlier)
    and @submissions.get(id)?.operation is some(operation)
    and operation.follows(earlier, old @tree, @tree)
    and if result { operation.has_full_account(@tree) }
  claim if (old self).is_stopped(id) { @is_stopped(id) and has_same_files(@tree, old @tree) }
  claim every place: TreePath {
    if (old @tree).file_at(place) is some(file) and @tree.get(place) != file {
      (old @submissions).get(id) is some(submission) and submission.may_take(place, file, @tree)
    }
  }

  claim if (old @submissions).get(id) is some(submission) {
    keeps_trash(submission.order, old @tree, @tree)
  }

  claim every place: TreePath {
    @tree.get(place) == (old @tree).get(place)
      or ((old @submissions).get(id) is some(submission)
        and submission.order.has_hold_on(place.names())
        and not (submission.order.copies(place) and (old @tree).has(place)))
  }

  edit operation = @submissions.at_to_edit(id).operation
  spec books = operation.ledger
  operation.step(edit @tree, byte_limit, budget, is_new_tick)
  proof ledger.trash_is_kept(books, old @tree, @tree)
  proof { others_still_fit(old self, @tree, id) }

  operation.is_finished()
}

// Stops an operation whose step couldn't be taken, if it's still there and its turn has come.
pub fn State.abort(edit self, edit tx: Tx, id: OperationId, budget: Int) {
  claim @has_same_others(old self, id)
  claim if (old @turns).has_turn(id) { @is_stopped(id) } else { identical(self, old self) }

  if not @submissions.has(id) or not @turns.is_due(id) { return }
  @stop(edit tx, id, :aborted, budget)
}

// Stops an operation early. If its turn has come, it keeps that while its later steps send the rest
// of its account.
fn State.stop(edit self, edit tx: Tx, id: OperationId, ending: Ending, budget: Int) {
  proved require ending is not :finished
  claim has_same_files(@tree, old @tree) and @has_same_others(old self, id)
  claim @keeps_unsent_lines(old self) and @is_stopped(id)

  @submissions.at_to_edit(id).operation.stop(edit @tree, ending)
  proof others_still_fit(old self, @tree, id)
  if @turns.is_due(id) and not @submissions.at(id).operation.has_started() {
    @start(edit tx, id, budget)
  }
}

fn State.start(edit self, edit tx: Tx, id: OperationId, budget: Int) {
  proved require @turns.has_turn(id)
  proved require @submissions.get(id) is some(each) and not each.operation.has_started()
  claim @keeps_unsent_lines(old self)

  // It begins from the tree as it is, with no consent.
  claim @submissions.get(id)?.operation is some(operation)
    and operation.has_started()
    and operation.is_new(@tree)
  claim @is_stopped(id) == (old self).is_stopped(id)
  claim identical(@submissions.get(id)?.order, (old @submissions).get(id)?.order)
  claim identical(@tree, old @tree) and @has_same_others(old self, id)

  edit submission = @submissions.at_to_edit(id)
  submission.operation.start(@tree, budget)
  (window, total) = (submission.window, submission.operation.total)
  @tell(edit tx, window, :started(Started { operation: id, total }))
}

fn State.report_progress(edit self, edit tx: Tx, id: OperationId) {
  claim @has_only_told(old self, id)

  submission = @submissions.at(id)
  window = submission.window
  progress = Progress {
    operation: id,
    handled: submission.operation.handled(),
    total: submission.operation.total,
  }

  if progress.handled == submission.reported or @is_behind(window) { return }
  if submission.operation.is_stopped() { return }

  @submissions.at_to_edit(id).reported = progress.handled
  @tell(edit tx, window, :progress(progress))
}

fn State.ask_new_question(edit self, edit tx: Tx, id: OperationId) {
  claim @has_only_told(old self, id)

  edit submission = @submissions.at_to_edit(id)
  question = submission.operation.question() else return
  if question.number == submission.questions_asked { return }

  submission.questions_asked = question.number
  window = submission.window
  notice = protocol.question_notice(id, question, submission.order.batch)
  @tell(edit tx, window, notice)
}

fn State.send_new_lines(edit self, edit tx: Tx, id: OperationId) {
  // Each new line of the account is queued for the operation's own window.
  claim (old @submissions).get(id) is some(submission)
    and @unsent_lines(submission.window)
      == (old self).unsent_lines(submission.window) + submission.operation.account.unsent
  claim @keeps_unsent_lines(old self) and @has_same_others(old self, id)
  claim @is_stopped(id) == (old self).is_stopped(id) and @submissions.has(id)

  lines = @submissions.at_to_edit(id).operation.take_lines()
  @send_lines(edit tx, id, lines)
}

fn State.send_lines(edit self, edit tx: Tx, id: OperationId, lines: [Line]) {
  claim (old @submissions).get(id) is some(submission)
    and @unsent_lines(submission.window) == (old self).unsent_lines(submission.window) + lines
  claim @keeps_unsent_lines(old self) and identical(self, State { ..old self, outboxes: @outboxes })

  window = @submissions.at(id).window
  @outboxes.at_to_edit(window).account_bytes += lines.sum(memory.line_bytes)

  pages = protocol.account_pages(id, lines)
  spec all_pages = pages
  for done, page in take pages {
    invariant @keeps_unsent_lines(old self)
    invariant @unsent_lines(window)
      == (old self).unsent_lines(window) + all_pages[..done].flat_map(each => each.account_lines())

    @tell(edit tx, window, page)
  }
}

fn State.finish(edit self, edit tx: Tx, id: OperationId) {
  proved require @submissions.get(id)?.operation is some(work) and work.has_full_account(@tree)
  claim @keeps_unsent_lines(old self) and State.end(id: id) called
  claim identical(@tree, old @tree) and @has_ended_only(old self, id)

  // Taking it out of its row saves copying its last lines.
  edit submission = @submissions.at_to_edit(id)
  operation = replace(edit submission.operation, Operation(submission.order, proof_only(@tree)))
  @end(edit tx, id, operation)
}

spec fn State.is_work_of(self, id: OperationId, operation: Operation) -> Bool {
  @submissions.get(id) is some(submission)
    and identical(operation.ledger.order, submission.order.value)
}

fn State.end(edit self, edit tx: Tx, id: OperationId, operation: Operation) {
  // **The account** that these lines complete names each of its files exactly once, and truly.
  proved require operation.has_full_account(@tree) and @is_work_of(id, operation)
  claim (old @submissions).get(id) is some(submission)
    and @unsent_lines(submission.window)
      == (old self).unsent_lines(submission.window) + operation.account.unsent
  claim @keeps_unsent_lines(old self)
  claim identical(@tree, old @tree) and @has_ended_only(old self, id)

  @send_lines(edit tx, id, operation.account.unsent)
  summary = Ended { operation: id, ending: operation.ending, outcomes: operation.account.outcomes }
  @tell(edit tx, @submissions.at(id).window, :ended(summary))
  @forget(id)
}

fn State.forget(edit self, id: OperationId) {
  claim identical(@tree, old @tree) and @has_ended_only(old self, id)
  claim identical(@outboxes, old @outboxes)

  @submissions.remove(id)
  @turns.edit_value(turns => turns.leave(id))
}
