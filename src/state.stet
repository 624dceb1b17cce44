// The state that all connections share: the tree, the operations, and what each window has yet to
// be told. A change runs on a draft, so if it fails or panics, the state stays as it was.
part proofs/state

import shared_state { SharedState, Table, Tx, Visitor }
import tasks
import ./account { Account, Line }
import ./ledger { keeps_trash }
import ./memory
import ./operation { Ending, Operation, has_same_files, still_fits }
import ./order { Order }
import ./path { BatchId, Name, TreePath }
import ./protocol { Accepted, Answer, Ended, Notice, Progress, Started }
import ./refusal { Refusal }
import ./tree { Batch, Entry, Tree }
import ./turns { OperationId, Turns }
import ./volume { Tally }

const max_operations = 1000
const max_operations_per_window = 100

// A window with this many unsent notices gets no progress reports, and its waiting operations don't
// start. That bounds the memory that a slow reader can take.
const max_unsent_notices = 500

pub const operation_added = tasks.Notify.new()
const hearer_wakeups = tasks.Notify.new()

// Wakes a window's hearer (see talk.stet), which then looks for itself at what there is to do. A
// read can wait on just one key, so this one serves for everything.
pub fn hearer_wakeup(window: WindowId) -> tasks.Notify { hearer_wakeups.derive(Int(window)) }

pub shared port Shared = SharedState<State>

// A window is one connection.
pub type WindowId = distinct Int

data Outbox {
  // This is a plain list, since a full server can't add rows to a table (see memory.stet).
  notices: List<Frozen<Notice>> = [],
  notices_taken: Size = 0,  // by its connection, which has yet to send them
  account_bytes: Int = 0,   // in both of those
  is_paused: Bool = false,  // Its operations take no steps (see pause.stet).
}

type Submission {
  window: WindowId,
  order: Frozen<Order>,
  operation: Operation? = none,  // This is none until its turn comes.
  is_canceled: Bool = false,     // while it waited, with an account that didn't fit
  reported: Tally = Tally {},    // The last progress that the window was told of.
  questions_asked: Int = 0,
}

pub type State {
  pub readonly tree: Tree,
  turns: Frozen<Turns>,
  submissions: Table<OperationId, Submission> = Table(),
  outboxes: Table<WindowId, Outbox> = Table(),
  windows_opened: Int = 0,
}
  // An operation runs only in its turn, and finds its places as it left them.
  claim every id: OperationId {
    if @submissions.get(id) is some(submission) {
      @turns.has(id, submission.order.value)
        and if submission.operation is some(operation) {
          @turns.has_turn(id)
            and identical(operation.ledger.order, submission.order.value)
            and operation.fits(@tree)
        }
    }
  }
  // Nobody waits for an operation that has ended.
  claim every id: OperationId { @turns.has_ticket(id) == @submissions.has(id) }
  // An operation ends only with an account, unless its window has gone.
  claim every pub method except [close_window] {
    every id: OperationId {
      @submissions.has(id) or not (old @submissions).has(id) or State.end(id: id) called
    }
  }
  // **Only making a file, renaming and taking a step** can add, change or remove one. So a cancel,
  // a window that disconnects and an abort can't.
  claim every pub method except [create, rename, advance] { has_same_files(@tree, old @tree) }
  // **The trash stays as it is** except in a step, or when a window closes (see those two).
  claim every pub method except [advance, close_window] {
    every place: TreePath {
      if place.is_trashed() { @tree.get(place) == (old @tree).get(place) }
    }
  }
  // Once an operation has been stopped, it stays so until it ends.
  claim every pub method {
    every id: OperationId {
      if (old self).is_stopped(id) and @submissions.has(id) { @is_stopped(id) }
    }
  }
  // **A queued account** stays queued, however far behind its window is.
  claim every pub method except [open_window, close_window, take_notices] {
    @keeps_unsent_lines(old self)
  }

spec fn State.has_same_others(self, earlier: State, id: OperationId) -> Bool {
  every other: OperationId {
    other == id or identical(@submissions.get(other), earlier.submissions.get(other))
  }
}

spec fn State.is_stopped(self, id: OperationId) -> Bool {
  @submissions.get(id) is some(submission) and match submission.operation {
    some(operation) => operation.is_stopped()
    none => submission.is_canceled
  }
}

spec fn State.is_source_of(self, id: OperationId, place: TreePath) -> Bool {
  @submissions.get(id) is some(submission) and submission.order.has_in_sources(place)
}

// True if the place is one of the operation's sources, or its destination.
spec fn State.has_named(self, id: OperationId, place: TreePath) -> Bool {
  @submissions.get(id)?.order is some(order)
    and (order.has_source(place) or order.action.destination() == place)
}

spec fn State.has_ended_only(self, earlier: State, id: OperationId) -> Bool {
  not @submissions.has(id) and @has_same_others(earlier, id)
}

pub fn State.new(take tree: Tree) -> State { State { tree, turns: Frozen.of(Turns()) } }

pub fn share(take state: State) -> SharedState<State> {
  shared_state.new(state, State.visit_tables)
}

fn State.visit_tables(edit self, edit visitor: Visitor) {
  visit_submissions(edit @submissions, edit visitor)
  @outboxes.visit(edit visitor)
  spec visited = self
  @tree.visit_tables(edit visitor)
  proof others_still_fit(visited, @tree, none)
}

fn visit_submissions(edit submissions: Table<OperationId, Submission>, edit visitor: Visitor) {
  claim every id: OperationId {
    submissions.has(id) == (old submissions).has(id)
      and if submissions.get(id) is some(now) {
        (old submissions).get(id) is some(was) and now.is_like(was)
      }
  }

  submissions.visit_with_rows(edit visitor, Submission.visit_tables)
}

fn Submission.visit_tables(edit self, edit visitor: Visitor) {
  claim @is_like(old self)

  if edit @operation is some(operation) { operation.visit_tables(edit visitor) }
}

// ## Windows

pub fn State.open_window(edit self) -> WindowId {
  @windows_opened += 1
  window = WindowId(@windows_opened)
  @outboxes.put(window, Outbox {})
  window
}

// Cancels the window's operations too, since nobody is left to answer for them. First it removes
// the folders that they've emptied, about `budget` bytes' worth in a call. Returns true once it's
// closed.
pub fn State.close_window(edit self, window: WindowId, budget: Int) -> Bool {
  claim every id: OperationId {
    if (old @submissions).get(id)?.window == window {
      not (result and @submissions.has(id))
    } else {
      identical(@submissions.get(id), (old @submissions).get(id))
    }
  }

  claim @spares_trash(old self, window)

  ids = @operations_of(window)
  for done, id in ids {
    invariant @spares_trash(old self, window)
    invariant every each: OperationId {
      identical(
        @submissions.get(each),
        if ids[..done].has(each) { none } else { (old @submissions).get(each) },
      )
    }

    if not @abandon(id, budget) { return false }
  }

  @outboxes.remove(window)
  true
}

// True if whatever was in the trash still is, apart from the sources of this window's operations.
spec fn State.spares_trash(self, earlier: State, window: WindowId) -> Bool {
  every place: TreePath {
    if place.is_trashed()
        and earlier.tree.has(place)
        and @tree.get(place) != earlier.tree.get(place) {
      any id: OperationId {
        earlier.submissions.get(id)?.window == window and earlier.is_source_of(id, place)
      }
    }
  }
}

// Returns true once it's gone.
fn State.abandon(edit self, id: OperationId, budget: Int) -> Bool {
  claim has_same_files(@tree, old @tree) and @has_same_others(old self, id)
  claim if result { not @submissions.has(id) } else { @is_stopped(id) }
  claim (old @submissions).get(id) is some(submission)
    and keeps_trash(submission.order, old @tree, @tree)

  if edit @submissions.at_to_edit(id).operation is some(operation) {
    has_folders = operation.has_opened_folders()
    spec books = operation.ledger
    operation.abandon(edit @tree, budget)

    proof ledger.trash_is_kept(books, old @tree, @tree)
    proof others_still_fit(old self, @tree, id)
    if has_folders { return false }
  }

  @forget(id)
  true
}

fn State.operations_of(self, window: WindowId) -> List<OperationId> {
  claim every id in result { @submissions.get(id)?.window == window }
  claim every id: OperationId {
    if @submissions.get(id)?.window == window { result.has(id) }
  }

  @submissions.keys_where((_, each) => each.window == window)
}

pub fn State.has_notices(self, window: WindowId) -> Bool {
  not @outboxes.at(window).notices.is_empty()
}

// The caller has to send these, and then pass each to `mark_sent`.
pub fn State.take_notices(edit self, window: WindowId) -> List<Frozen<Notice>> {
  claim identical(result, (old @outboxes).at(window).notices)

  edit outbox = @outboxes.at_to_edit(window)
  outbox.notices_taken += outbox.notices.size
  replace(edit outbox.notices, [])
}

pub fn State.mark_sent(edit self, window: WindowId, notice: Notice) {
  edit outbox = @outboxes.get_to_edit(window) else return  // It has closed meanwhile.
  outbox.notices_taken -= 1
  if notice is :account(page) { outbox.account_bytes -= page.items.sum(memory.line_bytes) }
}

pub fn State.set_paused(edit self, window: WindowId, is_paused: Bool) {
  @outboxes.at_to_edit(window).is_paused = is_paused
}

// The lines of accounts that a window has yet to be sent.
spec fn State.unsent_lines(self, window: WindowId) -> [Line] {
  if @outboxes.get(window) is some(outbox) {
    outbox.notices.flat_map(notice => notice.account_lines())
  } else {
    []
  }
}

spec fn State.keeps_unsent_lines(self, earlier: State) -> Bool {
  every window: WindowId {
    earlier.unsent_lines(window).is_prefix_of(@unsent_lines(window))
  }
}

fn State.tell(edit self, edit tx: Tx, window: WindowId, take notice: Notice) {
  claim @keeps_unsent_lines(old self)
  claim @unsent_lines(window) == (old self).unsent_lines(window) + (old notice).account_lines()
  claim identical(self, State { ..old self, outboxes: @outboxes })

  @outboxes.at_to_edit(window).notices.push(Frozen.of(notice))
  tx.wake_all(hearer_wakeup(window))
}

fn State.is_behind(self, window: WindowId) -> Bool {
  outbox = @outboxes.at(window)
  outbox.notices.size + outbox.notices_taken >= max_unsent_notices
}

// ## Calls

pub fn State.create(edit self, place: TreePath, entry: Entry) fails Refusal {
  require not place.is_trashed()

  // It overwrites nothing.
  claim every other: TreePath {
    @tree.get(other) == (old @tree).get(other) or (other == place and not (old @tree).has(place))
  }

  if @is_busy(place) { fail Refusal.busy }
  proof free_places_may_change(self, place)
  @tree.create(place, entry)
}

fn State.is_busy(self, place: TreePath) -> Bool {
  claim result or every id: OperationId { not @is_running_on(id, place) }

  @running_operations().any(id => @submissions.at(id).order.holds(place))
}

pub fn State.rename(edit self, source: TreePath, name: Name) fails Refusal {
  require not source.is_trashed()

  // **A rename changes just that one name,** and one that's refused changes nothing.
  claim identical(self, State { ..old self, tree: @tree })
  claim if fails { identical(self, old self) }
  claim if succeeds {
    any place: TreePath {
      place.is_renaming(source, name)
        and if place == source {
          identical(self, old self)
        } else {
          @tree.has_renamed(old @tree, source, place)
        }
    }
  }

  // Nothing changes under a running operation.
  claim every place: TreePath {
    every id: OperationId {
      if (old self).is_running_on(id, place) { @tree.get(place) == (old @tree).get(place) }
    }
  }

  // **What an accepted operation has named** isn't taken away, and nothing else is put there.
  claim every place: TreePath {
    every id: OperationId {
      if (old self).has_named(id, place) { @tree.get(place) == (old @tree).get(place) }
    }
  }

  target = @tree.check_rename(source, name)
  if target == source { return }
  if @is_partly_busy(source) or @is_partly_busy(target) { fail Refusal.busy }
  @tree.rename(source, target)
  proof others_still_fit(old self, @tree, none)
}

fn State.is_partly_busy(self, top: TreePath) -> Bool {
  claim result or every place: TreePath {
    every id: OperationId { not (place.is_in(top) and @is_running_on(id, place)) }
  }

  claim result or every place: TreePath {
    every id: OperationId { not (place.is_in(top) and @has_named(id, place)) }
  }

  @operations().any(id => @submissions.at(id).order.names_part_of(top)) or @is_busy(top)
}

fn State.running_operations(self) -> List<OperationId> {
  claim every id: OperationId {
    if @submissions.get(id)?.operation is not none { result.has(id) }
  }

  @submissions.keys_where((_, each) => each.operation is not none)
}

// A batch exists while its trash is waiting or running, and for as long as it has items.
pub fn State.batch(self, id: BatchId) -> Frozen<Batch> fails Refusal {
  if @submissions.get(id)?.order is some(order) and order.is_trash() {
    return order.batch else panic("a trash has no batch")
  }

  @tree.batches.get(id) else fail Refusal.no_such_batch
}

// Returns the number that `submit` will give next.
pub fn State.next_operation(self) -> OperationId { @turns.next_id() }

pub fn State.submit(edit self, edit tx: Tx, window: WindowId, order: Frozen<Order>) -> Accepted
    fails Refusal {
  if @submissions.size() >= max_operations { fail Refusal.server_full }
  if @submissions.count((_, each) => each.window == window) >= max_operations_per_window {
    fail Refusal.too_many_operations
  }

  id = @turns.edit_value(turns => turns.join(order))
  @submissions.put(id, Submission { window, order })
  tx.wake_all(operation_added)
  Accepted { operation: id, waits_for: @turns.waits_for(id) }
}

pub fn State.answer(edit self, edit tx: Tx, window: WindowId, answer: Answer) fails Refusal {
  // **An answer,** with or without "apply to all", reaches only the operation that asked, and only
  // from that operation's own window.
  claim every other: OperationId {
    other == answer.operation or identical(@submissions.get(other), (old @submissions).get(other))
  }

  claim before Operation.answer(_, number, choice, apply_to_all) {
    number == answer.question and choice == answer.choice and apply_to_all == answer.apply_to_all
  }

  claim identical(@tree, old @tree)
  claim if succeeds { (old @submissions).get(answer.operation)?.window == window }

  @check_owner(window, answer.operation)
  edit operation =
    @submissions.at_to_edit(answer.operation).operation else fail Refusal.no_such_question
  operation.answer(answer.question, answer.choice, answer.apply_to_all)
  @ask_new_question(edit tx, answer.operation)
}

// One that's still waiting ends at once, if its account and its window's unsent ones fit in
// `budget` bytes. Otherwise it keeps its place, and gives its account when its turn comes.
pub fn State.cancel(edit self, edit tx: Tx, window: WindowId, id: OperationId, budget: Int)
    fails Refusal {
  // **Its own window can always cancel an operation,** whatever the budget, and no other can.
  spec is_own = (old @submissions).get(id)?.window == window
  claim succeeds == is_own
  claim (fails :no_such_operation) == not is_own
  claim if succeeds { @has_same_others(old self, id) } else { identical(self, old self) }

  // It's then stopped, and keeps any turn that it had. One that was waiting may have ended instead.
  claim if succeeds {
    @is_stopped(id) or not ((old @turns).has_turn(id) or @submissions.has(id))
  }

  @check_owner(window, id)
  if @turns.is_due(id) { return @stop(edit tx, id, :canceled, budget) }

  // Others may be changing its sources, so its account can't be written a part at a time.
  budget_left = budget - @outboxes.at(window).account_bytes
  withdrawn = Operation.withdrawn(@submissions.at(id).order, @tree, budget_left) else {
    @submissions.at_to_edit(id).is_canceled = true
    return
  }

  @end(edit tx, id, withdrawn)
}

pub fn State.check_owner(self, window: WindowId, id: OperationId) fails Refusal {
  if @submissions.get(id)?.window != window { fail Refusal.no_such_operation }
}

// ## Running operations

pub fn State.has_operations(self) -> Bool { not @submissions.is_empty() }

// Returns the operations that haven't ended, oldest first.
pub fn State.operations(self) -> List<OperationId> {
  claim every id: OperationId {
    if @submissions.has(id) { result.has(id) }
  }

  @submissions.keys().sorted()
}

// Returns the oldest of a window's operations that can sweep without waiting for a tick.
pub fn State.next_to_sweep(self, window: WindowId) -> OperationId? {
  @submissions
    .keys_where((_, each) => each.window == window and each.operation?.can_sweep() == true)
    .min()
}

// True if an operation adds nothing to the tree, so that aborting it would save no memory.
pub fn State.only_sweeps(self, id: OperationId) -> Bool {
  submission = @submissions.get(id) else return false
  submission.order.action is :discard
    or submission.is_canceled
    or submission.operation?.is_sweeping == true
}

// Takes an operation's next step, if it's still there and its turn has come. It waits for its
// window to read, if that has `budget` bytes of accounts queued.
pub fn State.advance(
  edit self,
  edit tx: Tx,
  id: OperationId,
  byte_limit: Size,
  budget: Int,
  is_new_tick: Bool = true,
) {
  // An operation does nothing before its turn.
  claim if (old @submissions).get(id) is some(submission)
      and submission.operation is none
      and not (old @turns).has_turn(id) {
    identical(self, old self)
  }

  // One whose turn has come takes a step, unless its window is behind or paused.
  claim if (old @submissions).get(id) is some(submission)
      and (old @turns).has_turn(id)
      and (old @outboxes).get(submission.window) is some(outbox)
      and outbox.notices.size + outbox.notices_taken < max_unsent_notices
      and not outbox.is_paused {
    Operation.step called
  }

  // A window that's behind starts nothing, and one that's paused takes no step.
  claim if (old @submissions).get(id) is some(submission)
      and (old @outboxes).get(submission.window) is some(outbox)
      and (outbox.is_paused
        or (submission.operation is none and outbox.notices.size + outbox.notices_taken >= 500)) {
    identical(self, old self)
  }

  // **A file goes missing** only if it's a source of a discard, or of a move that has put it in the
  // destination, or if it's in something that the window has said to replace.
  claim every place: TreePath {
    if (old @tree).file_at(place) is some(file) and @tree.get(place) != file {
      (old @submissions).get(id) is some(submission) and submission.may_take(place, file, @tree)
    }
  }

  // **What's in the trash stays exactly as it is,** unless this restores, purges or empties it.
  claim if (old @submissions).get(id) is some(submission) {
    keeps_trash(submission.order, old @tree, @tree)
  }

  // **A copy leaves its sources alone,** folders too.
  claim every place: TreePath {
    if (old @submissions).get(id) is some(submission)
        and submission.order.copies(place)
        and (old @tree).has(place) {
      @tree.get(place) == (old @tree).get(place)
    }
  }

  // It changes only what it holds, and no other operation.
  claim every place: TreePath {
    @tree.get(place) == (old @tree).get(place)
      or ((old @submissions).get(id) is some(submission)
        and submission.order.has_hold_on(place.names()))
  }

  claim @has_same_others(old self, id)

  // **After a cancel or an abort,** it adds, changes and removes no file.
  claim if (old self).is_stopped(id) { has_same_files(@tree, old @tree) }

  // It takes lines from the account only to queue them.
  claim never uses Account.take_unsent except [State.send_new_lines]

  window = @submissions.get(id)?.window else return
  if @outboxes.at(window).is_paused { return }
  if @submissions.at(id).operation is none {
    if not @turns.is_due(id) or @is_behind(window) { return }
    @start(edit tx, id, @submissions.at(id).new_operation(@tree, budget))
  }

  // The prover needs a long search without this.
  prove every place: TreePath {
    if @submissions.get(id)?.operation is some(operation) and operation.may_overwrite(place) {
      (old @submissions).get(id)?.operation is some(earlier) and earlier.may_overwrite(place)
    }
  }

  is_finished = @take_step(id, byte_limit, budget - @outboxes.at(window).account_bytes, is_new_tick)
  if is_new_tick or is_finished { @report_progress(edit tx, id) }
  if is_finished { return @finish(edit tx, id) }
  @send_new_lines(edit tx, id)
  @ask_new_question(edit tx, id)
}

fn Submission.new_operation(self, tree: Tree, budget: Int) -> Operation {
  claim result.is_new(@order, tree) and result.fits(tree) and result.is_stopped() == @is_canceled

  if @is_canceled {
    Operation.canceled(@order, tree, budget)
  } else {
    Operation(@order, tree, budget)
  }
}

spec fn Submission.may_take(self, place: TreePath, file: Entry, tree: Tree) -> Bool {
  (@operation is some(operation) and operation.may_overwrite(place))
    or (@order.has_in_sources(place) and match @order.action {
      :copy_into(_) => false
      :move_into(into) | :trash_into(into) => any arrival: TreePath {
        arrival.is_in(into) and tree.get(arrival) == file
      }
      :discard => true
    })
}

// Returns true if that was the last.
fn State.take_step(
  edit self,
  id: OperationId,
  byte_limit: Size,
  budget: Int,
  is_new_tick: Bool,
) -> Bool {
  claim @has_same_others(old self, id)
  claim (old @submissions).get(id)?.operation is some(earlier)
    and @submissions.get(id)?.operation is some(operation)
    and operation.follows(earlier, old @tree, @tree)
    and if result { operation.has_full_account(@tree) }
  claim if (old self).is_stopped(id) { @is_stopped(id) and has_same_files(@tree, old @tree) }
  claim every place: TreePath {
    if (old @tree).file_at(place) is some(file) and @tree.get(place) != file {
      (old @submissions).get(id) is some(submission) and submission.may_take(place, file, @tree)
    }
  }

  claim if (old @submissions).get(id) is some(submission) {
    keeps_trash(submission.order, old @tree, @tree)
  }

  edit operation = @submissions.at_to_edit(id).running()
  spec books = operation.ledger
  operation.step(edit @tree, byte_limit, budget, is_new_tick)
  proof ledger.trash_is_kept(books, old @tree, @tree)
  proof { others_still_fit(old self, @tree, id) }

  operation.is_finished()
}

// Stops an operation whose step couldn't be taken, if it's still there and its turn has come.
pub fn State.abort(edit self, edit tx: Tx, id: OperationId, budget: Int) {
  claim @has_same_others(old self, id)
  claim if (old @turns).has_turn(id) { @is_stopped(id) } else { identical(self, old self) }

  if not @submissions.has(id) or not @turns.is_due(id) { return }
  @stop(edit tx, id, if @submissions.at(id).is_canceled { :canceled } else { :aborted }, budget)
}

// Stops an operation early. It keeps its turn while its later steps send the rest of its account.
fn State.stop(edit self, edit tx: Tx, id: OperationId, ending: Ending, budget: Int) {
  proved require @turns.has_turn(id) and ending is not :finished
  claim has_same_files(@tree, old @tree) and @has_same_others(old self, id)
  claim @keeps_unsent_lines(old self) and @is_stopped(id)

  if @submissions.at(id).operation is none {
    @start(edit tx, id, Operation.without_jobs(@submissions.at(id).order, @tree, budget))
  }

  spec started = self
  @submissions.at_to_edit(id).running().stop(edit @tree, ending)
  proof others_still_fit(started, @tree, id)
}

fn Submission.running(self) -> edit Operation { @operation else panic("it hasn't started") }

fn State.start(edit self, edit tx: Tx, id: OperationId, take operation: Operation) {
  proved require @turns.has_turn(id) and operation.fits(@tree)
  proved require @submissions.get(id) is some(each) and operation.is_new(each.order, @tree)
  claim @keeps_unsent_lines(old self)
  claim identical(@submissions.get(id)?.operation, some(old operation))
  claim identical(@submissions.get(id)?.order, (old @submissions).get(id)?.order)
  claim identical(@tree, old @tree) and @has_same_others(old self, id)

  @tell(edit tx, @submissions.at(id).window, :started(Started {
    operation: id,
    total: operation.total,
  }))

  @submissions.at_to_edit(id).operation = operation
}

fn State.report_progress(edit self, edit tx: Tx, id: OperationId) {
  claim @has_only_told(old self, id)

  submission = @submissions.at(id)
  window = submission.window
  progress = Progress {
    operation: id,
    handled: submission.running().handled(),
    total: submission.running().total,
  }

  if progress.handled == submission.reported or @is_behind(window) { return }
  if submission.running().is_stopped() { return }

  @submissions.at_to_edit(id).reported = progress.handled
  @tell(edit tx, window, :progress(progress))
}

fn State.ask_new_question(edit self, edit tx: Tx, id: OperationId) {
  claim @has_only_told(old self, id)

  edit submission = @submissions.at_to_edit(id)
  question = submission.running().question() else return
  if question.number == submission.questions_asked { return }

  submission.questions_asked = question.number
  window = submission.window
  notice = protocol.question_notice(id, question, submission.order.batch)
  @tell(edit tx, window, notice)
}

fn State.send_new_lines(edit self, edit tx: Tx, id: OperationId) {
  // Each new line of the account is queued for the operation's own window.
  claim (old @submissions).get(id) is some(submission)
    and submission.operation is some(operation)
    and @unsent_lines(submission.window)
      == (old self).unsent_lines(submission.window) + operation.account.unsent
  claim @keeps_unsent_lines(old self) and @has_same_others(old self, id)
  claim @is_stopped(id) == (old self).is_stopped(id) and @submissions.has(id)

  lines = @submissions.at_to_edit(id).running().take_lines()
  @send_lines(edit tx, id, lines)
}

fn State.send_lines(edit self, edit tx: Tx, id: OperationId, lines: [Line]) {
  claim (old @submissions).get(id) is some(submission)
    and @unsent_lines(submission.window) == (old self).unsent_lines(submission.window) + lines
  claim @keeps_unsent_lines(old self) and identical(self, State { ..old self, outboxes: @outboxes })

  window = @submissions.at(id).window
  @outboxes.at_to_edit(window).account_bytes += lines.sum(memory.line_bytes)

  pages = protocol.account_pages(id, lines)
  spec all_pages = pages
  for done, page in take pages {
    invariant @keeps_unsent_lines(old self)
    invariant @unsent_lines(window)
      == (old self).unsent_lines(window) + all_pages[..done].flat_map(each => each.account_lines())

    @tell(edit tx, window, page)
  }
}

fn State.finish(edit self, edit tx: Tx, id: OperationId) {
  proved require @submissions.get(id)?.operation is some(work) and work.has_full_account(@tree)
  claim @keeps_unsent_lines(old self) and State.end(id: id) called
  claim identical(@tree, old @tree) and @has_ended_only(old self, id)

  operation = @submissions.at_to_edit(id).operation.take() else panic("it hasn't started")
  @end(edit tx, id, operation)
}

spec fn State.is_work_of(self, id: OperationId, operation: Operation) -> Bool {
  @submissions.get(id) is some(submission)
    and identical(operation.ledger.order, submission.order.value)
}

fn State.end(edit self, edit tx: Tx, id: OperationId, operation: Operation) {
  // **The account** that these lines complete names each of its files exactly once, and truly.
  proved require operation.has_full_account(@tree) and @is_work_of(id, operation)
  claim (old @submissions).get(id) is some(submission)
    and @unsent_lines(submission.window)
      == (old self).unsent_lines(submission.window) + operation.account.unsent
  claim @keeps_unsent_lines(old self)
  claim identical(@tree, old @tree) and @has_ended_only(old self, id)

  @send_lines(edit tx, id, operation.account.unsent)
  summary = Ended { operation: id, ending: operation.ending, outcomes: operation.account.outcomes }
  @tell(edit tx, @submissions.at(id).window, :ended(summary))
  @forget(id)
}

fn State.forget(edit self, id: OperationId) {
  claim identical(@tree, old @tree) and @has_ended_only(old self, id)
  claim identical(@outboxes, old @outboxes)

  @submissions.remove(id)
  @turns.edit_value(turns => turns.leave(id))
}
