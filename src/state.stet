// The state that all connections share: the tree, the operations, and what each window has yet to
// be told. A change runs on a draft, so if it fails or panics, the state stays as it was.
import shared_state { Queue, SharedState, Table, Tx, Visitor }
import tasks
import ./operation { Operation }
import ./order { Order }
import ./path { TreePath }
import ./protocol { Accepted, Answer, Ending, Notice, Progress, Started }
import ./refusal { Refusal }
import ./tree { Entry, Tree }
import ./turns { OperationId, Turns }
import ./volume { Tally }

const max_operations = 1000
const max_operations_per_window = 100

// A window with this many unsent notices gets no progress reports, and its waiting operations don't
// start. That bounds the memory that a slow reader can take.
const max_backlog = 500

pub const operation_added = tasks.Notify.new()
const notice_added = tasks.Notify.new()

pub fn notice_added_for(window: WindowId) -> tasks.Notify { notice_added.derive(Int(window)) }

pub shared port Shared = SharedState<State>

// A window is one connection.
pub type WindowId = distinct Int
type Outbox = Queue<Frozen<Notice>>

type Submission {
  window: WindowId,
  order: Frozen<Order>,
  operation: Operation? = none,  // This is none until its turn comes.
  reported: Tally = Tally {},    // The last progress that the window was told of.
  questions_asked: Int = 0,
}

pub type State {
  pub readonly tree: Tree,
  turns: Frozen<Turns>,
  submissions: Table<OperationId, Submission> = Table(),
  outboxes: Table<WindowId, Outbox> = Table(),
  windows_opened: Int = 0,
}

pub fn State.new(take tree: Tree) -> State { State { tree, turns: Frozen.of(Turns()) } }

pub fn share(take state: State) -> SharedState<State> {
  shared_state.new(state, State.visit_tables)
}

fn State.visit_tables(edit self, edit visitor: Visitor) {
  @tree.visit_tables(edit visitor)
  @submissions.visit_with_rows(edit visitor, Submission.visit_tables)
  @outboxes.visit_with_rows(edit visitor, visit_outbox)
}

fn Submission.visit_tables(edit self, edit visitor: Visitor) {
  if edit @operation is some(operation) { operation.visit_tables(edit visitor) }
}

fn visit_outbox(edit outbox: Outbox, edit visitor: Visitor) { outbox.visit(edit visitor) }

// ## Windows

pub fn State.open_window(edit self) -> WindowId {
  @windows_opened += 1
  window = WindowId(@windows_opened)
  @outboxes.put(window, Queue())
  window
}

// Cancels the window's operations too, since nobody is left to answer for them.
pub fn State.close_window(edit self, window: WindowId) {
  for id in @submissions.keys_where((_, each) => each.window == window) {
    if edit @submissions.at_to_edit(id).operation is some(operation) {
      operation.cancel(edit @tree)
    }

    @forget(id)
  }

  @outboxes.remove(window)
}

pub fn State.has_notices(self, window: WindowId) -> Bool { not @outboxes.at(window).is_empty() }

pub fn State.take_notices(edit self, window: WindowId) -> List<Frozen<Notice>> {
  var notices = List<Frozen<Notice>>()
  edit outbox = @outboxes.at_to_edit(window)
  while outbox.pop_front() is some(notice) { notices.push(notice) }
  notices
}

fn State.tell(edit self, edit tx: Tx, window: WindowId, take notice: Notice) {
  @outboxes.at_to_edit(window).push_back(Frozen.of(notice))
  tx.wake_all(notice_added_for(window))
}

fn State.is_behind(self, window: WindowId) -> Bool { @outboxes.at(window).size() >= max_backlog }

// ## Calls

pub fn State.create(edit self, place: TreePath, entry: Entry) fails Refusal {
  if @submissions.any((_, each) => each.operation is not none and each.order.holds(place)) {
    fail Refusal.busy
  }

  @tree.create(place, entry)
}

pub fn State.submit(edit self, edit tx: Tx, window: WindowId, order: Frozen<Order>) -> Accepted
    fails Refusal {
  if @submissions.size() >= max_operations { fail Refusal.server_full }
  if @submissions.count((_, each) => each.window == window) >= max_operations_per_window {
    fail Refusal.too_many_operations
  }

  id = @turns.edit_value(turns => turns.join(order))
  @submissions.put(id, Submission { window, order })
  tx.wake_all(operation_added)
  Accepted { operation: id, waits_for: @turns.waits_for(id) }
}

pub fn State.answer(edit self, edit tx: Tx, window: WindowId, answer: Answer) fails Refusal {
  // **An answer,** with or without "apply to all", reaches only the operation that asked, and only
  // from that operation's own window.
  claim every other: OperationId {
    other == answer.operation or identical(@submissions.get(other), (old @submissions).get(other))
  }

  claim identical(@tree, old @tree)
  claim if succeeds { (old @submissions).get(answer.operation)?.window == window }

  @check_owner(window, answer.operation)
  edit operation =
    @submissions.at_to_edit(answer.operation).operation else fail Refusal.no_such_question
  operation.answer(answer.question, answer.choice, answer.apply_to_all)
  @ask_new_question(edit tx, answer.operation)
}

pub fn State.cancel(edit self, edit tx: Tx, window: WindowId, id: OperationId) fails Refusal {
  @check_owner(window, id)
  @stop(edit tx, id, :canceled)
}

fn State.check_owner(self, window: WindowId, id: OperationId) fails Refusal {
  if @submissions.get(id)?.window != window { fail Refusal.no_such_operation }
}

// ## Running operations

pub fn State.has_operations(self) -> Bool { not @submissions.is_empty() }

// Returns the operations that haven't ended, oldest first.
pub fn State.operations(self) -> List<OperationId> { @submissions.keys().sorted() }

// Takes an operation's next step, if it's still there and its turn has come.
pub fn State.advance(edit self, edit tx: Tx, id: OperationId, byte_limit: Size) {
  // An operation does nothing before its turn.
  claim if (old @submissions).get(id) is some(submission)
      and submission.operation is none
      and not (old @turns).is_due(id) {
    identical(self, old self)
  }

  window = @submissions.get(id)?.window else return
  if @submissions.at(id).operation is none {
    if not @turns.is_due(id) or @is_behind(window) { return }
    @tell(edit tx, window, :started(Started { operation: id, total: @count_work(id) }))
  }

  edit operation = @submissions.at_to_edit(id).running()
  operation.step(edit @tree, byte_limit)
  is_finished = operation.is_finished()
  @report_progress(edit tx, id)
  @ask_new_question(edit tx, id)
  if is_finished { @end(edit tx, id, :finished) }
}

// Ends an operation whose step couldn't be taken, if it's still there.
pub fn State.abort(edit self, edit tx: Tx, id: OperationId) {
  if @submissions.has(id) { @stop(edit tx, id, :aborted) }
}

// Ends an operation early.
fn State.stop(edit self, edit tx: Tx, id: OperationId, ending: Ending) {
  // One that's still waiting is counted now, so that it too has an account of every file.
  if @submissions.at(id).operation is none { _ = @count_work(id) }
  @submissions.at_to_edit(id).running().cancel(edit @tree)
  @end(edit tx, id, ending)
}

fn Submission.running(self) -> edit Operation { @operation else panic("it hasn't started") }

fn State.count_work(edit self, id: OperationId) -> Tally {
  edit submission = @submissions.at_to_edit(id)
  submission.operation = Operation(submission.order, @tree)
  submission.running().total
}

fn State.report_progress(edit self, edit tx: Tx, id: OperationId) {
  submission = @submissions.at(id)
  window = submission.window
  progress = Progress {
    operation: id,
    handled: submission.running().handled(),
    total: submission.running().total,
  }

  if progress.handled == submission.reported or @is_behind(window) { return }

  @submissions.at_to_edit(id).reported = progress.handled
  @tell(edit tx, window, :progress(progress))
}

fn State.ask_new_question(edit self, edit tx: Tx, id: OperationId) {
  edit submission = @submissions.at_to_edit(id)
  question = submission.running().question() else return
  if question.number == submission.questions_asked { return }

  submission.questions_asked = question.number
  window = submission.window
  @tell(edit tx, window, protocol.question_notice(id, question))
}

fn State.end(edit self, edit tx: Tx, id: OperationId, ending: Ending) {
  window = @submissions.at(id).window
  notices = protocol.closing_notices(id, ending, @submissions.at(id).running().account)
  for notice in take notices { @tell(edit tx, window, notice) }
  @forget(id)
}

fn State.forget(edit self, id: OperationId) {
  @submissions.remove(id)
  @turns.edit_value(turns => turns.leave(id))
}
