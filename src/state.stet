// The state that all connections share: the tree, the operations, and what each window has yet to
// be told. A change runs on a draft, so if it fails or panics, the state stays as it was.
part state/windows, state/outboxes, state/calls, state/steps, proofs/state

import shared_state { SharedState, Table, Tx, Visitor }
import tasks
import ./account { Account, Line }
import ./ledger { keeps_trash }
import ./memory
import ./operation { Ending, Operation, has_same_files, still_fits }
import ./order { Order }
import ./path { BatchId, Name, TreePath }
import ./protocol { Accepted, Answer, Ended, Notice, Progress, Started }
import ./refusal { Refusal }
import ./tree { Batch, Entry, Tree }
import ./turns { OperationId, Turns }
import ./volume { Tally }

pub const operation_added = tasks.Notify.new()

pub shared port Shared = SharedState<State>

// A window is one connection.
pub type WindowId = distinct Int

type Submission {
  window: WindowId,
  order: Frozen<Order>,
  operation: Operation,
  reported: Tally = Tally {},  // The last progress that the window was told of.
  questions_asked: Int = 0,
}

pub type State {
  pub readonly tree: Tree,
  turns: Frozen<Turns>,
  submissions: Table<OperationId, Submission> = Table(),
  outboxes: Table<WindowId, Outbox> = Table(),
  windows_opened: Int = 0,
}
  // An operation runs only in its turn, and finds its places as it left them.
  claim every id: OperationId {
    if @submissions.get(id) is some(submission) {
      @turns.has(id, submission.order.value)
        and identical(submission.operation.ledger.order, submission.order.value)
        and submission.operation.fits(@tree)
        and if submission.operation.has_started() { @turns.has_turn(id) }
    }
  }
  // Nobody waits for an operation that has ended.
  claim every id: OperationId { @turns.has_ticket(id) == @submissions.has(id) }
  // An operation ends only with an account, unless its window has gone.
  claim every pub method except [close_window] {
    every id: OperationId {
      @submissions.has(id) or not (old @submissions).has(id) or State.end(id: id) called
    }
  }
  // **Only making a file, renaming and taking a step** can add, change or remove one. So a cancel,
  // a window that disconnects and an abort can't.
  claim every pub method except [create, rename, advance] { has_same_files(@tree, old @tree) }
  // **The trash stays as it is** except in a step, or when a window closes (see those two).
  claim every pub method except [advance, close_window] {
    every place: TreePath {
      if place.is_trashed() { @tree.get(place) == (old @tree).get(place) }
    }
  }
  // Once an operation has been stopped, it stays so until it ends.
  claim every pub method {
    every id: OperationId {
      if (old self).is_stopped(id) and @submissions.has(id) { @is_stopped(id) }
    }
  }
  // **A queued account** stays queued, however far behind its window is.
  claim every pub method except [open_window, close_window, take_notices] {
    @keeps_unsent_lines(old self)
  }

spec fn State.has_same_others(self, earlier: State, id: OperationId) -> Bool {
  every other: OperationId {
    other == id or identical(@submissions.get(other), earlier.submissions.get(other))
  }
}

spec fn State.is_stopped(self, id: OperationId) -> Bool {
  @submissions.get(id) is some(submission) and submission.operation.is_stopped()
}

spec fn State.is_source_of(self, id: OperationId, place: TreePath) -> Bool {
  @submissions.get(id) is some(submission) and submission.order.has_in_sources(place)
}

// True if the place is one of the operation's sources, or its destination.
spec fn State.has_named(self, id: OperationId, place: TreePath) -> Bool {
  @submissions.get(id)?.order is some(order)
    and (order.has_source(place) or order.action.destination() == place)
}

spec fn State.has_ended_only(self, earlier: State, id: OperationId) -> Bool {
  not @submissions.has(id) and @has_same_others(earlier, id)
}

pub fn State.new(take tree: Tree) -> State { State { tree, turns: Frozen.of(Turns()) } }

pub fn share(take state: State) -> SharedState<State> {
  shared_state.new(state, State.visit_tables)
}

fn State.visit_tables(edit self, edit visitor: Visitor) {
  visit_submissions(edit @submissions, edit visitor)
  @outboxes.visit(edit visitor)
  spec visited = self
  @tree.visit_tables(edit visitor)
  proof others_still_fit(visited, @tree, none)
}

fn visit_submissions(edit submissions: Table<OperationId, Submission>, edit visitor: Visitor) {
  claim every id: OperationId {
    submissions.has(id) == (old submissions).has(id)
      and if submissions.get(id) is some(now) {
        (old submissions).get(id) is some(was) and now.is_like(was)
      }
  }

  submissions.visit_with_rows(edit visitor, Submission.visit_tables)
}

fn Submission.visit_tables(edit self, edit visitor: Visitor) {
  claim @is_like(old self)

  @operation.visit_tables(edit visitor)
}
