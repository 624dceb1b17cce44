// Why operations that run side by side can't upset each other.
part of state

spec fn State.is_running_on(self, id: OperationId, place: TreePath) -> Bool {
  @submissions.get(id) is some(submission)
    and submission.operation.has_started()
    and submission.order.has_hold_on(place.names())
}

// True if nothing has changed but what the windows have been told of one operation.
spec fn State.has_only_told(self, earlier: State, id: OperationId) -> Bool {
  identical(@tree, earlier.tree)
    and @has_same_others(earlier, id)
    and @keeps_unsent_lines(earlier)
    and identical(@submissions.get(id)?.operation, earlier.submissions.get(id)?.operation)
    and @is_stopped(id) == earlier.is_stopped(id)
}

spec fn Submission.is_like(self, earlier: Submission) -> Bool {
  identical(@order, earlier.order) and @operation.has_books_of(earlier.operation)
}

// No place is ever held by two operations that are running.
pub proof fn running_operations_are_apart(
  state: State,
  id: OperationId,
  other: OperationId,
  place: TreePath,
) {
  claim if state.is_running_on(id, place) and state.is_running_on(other, place) { id == other }

  if id != other and state.is_running_on(id, place) and state.is_running_on(other, place) {
    turns.turns_are_apart(
      state.turns.value,
      id,
      state.submissions.at(id).order.value,
      other,
      state.submissions.at(other).order.value,
    )
  }
}

// The tree may change where no running operation holds it, or where the actor does in its turn.
proof fn others_still_fit(state: State, tree: Tree, actor: OperationId?) {
  require every place: TreePath {
    tree.get(place) == state.tree.get(place)
      or (every id: OperationId { not state.is_running_on(id, place) })
      or (actor is some(id)
        and state.turns.has_turn(id)
        and state.submissions.get(id) is some(submission)
        and submission.order.has_hold_on(place.names()))
  }

  claim every id: OperationId {
    if id != actor and state.submissions.get(id)?.operation is some(operation) {
      operation.fits(tree)
    }
  } by {
    if id != actor
        and state.submissions.get(id) is some(submission)
        and submission.operation.has_started() {
      if actor is some(other)
          and state.turns.has_turn(other)
          and state.submissions.get(other) is some(acting) {
        turns.turns_are_apart(
          state.turns.value, id, submission.order.value, other, acting.order.value,
        )
      }

      still_fits(submission.operation, state.tree, tree)
    }
  }
}

// Whatever happens at a place that no running operation holds, they all still fit the tree.
proof fn free_places_may_change(state: State, place: TreePath) {
  require every id: OperationId { not state.is_running_on(id, place) }
  claim every tree: Tree {
    if every other: TreePath { other == place or tree.get(other) == state.tree.get(other) } {
      every id: OperationId {
        if state.submissions.get(id)?.operation is some(operation) { operation.fits(tree) }
      }
    }
  } by {
    others_still_fit(state, tree, none)
  }
}
