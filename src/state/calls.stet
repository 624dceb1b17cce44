// What each call does to the state.
part of state

const max_operations = 1000
const max_operations_per_window = 100

pub fn State.create(edit self, place: TreePath, entry: Entry) fails Refusal {
  require not place.is_trashed()

  // It overwrites nothing.
  claim every other: TreePath {
    @tree.get(other) == (old @tree).get(other) or (other == place and not (old @tree).has(place))
  }

  if @is_busy(place) { fail Refusal.busy }
  proof free_places_may_change(self, place)
  @tree.create(place, entry)
}

fn State.is_busy(self, place: TreePath) -> Bool {
  claim result or every id: OperationId { not @is_running_on(id, place) }

  @running_operations().any(id => @submissions.at(id).order.holds(place))
}

pub fn State.rename(edit self, source: TreePath, name: Name) fails Refusal {
  require not source.is_trashed()

  // **A rename changes just that one name,** and one that's refused changes nothing.
  claim identical(self, State { ..old self, tree: @tree })
  claim if fails { identical(self, old self) }
  claim if succeeds {
    any place: TreePath {
      place.is_renaming(source, name)
        and if place == source {
          identical(self, old self)
        } else {
          @tree.has_renamed(old @tree, source, place)
        }
    }
  }

  // Nothing changes under a running operation.
  claim every place: TreePath {
    every id: OperationId {
      if (old self).is_running_on(id, place) { @tree.get(place) == (old @tree).get(place) }
    }
  }

  // **What an accepted operation has named** isn't taken away, and nothing else is put there.
  claim every place: TreePath {
    every id: OperationId {
      if (old self).has_named(id, place) { @tree.get(place) == (old @tree).get(place) }
    }
  }

  target = @tree.check_rename(source, name)
  if target == source { return }
  if @is_partly_busy(source) or @is_partly_busy(target) { fail Refusal.busy }
  @tree.rename(source, target)
  proof others_still_fit(old self, @tree, none)
}

fn State.is_partly_busy(self, top: TreePath) -> Bool {
  claim result or every place: TreePath {
    every id: OperationId { not (place.is_in(top) and @is_running_on(id, place)) }
  }

  claim result or every place: TreePath {
    every id: OperationId { not (place.is_in(top) and @has_named(id, place)) }
  }

  @operations().any(id => @submissions.at(id).order.names_part_of(top)) or @is_busy(top)
}

fn State.running_operations(self) -> List<OperationId> {
  claim every id: OperationId {
    if @submissions.get(id) is some(each) and each.operation.has_started() { result.has(id) }
  }

  @submissions.keys_where((_, each) => each.operation.has_started())
}

// A batch exists while its trash is waiting or running, and for as long as it has items.
pub fn State.batch(self, id: BatchId) -> Frozen<Batch> fails Refusal {
  if @submissions.get(id)?.order is some(order) and order.is_trash() {
    return order.batch else panic("a trash has no batch")
  }

  @tree.batches.get(id) else fail Refusal.no_such_batch
}

// Returns the number that `submit` will give next.
pub fn State.next_operation(self) -> OperationId { @turns.next_id() }

pub fn State.submit(edit self, edit tx: Tx, window: WindowId, order: Frozen<Order>) -> Accepted
    fails Refusal {
  if @submissions.size() >= max_operations { fail Refusal.server_full }
  if @submissions.count((_, each) => each.window == window) >= max_operations_per_window {
    fail Refusal.too_many_operations
  }

  id = @turns.edit_value(turns => turns.join(order))
  @submissions.put(id, Submission { window, order, operation: Operation(order, proof_only(@tree)) })
  tx.wake_all(operation_added)
  Accepted { operation: id, waits_for: @turns.waits_for(id) }
}

pub fn State.answer(edit self, edit tx: Tx, window: WindowId, answer: Answer) fails Refusal {
  // **An answer,** with or without "apply to all", reaches only the operation that asked, and only
  // from that operation's own window.
  claim every other: OperationId {
    other == answer.operation or identical(@submissions.get(other), (old @submissions).get(other))
  }

  claim before Operation.answer(_, number, choice, apply_to_all) {
    number == answer.question and choice == answer.choice and apply_to_all == answer.apply_to_all
  }

  claim identical(@tree, old @tree)
  claim if succeeds { (old @submissions).get(answer.operation)?.window == window }

  @check_owner(window, answer.operation)
  edit operation = @submissions.at_to_edit(answer.operation).operation
  operation.answer(answer.question, answer.choice, answer.apply_to_all)
  @ask_new_question(edit tx, answer.operation)
}

// One that's still waiting ends at once, if its account and its window's unsent ones fit in
// `budget` bytes. Otherwise it keeps its place, and gives its account when its turn comes.
pub fn State.cancel(edit self, edit tx: Tx, window: WindowId, id: OperationId, budget: Int)
    fails Refusal {
  // **Its own window can always cancel an operation,** whatever the budget, and no other can.
  spec is_own = (old @submissions).get(id)?.window == window
  claim succeeds == is_own
  claim (fails :no_such_operation) == not is_own
  claim if succeeds { @has_same_others(old self, id) } else { identical(self, old self) }

  // It's then stopped, and keeps any turn that it had. One that was waiting may have ended instead.
  claim if succeeds {
    @is_stopped(id) or not ((old @turns).has_turn(id) or @submissions.has(id))
  }

  @check_owner(window, id)
  @stop(edit tx, id, :canceled, budget)
  if @turns.is_due(id) { return }

  // Others may be changing its sources, so its account can't be written a part at a time.
  budget_left = budget - @outboxes.at(window).account_bytes
  withdrawn = @submissions.at(id).operation.with_whole_account(@tree, budget_left) else return
  @end(edit tx, id, withdrawn)
}

pub fn State.check_owner(self, window: WindowId, id: OperationId) fails Refusal {
  if @submissions.get(id)?.window != window { fail Refusal.no_such_operation }
}
