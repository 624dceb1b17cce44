// Opening a window, and closing it.
part of state

pub fn State.open_window(edit self) -> WindowId {
  @windows_opened += 1
  window = WindowId(@windows_opened)
  @outboxes.put(window, Outbox {})
  window
}

// Cancels the window's operations too, since nobody is left to answer for them. First it removes
// the folders that they've emptied, about `budget` bytes' worth in a call. Returns true once it's
// closed.
pub fn State.close_window(edit self, window: WindowId, budget: Int) -> Bool {
  claim every id: OperationId {
    if (old @submissions).get(id)?.window == window {
      not (result and @submissions.has(id))
    } else {
      identical(@submissions.get(id), (old @submissions).get(id))
    }
  }

  claim @spares_trash(old self, window)

  ids = @operations_of(window)
  for done, id in ids {
    invariant @spares_trash(old self, window)
    invariant every each: OperationId {
      identical(
        @submissions.get(each),
        if ids[..done].has(each) { none } else { (old @submissions).get(each) },
      )
    }

    if not @abandon(id, budget) { return false }
  }

  @outboxes.remove(window)
  true
}

// True if whatever was in the trash still is, apart from the sources of this window's operations.
spec fn State.spares_trash(self, earlier: State, window: WindowId) -> Bool {
  every place: TreePath {
    if place.is_trashed()
        and earlier.tree.has(place)
        and @tree.get(place) != earlier.tree.get(place) {
      any id: OperationId {
        earlier.submissions.get(id)?.window == window and earlier.is_source_of(id, place)
      }
    }
  }
}

// Returns true once it's gone.
fn State.abandon(edit self, id: OperationId, budget: Int) -> Bool {
  claim has_same_files(@tree, old @tree) and @has_same_others(old self, id)
  claim if result { not @submissions.has(id) } else { @is_stopped(id) }
  claim (old @submissions).get(id) is some(submission)
    and keeps_trash(submission.order, old @tree, @tree)

  if @submissions.at(id).operation.has_started() {
    edit operation = @submissions.at_to_edit(id).operation
    has_folders = operation.has_opened_folders()
    spec books = operation.ledger
    operation.abandon(edit @tree, budget)

    proof ledger.trash_is_kept(books, old @tree, @tree)
    proof others_still_fit(old self, @tree, id)
    if has_folders { return false }
  }

  @forget(id)
  true
}

fn State.operations_of(self, window: WindowId) -> List<OperationId> {
  claim every id in result { @submissions.get(id)?.window == window }
  claim every id: OperationId {
    if @submissions.get(id)?.window == window { result.has(id) }
  }

  @submissions.keys_where((_, each) => each.window == window)
}
