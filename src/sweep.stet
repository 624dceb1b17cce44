// The part of an operation that adds nothing to the tree: all of a discard, what's left after a
// cancel or an abort, and the end of a move. It deals with one place at a time, so it needs little
// memory however many there are.
part of operation

// Sweeps until its unsent lines fill `room` bytes.
fn Operation.sweep(edit self, edit tree: Tree, room: Int) {
  if @is_discarding() { @discard_places(edit tree, room) } else { @leave_places(tree, room) }
  if not @has_places_left() { @close_folders(edit tree, room) }
}

fn Operation.is_discarding(self) -> Bool { @order.action is :discard and @ending is :finished }

fn Operation.has_places_left(self) -> Bool {
  not @walk.is_over() or @names_reached < @order.names.size or @has_queued_sources()
}

// Returns a place whose contents have all been returned. It may be a source that isn't there.
fn Operation.next_place(edit self, tree: Tree) -> TreePath {
  if @walk.is_over() {
    source = @next_source()
    if tree.get(source) is not some(:folder) { return source }
    @walk = Walk.through(source)
  }

  @walk.next(tree)
}

fn Operation.next_source(edit self) -> TreePath {
  if @take_any_source() is some(source) {
    @cross_off(source)
    return source
  }

  @names_reached += 1
  @order.source(@names_reached - 1)
}

fn Operation.discard_places(edit self, edit tree: Tree, room: Int) {
  limit = @account.covered.entries() + max_jobs_per_step
  while @has_places_left() and @account.unsent_bytes < room and @account.covered.entries() < limit {
    place = @next_place(tree)
    match tree.get(place) {
      none => @account.add_missing(place)
      some(entry) => {
        tree.remove_leaf(place)
        @account.add(entry, Line { path: place, outcome: :discarded })
      }
    }
  }
}

// Accounts for places that stay as they are.
fn Operation.leave_places(edit self, tree: Tree, room: Int) {
  is_lost = @order.action is not :discard and not has_destination(@order, tree)
  while @has_places_left() and @account.unsent_bytes < room {
    place = @next_place(tree)
    match tree.get(place) {
      none => @account.add_missing(place)
      some(entry) if is_lost => @account.add(entry, failure(place, :no_destination))
      some(entry) => @account.add(entry, Line { path: place, outcome: :canceled })
    }
  }
}

// Accounts for the folders that a move has opened, and removes those that it has emptied.
fn Operation.close_folders(edit self, edit tree: Tree, room: Int) {
  while @account.unsent_bytes < room {
    Placement { source, target, choice } = @opened.pop_front() else break
    outcome: Outcome = if tree.remove_if_empty(source) { :moved } else { :partly_moved }
    @ledger = proof_only(Ledger { ..@ledger, opened: @ledger.opened.without(source) })
    @account.add(:folder, Line { path: source, outcome, target, choice })
  }
}
