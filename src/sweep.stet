// The part of an operation that adds nothing to the tree: all of a discard, what's left after a
// cancel or an abort, and the end of a move. It deals with one place at a time, so it needs little
// memory however many there are.
part of operation

// Sweeps until its unsent lines fill `room` bytes.
fn Operation.sweep(edit self, edit tree: Tree, room: Int) {
  while @can_sweep() and @account.unsent_bytes < room and not @is_finished() {
    if not @has_places_left() {
      @close_folder(edit tree)
    } else if @is_discarding() {
      @discard_place(edit tree, room)
    } else {
      @leave_place(tree, room)
    }
  }
}

fn Operation.is_discarding(self) -> Bool { @order.action is :discard and not @is_stopped() }

fn Operation.has_places_left(self) -> Bool {
  not @walk.is_over() or @names_reached < @order.names.size or @has_queued_sources()
}

// Returns a place whose contents have all been returned. It may be a source that isn't there.
fn Operation.next_place(edit self, tree: Tree, room: Int) -> TreePath {
  if @walk.is_over() {
    source = @next_source()
    if tree.get(source) is not some(:folder) { return source }
    @walk = Walk.through(source)
  }

  @walk.next(tree, room)
}

fn Operation.next_source(edit self) -> TreePath {
  if @take_any_source() is some(source) {
    @cross_off(source)
    return source
  }

  @names_reached += 1
  @order.source(@names_reached - 1)
}

fn Operation.discard_place(edit self, edit tree: Tree, room: Int) {
  place = @next_place(tree, room)
  entry = copy tree.get(place) else return @account.add_missing(place)
  @discards_left -= 1
  tree.remove_leaf(place)
  @account.add(entry, Line { path: place, outcome: :discarded })
}

// Accounts for a place that stays as it is.
fn Operation.leave_place(edit self, tree: Tree, room: Int) {
  place = @next_place(tree, room)
  entry = tree.get(place) else return @account.add_missing(place)
  if @order.action is :discard or has_destination(@order, tree) {
    @account.add(entry, Line { path: place, outcome: :canceled })
  } else {
    @account.add(entry, failure(place, :no_destination))
  }
}

// Accounts for a folder that a move has opened, and removes it if it has been emptied.
fn Operation.close_folder(edit self, edit tree: Tree) {
  Placement { source, target, choice } = @opened.pop_front() else panic("no folder is open")
  outcome: Outcome = if tree.remove_if_empty(source) { :moved } else { :partly_moved }
  @ledger = proof_only(Ledger { ..@ledger, opened: @ledger.opened.without(source) })
  @account.add(:folder, Line { path: source, outcome, target, choice })
}
