// The part of an operation that adds nothing to the tree: all of a discard, what's left after a
// cancel or an abort, and the end of a move. It deals with one place at a time, so it needs little
// memory however many there are.
part of operation

fn Operation.begin_sweep(edit self, tree: ProofOnly<Tree>) {
  proved require @fits(tree) and @has_started()
  claim @as_sweep().balances(@account.by_path, tree)
  claim identical(self, Operation { ..old self, stage: :sweeping })

  proof if @stage is :doing_jobs {
    ledger.sweeping_the_rest(@as_sweep(), @account.by_path, tree)
  }

  @stage = :sweeping
}

// Sweeps until its unsent lines fill `budget` bytes.
fn Operation.sweep(edit self, edit tree: Tree, budget: Int) {
  proved require @fits(tree)
  claim @fits(tree) and @follows(old self, old tree, tree)
  claim if @is_stopped() { has_same_files(tree, old tree) }

  while @can_sweep() and @account.unsent_bytes < budget and not @is_finished() {
    invariant @fits(tree) and @follows(old self, old tree, tree)

    // Only `discard_place` removes files, and a stopped sweep never calls it.
    invariant if @is_stopped() { has_same_files(tree, old tree) }

    if not @has_places_left() {
      @close_folder(edit tree)
    } else if @is_discarding() {
      @discard_place(edit tree, budget)
    } else {
      @leave_place(tree, budget)
    }
  }
}

fn Operation.is_discarding(self) -> Bool { @order.action is :discard and not @is_stopped() }

fn Operation.has_places_left(self) -> Bool {
  not @walk.is_over() or @names_reached < @order.names.size or @has_queued_sources()
}

// Begins to walk the next source, unless it's still in the last one.
fn Operation.find_source(edit self, tree: ProofOnly<Tree>) {
  proved require @fits(tree) and @stage is :sweeping
  claim @fits(tree) and not @walk.is_over()

  if not @walk.is_over() { return }
  if @take_any_source() is some(source) {
    @walk_job(tree, source)
  } else {
    source = @order.source(@names_reached)
    @walk = Walk.through(source)
    @names_reached += 1
    proof ledger.entering_name((old self).as_sweep(), @as_sweep(), @account.by_path, tree, source)
  }
}

fn Operation.walk_job(edit self, tree: ProofOnly<Tree>, source: TreePath) {
  proved require @stage is :sweeping and @as_sweep().balances(@account.by_path, tree)
  proved require @walk.is_over() and @in_hand == source and @underway is none
  claim @fits(tree) and not @walk.is_over()

  @walk = Walk.through(source)
  @cross_off(source)
  proof ledger.entering_job((old self).as_sweep(), @as_sweep(), @account.by_path, tree, source)
}

// Emptying a trash goes through many batches, and its order has none.
fn Operation.batch_at(self, place: TreePath, tree: Tree) -> Frozen<Batch>? {
  @order.batch else tree.batch_at(place)
}

fn Operation.discard_place(edit self, edit tree: Tree, budget: Int) {
  proved require @fits(tree) and @stage is :sweeping and @order.action is :discard
  claim @fits(tree) and @follows(old self, old tree, tree)

  @find_source(proof_only(tree))
  spec before = @as_sweep()
  place = @walk.next(tree, budget)
  spec reached = place
  proof ledger.ahead_is_untouched(before, @account.by_path, tree, place)
  batch = @batch_at(place, tree)
  if tree.has(place) {
    entry = tree.at(place)
    tree.remove_leaf(place)
    @account.add(entry, Line { path: place, outcome: :discarded, batch })
    @discards_left -= 1
  } else if not place.is_shelf() {
    @account.add_missing(place, batch)
  }

  proof ledger.passing(
    before,
    @walk,
    (old @account).by_path,
    old tree,
    @account.by_path,
    tree,
    reached,
  )
}

// Accounts for a place that stays as it is.
fn Operation.leave_place(edit self, tree: Tree, budget: Int) {
  proved require @fits(tree) and @stage is :sweeping
  claim @fits(tree) and @follows(old self, tree, tree)

  @find_source(proof_only(tree))
  spec before = @as_sweep()
  place = @walk.next(tree, budget)
  spec reached = place
  proof ledger.ahead_is_untouched(before, @account.by_path, tree, place)
  is_lost = @order.action is not :discard and not has_destination(@order, tree)
  batch = @batch_at(place, tree)
  match tree.get(place) {
    none => if not place.is_shelf() { @account.add_missing(place, batch) }
    some(entry) if is_lost => @account.add(entry, failure(place, :no_destination, batch))
    some(entry) => @account.add(entry, Line { path: place, outcome: :canceled, batch })
  }

  proof ledger.passing(before, @walk, (old @account).by_path, tree, @account.by_path, tree, reached)
}

// Accounts for a folder that a move has opened, and removes it if it has been emptied.
fn Operation.close_folder(edit self, edit tree: Tree) {
  proved require @fits(tree) and @stage is :sweeping
  claim @fits(tree) and @follows(old self, old tree, tree) and has_same_files(tree, old tree)

  Placement { source, target, choice } = @opened.pop_front() else panic("no folder is open")
  @ledger = proof_only(Ledger { ..@ledger, opened: @ledger.opened.without(source) })
  outcome: Outcome = if tree.remove_if_empty(source) {
    outcome_on_arrival(@order)
  } else {
    :partly_moved
  }

  line = Line { path: source, kind: :folder, outcome, target, choice, batch: @order.batch }
  proof ledger.closing((old self).as_sweep(), @account.by_path, old tree, tree, line)
  @account.add(:folder, line)
}
