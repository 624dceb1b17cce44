// Each thing that a sweep does keeps it in balance.
part of ledger

pub proof fn sweeping_everything(sweep: Sweep, lines: Lines) {
  require sweep.names_reached == 0, sweep.ledger.is_idle()
  require every place: TreePath {
    not (lines.has(place) or sweep.ledger.opened.has(place) or sweep.walk.has_ahead(place))
  }

  claim sweep.balances(lines, sweep.ledger.found)
}

// It takes over from the jobs.
pub proof fn sweeping_the_rest(sweep: Sweep, lines: Lines, tree: Tree) {
  require sweep.ledger.balances(lines, tree), sweep.names_reached == sweep.ledger.order.names.size
  require every place: TreePath { not sweep.walk.has_ahead(place) }
  claim sweep.balances(lines, tree)

  prove sweep.ledger.has_each_once(lines) and sweep.ledger.has_sources_intact(tree)
  prove sweep.has_each_once(lines)
  prove sweep.has_rest_intact(tree)
}

pub proof fn swept_lines_are_true(sweep: Sweep, lines: Lines, tree: Tree) {
  require sweep.balances(lines, tree)
  claim sweep.ledger.has_only_true_lines(lines, tree)
  claim if sweep.ledger.is_idle() and sweep.names_reached >= sweep.ledger.order.names.size {
    every place: TreePath {
      lines.has(place)
        or sweep.ledger.opened.has(place)
        or sweep.walk.has_ahead(place)
        or not sweep.ledger.is_owed(place)
    }
  }
}

pub proof fn ahead_is_untouched(sweep: Sweep, lines: Lines, tree: Tree, place: TreePath) {
  require sweep.balances(lines, tree), sweep.walk.has_ahead(place)
  claim not lines.has(place) and tree.get(place) == sweep.ledger.found.get(place)
}

pub proof fn changing_beside_sweep(sweep: Sweep, lines: Lines, before: Tree, tree: Tree) {
  require sweep.balances(lines, before)
  require every place: TreePath {
    if sweep.ledger.order.has_hold_on(place.names()) { tree.get(place) == before.get(place) }
  }

  claim sweep.balances(lines, tree)

  prove sweep.has_rest_intact(tree)
}

// True if the last walk was over, and the next is about to go through `source`.
spec fn Sweep.enters(self, earlier: Sweep, source: TreePath) -> Bool {
  every place: TreePath {
    not earlier.walk.has_ahead(place)
      and @walk.has_ahead(place) == place.is_in(source)
      and @walk.is_inside(place) == (place == source)
  }
}

pub proof fn entering_job(sweep: Sweep, next: Sweep, lines: Lines, tree: Tree, source: TreePath) {
  require sweep.balances(lines, tree), sweep.ledger.pending.has(source), next.enters(sweep, source)
  require identical(next.ledger, sweep.ledger.without_job(source)),
    next.names_reached == sweep.names_reached
  claim next.balances(lines, tree)

  prove sweep.has_each_once(lines) and sweep.has_rest_intact(tree)
  prove every place: TreePath {
    Int(sweep.ledger.has_pending_above(place))
      == Int(next.ledger.has_pending_above(place)) + Int(place.is_in(source))
  }

  entering(sweep, next, lines, tree, source)
}

pub proof fn entering_name(sweep: Sweep, next: Sweep, lines: Lines, tree: Tree, source: TreePath) {
  spec order = sweep.ledger.order

  require sweep.balances(lines, tree), order.has_source(source), next.enters(sweep, source)
  require identical(next.ledger, sweep.ledger),
    every place: TreePath {
      Int(order.has_in_sources_from(sweep.names_reached, place))
        == Int(place.is_in(source)) + Int(order.has_in_sources_from(next.names_reached, place))
    }

  claim next.balances(lines, tree)

  entering(sweep, next, lines, tree, source)
}

proof fn entering(sweep: Sweep, next: Sweep, lines: Lines, tree: Tree, source: TreePath) {
  require sweep.balances(lines, tree), next.enters(sweep, source)
  require sweep.ledger.is_owed(source) or sweep.ledger.order.has_source(source)
  require identical(next.ledger, Ledger { ..sweep.ledger, pending: next.ledger.pending })
  require every place: TreePath {
    next.times_ahead(place) == sweep.times_ahead(place)
      and (sweep.ledger.pending.has(place) or not next.ledger.pending.has(place))
  }

  claim next.balances(lines, tree)

  prove sweep.has_each_once(lines) and sweep.has_rest_intact(tree)
  prove every place: TreePath {
    if place.is_in(source) and sweep.ledger.order.has_source(place) { place == source }
  }

  prove next.has_each_once(lines)
  prove next.has_rest_intact(tree)
}

// The walk reaches a place, which is discarded or left as it is. A shelf gets no line.
pub proof fn passing(
  sweep: Sweep,
  walk: Walk,
  earlier: Lines,
  before: Tree,
  lines: Lines,
  tree: Tree,
  reached: TreePath,
) {
  require sweep.balances(earlier, before), walk.has_reached(sweep.walk, before, reached)
  require every place: TreePath {
    place == reached
      or (lines.get(place) == earlier.get(place) and tree.get(place) == before.get(place))
  }

  require match lines.get(reached) {
    some(line) => line.path == reached
      and line.kind == before.kind_at(reached)
      and not reached.is_shelf()
      and if line.outcome is :discarded {
        sweep.ledger.order.action is :discard and not tree.has(reached)
      } else {
        line.outcome is :canceled | :failed and tree.get(reached) == before.get(reached)
      }
    none => reached.is_shelf()
  }

  spec next = Sweep { ..sweep, walk }
  claim next.balances(lines, tree) and sweep.ledger.allows(earlier, before, lines, tree)

  prove sweep.has_each_once(earlier) and sweep.has_rest_intact(before)
  prove sweep.ledger.is_owed(reached) != reached.is_shelf() and not earlier.has(reached)
  prove next.has_each_once(lines)
  prove next.has_rest_intact(tree)
  prove next.ledger.has_only_true_lines(lines, tree)
}

// An opened folder gets its line, and is removed if it's empty.
pub proof fn closing(sweep: Sweep, earlier: Lines, before: Tree, tree: Tree, line: Line) {
  spec ledger = sweep.ledger

  require sweep.balances(earlier, before), ledger.opened.has(line.path), ledger.order.is_move()
  require every place: TreePath { place == line.path or tree.get(place) == before.get(place) }
  require before.get(line.path) is some(:folder), tree.file_at(line.path) is none
  require line.kind is some(:folder)

  spec next = Sweep {
    ..sweep,
    ledger: Ledger { ..ledger, opened: ledger.opened.without(line.path) },
  }

  spec lines = earlier.with_entry(line.path, line)
  claim not earlier.has(line.path)
  claim next.balances(lines, tree) and ledger.allows(earlier, before, lines, tree)

  prove sweep.has_each_once(earlier) and sweep.has_rest_intact(before)
  prove next.has_each_once(lines)
  prove next.has_rest_intact(tree)
  prove next.ledger.has_only_true_lines(lines, tree)
}
