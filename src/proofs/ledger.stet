// Each thing that an operation does keeps its ledger in balance.
part of ledger

pub proof fn starting(ledger: Ledger, lines: Lines) {
  require ledger.has_counted(lines, SpecSet<Name>()), not ledger.order.from.holds_shelves()
  claim ledger.balances(lines, ledger.found)

  prove every place: TreePath {
    if lines.has(place) { ledger.is_owed(place) }
  }

  prove ledger.has_each_once(lines)
  prove ledger.has_targets_apart()
  prove ledger.has_targets_clear(ledger.found)
}

// A pending source is as it was found, and has no lines yet.
pub proof fn pending_is_untouched(ledger: Ledger, lines: Lines, tree: Tree, source: TreePath) {
  require ledger.balances(lines, tree), ledger.pending.has(source)
  claim tree.has(source)
    and tree.get(source) == ledger.found.get(source)
    and not ledger.opened.has(source)
  claim every place: TreePath {
    if place.is_in(source) {
      not lines.has(place) and (place == source or not ledger.pending.has(place))
    }
  }

  claim if ledger.order.action is not :discard
      and ledger.pending.get(source) is some(target)
      and tree.has(target) {
    tree.get(target) == ledger.found.get(target)
  }
}

pub proof fn lines_are_true(ledger: Ledger, lines: Lines, tree: Tree) {
  require ledger.balances(lines, tree)
  claim ledger.has_only_true_lines(lines, tree)
}

pub proof fn trash_is_kept(ledger: Ledger, before: Tree, tree: Tree) {
  require ledger.confines(before, tree)
  claim keeps_trash(ledger.order, before, tree)
}

// Others may change whatever the order doesn't hold.
pub proof fn changing_elsewhere(ledger: Ledger, lines: Lines, before: Tree, tree: Tree) {
  require ledger.balances(lines, before)
  require every place: TreePath {
    if ledger.order.has_hold_on(place.names()) { tree.get(place) == before.get(place) }
  }

  claim ledger.balances(lines, tree)

  prove ledger.has_sources_intact(tree)
  prove ledger.has_targets_clear(tree)
  prove ledger.has_true_lines(lines, tree)
}

// A source is skipped or fails.
pub proof fn leaving(ledger: Ledger, earlier: Lines, lines: Lines, tree: Tree, top: Line) {
  require ledger.balances(earlier, tree), ledger.pending.has(top.path)
  require top.outcome is :skipped | :failed, has_added(lines, earlier, tree, top)

  spec next = ledger.without_job(top.path)
  claim next.balances(lines, tree) and ledger.allows(earlier, tree, lines, tree)

  prove next.has_each_once(lines)
  prove next.has_targets_apart()
  prove next.has_true_lines(lines, tree)
}

pub proof fn transferring(
  ledger: Ledger,
  earlier: Lines,
  before: Tree,
  lines: Lines,
  tree: Tree,
  top: Line,
  target: TreePath,
) {
  spec source = top.path
  spec is_move = ledger.order.is_move()

  require ledger.balances(earlier, before),
    ledger.pending.get(source) == target,
    ledger.order.action is not :discard
  require top.target == target,
    top.outcome == ledger.arrival_outcome(),
    has_added(lines, earlier, before, top)
  require not before.has(target)
    or (top.choice is some(:replace) and ledger.may_clear(target) and not ledger.order.is_trash())
  require every place: TreePath {
    every arrival: TreePath {
      if arrival.is_image(place, source, target) { tree.get(arrival) == before.get(place) }
    }
  }

  require every place: TreePath {
    place.is_in(target)
      or tree.get(place) == if is_move and place.is_in(source) { none } else { before.get(place) }
  }

  spec next = ledger.without_job(source)
  claim next.balances(lines, tree) and ledger.allows(earlier, before, lines, tree)

  // No source is harmed by what happens at the target.
  prove every place: TreePath {
    if place.is_in(target) and before.has(place) { not ledger.order.has_in_sources(place) }
  }

  prove every other: TreePath {
    if ledger.pending.has(other) { not other.is_in(target) and not target.is_in(other) }
  }

  prove every place: TreePath {
    (if place.is_in(target) { ledger.order.has_in_destination(place) })
      and if place.is_in(source) {
        ledger.order.has_in_sources(place)
          and before.get(place) == ledger.found.get(place)
          and not earlier.has(place)
      }
  }

  prove every place: TreePath {
    if earlier.get(place) is some(line) { ledger.is_true(line, tree) }
  }

  prove every place: TreePath {
    if place.is_in(source) and lines.get(place) is some(line) { ledger.is_true(line, tree) }
  }

  prove ledger.confines(before, tree)
  prove ledger.explains_losses(lines, before, tree)
  prove next.has_each_once(lines)
  prove next.has_sources_intact(tree)
  prove next.has_targets_clear(tree)
  prove next.has_true_lines(lines, tree)
}

// "Keep both" picks a free name, which the source of that name (the rival) doesn't need.
pub proof fn keeping_both(
  ledger: Ledger,
  lines: Lines,
  tree: Tree,
  source: TreePath,
  target: TreePath,
  rival: TreePath,
) {
  require ledger.balances(lines, tree), ledger.order.action is :copy_into(_) | :move_into(_)
  require ledger.pending.get(source) is some(taken) and target.is_beside(taken),
    not tree.has(target)
  require rival.is_beside(source),
    rival.has_name_of(target),
    not (tree.has(rival) and ledger.order.has_in_sources(rival))
  require every other: TreePath {
    if other != source and ledger.pending.get(other) is some(its) { its.has_name_of(other) }
  }

  spec next = ledger.with_job(source, target)
  claim next.balances(lines, tree)

  spec usual = ledger.pending[source]
  path.siblings(target, usual)
  prove every other: TreePath { other == source or ledger.pending.get(other) != target }
  prove ledger.order.has_in_destination(target)
  prove every place: TreePath {
    if place.is_in(target) { not tree.has(place) }
  }

  prove every other: TreePath {
    if other != source and ledger.pending.get(other) is some(its) {
      not its.is_in(target) and not target.is_in(its)
    }
  }

  prove every other: TreePath {
    if ledger.pending.has(other) { not target.is_in(other) }
  }

  prove next.has_each_once(lines)
  prove next.has_targets_apart()
  prove next.has_targets_clear(tree)
  prove next.has_true_lines(lines, tree)
}

// A folder's contents become jobs. A copy gives the folder its line now, and the others at the end.
pub proof fn opening(
  ledger: Ledger,
  earlier: Lines,
  before: Tree,
  next: Ledger,
  lines: Lines,
  tree: Tree,
  folder: TreePath,
  target: TreePath,
  children: [TreePath],
) {
  require ledger.balances(earlier, before),
    ledger.pending.get(folder) == target,
    before.get(folder) is some(:folder)
  require tree.has_contents(folder, children)
  require identical(next.order, ledger.order), identical(next.found, ledger.found)
  require next.has_jobs_for(children, ledger.without_job(folder), folder, target)
  require every place: TreePath {
    place == folder
      or (lines.get(place) == earlier.get(place)
        and next.opened.has(place) == ledger.opened.has(place))
  }

  require match lines.get(folder) {
    some(line) => line.path == folder and line.kind is some(:folder) and not next.opened.has(folder)
    none => next.opened.has(folder)
  }

  require ledger.is_ready_to_open(before, tree, target)
  claim next.balances(lines, tree) and ledger.allows(earlier, before, lines, tree)

  prove every other: TreePath {
    if ledger.pending.has(other) { not target.is_in(other) }
  }

  prove every child in children {
    next.pending.get(child) is some(image)
      and image.is_child_of(target)
      and image.has_name_of(child)
  } by {
    path.child_image(child, next.pending[child], folder, target)
  }

  prove every source: TreePath {
    if next.pending.get(source) is some(its) {
      (source.is_child_of(folder) and its.is_child_of(target) and its.has_name_of(source))
        or (source != folder and ledger.pending.get(source) == its)
    }
  }

  prove every child: TreePath {
    if child.is_child_of(target) {
      (every above: TreePath {
        child.is_in(above) == (above == child or target.is_in(above))
      })
        and every other: TreePath {
          child.is_beside(other) == other.is_child_of(target)
            and other.is_beside(child) == other.is_child_of(target)
        }
    }
  } by {
    path.around_child(child, target)
  }

  prove next.has_each_once(lines)
  prove next.has_sources_intact(tree)
  prove next.has_targets_apart()
  prove next.has_targets_clear(tree)
  prove next.has_true_lines(lines, tree)
}
