// What the proofs know of an operation: the tree as it found it, and where each source has got to.
// None of this is compiled. Each thing that an operation can do has a lemma in proofs/.
part proofs/ledger, proofs/sweep

import ./account { Line, Lines, Outcome, has_added }
import ./order { Order }
import ./path { Name, TreePath }
import ./tree { Tree }
import ./walk { Walk }

pub spec data Ledger {
  order: Order,
  found: Tree,  // the tree when the operation was counted
  // The sources that are yet to be dealt with, each with its target.
  pending: SpecMap<TreePath, TreePath> = SpecMap<TreePath, TreePath>(),
  opened: SpecSet<TreePath> = SpecSet<TreePath>(),  // the folders that get their lines at the end
}

// ## The rules

// True if the account owes this place a line: it was in the sources, or was asked for by name. The
// shelf that `empty_trash` names gets none.
pub spec fn Ledger.is_owed(self, place: TreePath) -> Bool {
  @order.has_in_sources(place)
    and (@found.has(place) or (@order.has_source(place) and not @order.from.holds_shelves()))
}

// True if a line says what was at its path, and for a file, where that file is now.
pub spec fn Ledger.is_true(self, line: Line, tree: Tree) -> Bool {
  line.kind == @found.kind_at(line.path)
    and if @found.file_at(line.path) is some(file) {
      is_at_source = tree.get(line.path) == file
      is_at_target = line.target is some(target)
        and @order.has_in_destination(target)
        and tree.get(target) == file

      // When a folder is merged into its parent, another file may arrive where one has left.
      has_left = not tree.has(line.path) or @order.has_in_destination(line.path)
      match line.outcome {
        :copied => @order.action is :copy_into(_) and is_at_source and is_at_target
        :moved | :trashed | :restored =>
          line.outcome == @arrival_outcome() and has_left and is_at_target
        :discarded => @order.action is :discard and has_left
        :skipped | :canceled | :failed => is_at_source
        :partly_moved => false
      }
    }
}

pub spec fn Ledger.arrival_outcome(self) -> Outcome? {
  match @order.action {
    :copy_into(_) => :copied
    :move_into(_) => if @order.from.is_trashed() { :restored } else { :moved }
    :trash_into(_) => :trashed
    :discard => none
  }
}

pub spec fn Ledger.has_only_true_lines(self, lines: Lines, tree: Tree) -> Bool {
  every place: TreePath {
    if lines.get(place) is some(line) {
      line.path == place and @is_owed(place) and @is_true(line, tree)
    }
  }
}

// True if the only files that have gone or changed are those that the lines tell of.
pub spec fn Ledger.explains_losses(self, lines: Lines, before: Tree, tree: Tree) -> Bool {
  every place: TreePath {
    if before.file_at(place) is some(file) and tree.get(place) != file {
      (@found.get(place) == file
          and lines.get(place) is some(line)
          and line.outcome is :moved | :trashed | :restored | :discarded)
        or any source: TreePath { has_replaced(lines, source, place) }
    }
  }
}

pub spec fn has_replaced(lines: Lines, source: TreePath, place: TreePath) -> Bool {
  lines.get(source) is some(line)
    and line.choice is some(:replace)
    and line.target is some(target)
    and place.is_in(target)
}

// True if nothing has changed but what the order may change.
pub spec fn Ledger.confines(self, before: Tree, tree: Tree) -> Bool {
  every place: TreePath {
    @may_change(place, before) or tree.get(place) == before.get(place)
  }
}

spec fn Ledger.may_change(self, place: TreePath, before: Tree) -> Bool {
  @order.has_hold_on(place.names()) and not (@spares(place) and before.has(place))
}

// A copy changes none of its sources, and a trash nothing that's already in the trash.
spec fn Ledger.spares(self, place: TreePath) -> Bool {
  @order.copies(place) or (@order.is_trash() and not @order.has_in_sources(place))
}

// True if all that was in the trash is as it was, apart from the order's own sources.
pub spec fn keeps_trash(order: Order, before: Tree, tree: Tree) -> Bool {
  every place: TreePath {
    if place.is_trashed() and before.has(place) and not order.has_in_sources(place) {
      tree.get(place) == before.get(place)
    }
  }
}

// True if an operation may go from the first lines and tree to the second.
pub spec fn Ledger.allows(self, earlier: Lines, before: Tree, lines: Lines, tree: Tree) -> Bool {
  @confines(before, tree) and @explains_losses(lines, before, tree) and every place: TreePath {
    not earlier.has(place) or lines.get(place) == earlier.get(place)
  }
}

// ## What holds between jobs

pub spec fn Ledger.balances(self, lines: Lines, tree: Tree) -> Bool {
  opaque
  @has_each_once(lines)
    and @has_sources_intact(tree)
    and @has_targets_apart()
    and @has_targets_clear(tree)
    and @has_true_lines(lines, tree)
}

// Whatever is owed a line has one, or is opened, or is under a pending source, and only one of
// those.
spec fn Ledger.has_each_once(self, lines: Lines) -> Bool {
  opaque
  (every place: TreePath {
    if @is_owed(place) {
      lines.has(place)
        or @opened.has(place)
        or any source: TreePath { @pending.has(source) and place.is_in(source) }
    } else {
      not lines.has(place) and not @opened.has(place)
    }
  })
    and (every place: TreePath {
      if @opened.has(place) { not lines.has(place) and @found.get(place) is some(:folder) }
    })
    and every source: TreePath {
      every place: TreePath {
        if @pending.has(source) and place.is_in(source) {
          not lines.has(place)
            and not @opened.has(place)
            and (place == source or not @pending.has(place))
        }
      }
    }
}

spec fn Ledger.has_sources_intact(self, tree: Tree) -> Bool {
  opaque
  every source: TreePath {
    if @pending.has(source) {
      @order.has_in_sources(source) and tree.has(source) and every place: TreePath {
        if place.is_in(source) { tree.get(place) == @found.get(place) }
      }
    }
  }
}

// No target is in another or below a pending source, and each folder is filled from just one.
spec fn Ledger.has_targets_apart(self) -> Bool {
  opaque
  if @order.action.destination() is some(into) {
    every source: TreePath {
      if @pending.get(source) is some(target) {
        target.is_in(into)
          and target != into
          and @order.has_in_destination(target)
          and every other: TreePath {
            if @pending.get(other) is some(other_target) {
              (source == other or not target.is_in(other_target))
                and (target == other or not target.is_in(other))
                and (source.is_beside(other) or not target.is_beside(other_target))
            }
          }
      }
    }
  }
}

// A target's folders are there, and whatever is in its way was there from the start.
spec fn Ledger.has_targets_clear(self, tree: Tree) -> Bool {
  opaque
  every source: TreePath {
    every place: TreePath {
      if @order.action is not :discard and @pending.get(source) is some(target) {
        (if target.is_in(place) and target != place and @order.has_in_destination(place) {
          tree.has(place)
        }) and if place.is_in(target) and tree.has(place) { tree.get(place) == @found.get(place) }
      }
    }
  }
}

// Each line is true, and a file that has arrived is out of the way of the jobs to come.
spec fn Ledger.has_true_lines(self, lines: Lines, tree: Tree) -> Bool {
  opaque
  every place: TreePath {
    if lines.get(place) is some(line) {
      line.path == place
        and @is_true(line, tree)
        and if line.outcome is :copied | :moved | :trashed | :restored
            and line.kind is some(:file)
            and line.target is some(arrival) {
              @order.has_in_destination(arrival) and every source: TreePath {
                if @pending.get(source) is some(target) {
                  not arrival.is_in(source) and not arrival.is_in(target)
                }
              }
            }
    }
  }
}

// ## What holds during a sweep

pub spec data Sweep { ledger: Ledger, walk: Walk, names_reached: Int }

pub spec fn Sweep.balances(self, lines: Lines, tree: Tree) -> Bool {
  opaque
  @has_each_once(lines) and @has_rest_intact(tree) and @ledger.has_only_true_lines(lines, tree)
}

// Counts the ways in which it has yet to come to a place.
spec fn Sweep.times_ahead(self, place: TreePath) -> Int {
  Int(@walk.has_ahead(place))
    + Int(@ledger.order.has_in_sources_from(@names_reached, place))
    + Int(@ledger.has_pending_above(place))
}

spec fn Ledger.has_pending_above(self, place: TreePath) -> Bool {
  any source: TreePath { @pending.has(source) and place.is_in(source) }
}

// Whatever is owed a line has one, or is opened, or is still ahead, and only one of those.
spec fn Sweep.has_each_once(self, lines: Lines) -> Bool {
  opaque
  (every place: TreePath {
    spec times = Int(lines.has(place)) + Int(@ledger.opened.has(place)) + @times_ahead(place)
    times <= 1
      and (times == 1 or not @ledger.is_owed(place))
      and if @ledger.opened.has(place) {
        @ledger.is_owed(place) and @ledger.found.get(place) is some(:folder)
      }
  })
    and every source: TreePath {
      if @ledger.pending.has(source) {
        @ledger.is_owed(source) and every other: TreePath {
          other == source or not (@ledger.pending.has(other) and other.is_in(source))
        }
      }
    }
}

// What's ahead is as it was found, and the walk will reach just what's owed a line.
spec fn Sweep.has_rest_intact(self, tree: Tree) -> Bool {
  opaque
  every place: TreePath {
    (if @times_ahead(place) > 0 {
      @ledger.order.has_in_sources(place) and tree.get(place) == @ledger.found.get(place)
    }) and if @walk.has_ahead(place) { @walk.will_reach(place, tree) == @ledger.is_owed(place) }
  }
}

// ## Its changes

pub spec fn Ledger.with_job(self, source: TreePath, target: TreePath) -> Ledger {
  Ledger { ..self, pending: @pending.with_entry(source, target) }
}

pub spec fn Ledger.without_job(self, source: TreePath) -> Ledger {
  Ledger { ..self, pending: @pending.without(source) }
}

pub spec fn Ledger.is_idle(self) -> Bool {
  every source: TreePath { not @pending.has(source) }
}

// True if replacing this place can't touch a source.
pub spec fn Ledger.may_clear(self, target: TreePath) -> Bool {
  not @order.has_in_sources(target) and not @order.from.is_in(target)
}

// True if it has a job for each of a folder's children, as well as the earlier jobs.
pub spec fn Ledger.has_jobs_for(
  self,
  children: [TreePath],
  earlier: Ledger,
  folder: TreePath,
  target: TreePath,
) -> Bool {
  every place: TreePath {
    if children.has(place) {
      @pending.get(place) is some(image) and image.is_image(place, folder, target)
    } else {
      @pending.get(place) == earlier.pending.get(place)
    }
  }
}

// True if there's a folder at the target, which has just been made or else isn't a source.
pub spec fn Ledger.is_ready_to_open(self, before: Tree, tree: Tree, target: TreePath) -> Bool {
  (every place: TreePath { place == target or tree.get(place) == before.get(place) })
    and tree.get(target) is some(:folder)
    and @order.action is :copy_into(_) | :move_into(_)
    and (not before.has(target)
      or (before.get(target) is some(:folder) and not @order.has_in_sources(target)))
}

// True if each name that has been counted is pending, or else is missing and has its line.
pub spec fn Ledger.has_counted(self, lines: Lines, uncounted: SpecSet<Name>) -> Bool {
  (every place: TreePath { not @opened.has(place) })
    and (every place: TreePath {
      if @pending.get(place) is some(target) {
        @found.has(place) and any name in @order.names {
          not uncounted.has(name)
            and place.is_named(@order.from, name)
            and @order.action.destination() is some(into)
            and target.is_named(into, name)
            and (@order.is_trash() or @found.has(into))
        }
      }
    })
    and (every place: TreePath {
      if lines.get(place) is some(line) {
        line.path == place
          and line.kind is none
          and not @found.has(place)
          and any name in @order.names {
            not uncounted.has(name) and place.is_named(@order.from, name)
          }
      }
    })
    and every name in @order.names {
      uncounted.has(name) or any source: TreePath {
        source.is_named(@order.from, name) and (lines.has(source) or @pending.has(source))
      }
    }
}
