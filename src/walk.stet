// Goes through a folder a place at a time, in order of name, with each folder after its contents.
// It holds very little of the folder, and can be resumed in a later step. In the trash, it goes
// through shelves as if they were folders.
import ./memory
import ./path { Name, TreePath }
import ./tree { NameSet, Tree }

// A folder that the walk is inside.
type Level {
  folder: ProofOnly<TreePath>,
  listed: List<Name> = [],  // the next names, last first
  rest: Text? = "",         // The names from this one on are yet to be listed.
}
  claim every j in 0..@listed.size {
    every i in 0..j { @listed[i] != @listed[j] }
  }
  claim if @rest is some(first) {
    every name in @listed { name < first }
  }

pub type Walk { levels: List<Level> = [], innermost: TreePath = path.root() }
  claim if @levels.last() is some(level) { level.folder == @innermost }
  claim every i in 1..@levels.size { @levels[i].folder.is_child_of(@levels[i - 1].folder) }
  claim every j in 0..@levels.size {
    every i in 0..j { @levels[i].has_entered(@levels[j].folder) }
  }

// True if it has yet to reach the place, supposing that's in the tree.
pub spec fn Walk.has_ahead(self, place: TreePath) -> Bool {
  any level in @levels { level.has_ahead(place) }
}

// True if `next` will return the place, as long as the tree stays as it is. Shelves don't count.
pub spec fn Walk.will_reach(self, place: TreePath, tree: Tree) -> Bool {
  (@is_inside(place) and not place.is_shelf()) or (@has_ahead(place) and tree.has(place))
}

// True if it has gone on by one place, which it won't come to again, and has passed over none.
pub spec fn Walk.has_reached(self, earlier: Walk, tree: Tree, reached: TreePath) -> Bool {
  earlier.has_ahead(reached)
    and (earlier.will_reach(reached, tree) or reached.is_shelf())
    and every place: TreePath {
      @will_reach(place, tree) == (earlier.will_reach(place, tree) and place != reached)
        and if @has_ahead(place) { earlier.has_ahead(place) and place != reached }
    }
}

pub spec fn Walk.is_inside(self, place: TreePath) -> Bool {
  any level in @levels { level.folder == place }
}

spec fn Level.has_ahead(self, place: TreePath) -> Bool {
  place.is_in(@folder) and (place == @folder or @awaits(place.names()[@folder.names().size]))
}

spec fn Level.has_entered(self, place: TreePath) -> Bool {
  place.is_in(@folder) and not @has_ahead(place)
}

spec fn Level.awaits(self, name: [u8]) -> Bool {
  (any each in @listed { each == name }) or (@rest is some(first) and not name.less(first))
}

// Returns a walk that has nowhere to go.
pub fn Walk.new() -> Walk {
  claim result.is_over()

  Walk {}
}

// The walk ends with `top`, even if that's a file or isn't there.
pub fn Walk.through(top: TreePath) -> Walk {
  claim not result.is_over() and every place: TreePath {
    result.has_ahead(place) == place.is_in(top) and result.is_inside(place) == (place == top)
  }

  Walk { levels: [Level { folder: proof_only(top) }], innermost: top }
}

pub fn Walk.is_over(self) -> Bool {
  claim if result {
    every place: TreePath { not @has_ahead(place) }
  }

  @levels.is_empty()
}

// It's faster if it has `budget` bytes to spare. Between calls, the tree may change only where the
// walk has already been.
pub fn Walk.next(edit self, tree: Tree, budget: Int) -> TreePath {
  require not @is_over()

  claim @has_reached(old self, tree, result)

  loop {
    invariant not @is_over() and @is_level_with(old self, tree)

    child = @take_child(tree, budget) else return @leave()
    if not child.is_shelf() and tree.at(child) is not :folder { return child }
    @enter(child)
  }
}

spec fn Walk.is_level_with(self, earlier: Walk, tree: Tree) -> Bool {
  every place: TreePath {
    @will_reach(place, tree) == earlier.will_reach(place, tree)
      and if @has_ahead(place) { earlier.has_ahead(place) }
  }
}

// Takes the innermost folder's next entry, with all that's in it, out of what's ahead.
fn Walk.take_child(edit self, tree: Tree, budget: Int) -> TreePath? {
  proved require not @is_over()
  claim not @is_over() and every place: TreePath {
    @is_inside(place) == (old self).is_inside(place)
      and if result is some(child) and place.is_in(child) {
        (old self).has_ahead(place) and not @has_ahead(place)
      } else if tree.has(place) {
        @has_ahead(place) == (old self).has_ahead(place)
      } else {
        (old self).has_ahead(place) or not @has_ahead(place)
      }
  }

  claim match result {
    some(child) => child.is_child_of(@innermost)
    none => @levels[@levels.size - 1].is_used_up()
  }

  // The levels share the budget, however many there are.
  held = @levels.sum(level => level.listed.size)
  name = try @levels[@levels.size - 1].take_name(tree, @innermost, budget, held)
  @innermost.join(name)
}

fn Walk.enter(edit self, take child: TreePath) {
  proved require not @is_over() and child.is_child_of(@innermost) and not @has_ahead(child)
  claim not @is_over() and every place: TreePath {
    @has_ahead(place) == ((old self).has_ahead(place) or place.is_in(old child))
      and @is_inside(place) == ((old self).is_inside(place) or place == old child)
  }

  @levels.push(Level { folder: proof_only(child) })
  @innermost = child
}

fn Walk.leave(edit self) -> TreePath {
  proved require not @is_over() and @levels[@levels.size - 1].is_used_up()
  claim (old self).is_inside(result) and every place: TreePath {
    @has_ahead(place) == ((old self).has_ahead(place) and place != result)
      and @is_inside(place) == ((old self).is_inside(place) and place != result)
  }

  _ = @levels.pop()
  replace(edit @innermost, @innermost.parent())
}

spec fn Level.is_used_up(self) -> Bool { @listed.is_empty() and @rest is none }

fn Level.take_name(edit self, tree: Tree, folder: TreePath, budget: Int, held: Int) -> Name? {
  claim @folder == old @folder and @has_passed_only(old self, tree, folder, result)
  claim match result {
    some(name) => (old self).awaits(name) and not @awaits(name)
    none => @is_used_up()
  }

  while @listed.is_empty() {
    invariant @folder == old @folder and @has_passed_only(old self, tree, folder, none)

    (listed, rest) = names_from(tree, folder, try @rest, budget, held)
    self = Level { folder: @folder, listed, rest }
    @listed.reverse()
  }

  @listed.pop()
}

spec fn Level.has_passed_only(
  self,
  earlier: Level,
  tree: Tree,
  folder: TreePath,
  taken: Name?,
) -> Bool {
  (every name: [u8] {
    if @awaits(name) { earlier.awaits(name) }
  })
    and every name: Name {
      if tree.lists(folder, name) and earlier.awaits(name) and name != taken { @awaits(name) }
    }
}

// ## Listing a folder a part at a time

// Returns a folder's next names from `first` on, in order, and where the rest of them begin. The
// caller has `budget` bytes, for these and the `held` names that it already has.
fn names_from(
  tree: Tree,
  folder: TreePath,
  first: Str,
  budget: Int,
  held: Int,
) -> (List<Name>, Text?) {
  claim every name: Name {
    result.0.has(name) == (tree.lists(folder, name) and is_between(name, first, result.1))
  }

  claim every j in 0..result.0.size {
    every i in 0..j { result.0[i] != result.0[j] }
  }

  claim if result.1 is some(end) { end >= first }

  names = tree.name_set(folder) else return ([], none)
  rest = end_of_lowest(names, first, memory.names_to_list(names.size(), budget, held))
  var listed = names_between(names, first, rest)
  listed.sort()
  (listed, rest)
}

fn names_between(names: NameSet, first: Str, end: Text?) -> List<Name> {
  claim every name in result { names.has(name) and is_between(name, first, end) }
  claim every name: Name {
    if names.has(name) and is_between(name, first, end) { result.has(name) }
  }

  claim every j in 0..result.size {
    every i in 0..j { result[i] != result[j] }
  }

  names.keys_where((name, _) => is_between(name, first, end))
}

fn is_between(name: Str, first: Str, end: Text?) -> Bool {
  name >= first and (end is not some(limit) or name < limit)
}

// Returns a text just past the lowest `count` names from `first` on, unless those are the last. It
// holds twice that many at most.
fn end_of_lowest(names: NameSet, first: Str, count: Size) -> Text? {
  claim if result is some(name) { name >= first }

  if names.size() <= count { return none }

  var lowest = List<Name>(), limit: Text? = none
  names.each((name, _) => {
    invariant (every each in lowest { each >= first }) and if limit is some(end) { end >= first }

    if is_between(name, first, limit) { lowest.push(name) }
    if lowest.size > 2 * count {
      lowest.sort()
      limit = lowest[count]
      lowest.truncate(count)
    }
  })

  if limit is none and lowest.size <= count { return none }

  // The next name would do, but a deep walk could then hold a long one at every level.
  lowest.sort()
  lowest[count - 1] + "\u{0}"
}
