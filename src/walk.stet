// Goes through a folder a place at a time, in order of name, with each folder after its contents.
// Unlike `Tree.walk`, it holds very little of the folder, and can be resumed in a later step.
import ./path { Name, TreePath }
import ./tree { Tree }

// A folder that the walk is inside.
data Level {
  folder: ProofOnly<TreePath>,
  batch: List<Name> = [],  // the next names, last first
  rest: Text? = "",        // The names from this one on are yet to be listed.
}

pub type Walk { levels: List<Level> = [], innermost: TreePath = path.root() }
  claim every level in @levels { level.has_each_name_once() }
  claim if @levels.last() is some(level) { level.folder == @innermost }
  claim every i in 1..@levels.size { @levels[i].folder.is_child_of(@levels[i - 1].folder) }
  claim every j in 0..@levels.size {
    every i in 0..j { @levels[i].has_entered(@levels[j].folder) }
  }

// True if it has yet to reach the place, supposing that's in the tree.
pub spec fn Walk.has_ahead(self, place: TreePath) -> Bool {
  any level in @levels { level.has_ahead(place) }
}

spec fn Level.has_ahead(self, place: TreePath) -> Bool {
  place.is_in(@folder) and (place == @folder or @awaits(place.names()[@folder.names().size]))
}

spec fn Level.has_entered(self, place: TreePath) -> Bool {
  place.is_in(@folder) and not @has_ahead(place)
}

spec fn Level.awaits(self, name: [u8]) -> Bool {
  (any each in @batch { each == name }) or (@rest is some(first) and not name.less(first))
}

spec fn Level.has_each_name_once(self) -> Bool {
  (every j in 0..@batch.size {
    every i in 0..j { @batch[i] != @batch[j] }
  })
    and if @rest is some(first) {
      every name in @batch { name < first }
    }
}

// Returns a walk that has nowhere to go.
pub fn Walk.new() -> Walk {
  claim result.is_over()

  Walk {}
}

pub fn Walk.through(folder: TreePath) -> Walk {
  claim every place: TreePath { result.has_ahead(place) == place.is_in(folder) }

  Walk { levels: [Level { folder: proof_only(folder) }], innermost: folder }
}

pub fn Walk.is_over(self) -> Bool {
  claim if result {
    every place: TreePath { not @has_ahead(place) }
  }

  @levels.is_empty()
}

// It's faster if it has `room` bytes to spare. Between calls, the tree may change only where the
// walk has already been.
pub fn Walk.next(edit self, tree: Tree, room: Int) -> TreePath {
  require not @is_over()

  // It reaches each place once, and passes over none.
  claim (old self).has_ahead(result) and not @has_ahead(result)
  claim every place: TreePath {
    if @has_ahead(place) {
      (old self).has_ahead(place)
    } else {
      place == result or not ((old self).has_ahead(place) and tree.has(place))
    }
  }

  loop {
    name = @levels[@levels.size - 1].take_name(tree, @innermost, room) else break
    place = @innermost.join(name)
    if tree.at(place) is not :folder { return place }
    @levels.push(Level { folder: proof_only(place) })
    @innermost = place
  }

  _ = @levels.pop()
  replace(edit @innermost, @innermost.parent())
}

fn Level.take_name(edit self, tree: Tree, folder: TreePath, room: Int) -> Name? {
  while @batch.is_empty() {
    (names, rest) = tree.names_from(folder, try @rest, room)
    @batch = names
    @batch.reverse()
    @rest = rest
  }

  @batch.pop()
}
