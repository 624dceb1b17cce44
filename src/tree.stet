// The simulated tree of files and folders, and the volumes that hold it.
part rename, transfer, trash

import shared_state { Table, Visitor }
import ./memory
import ./path { BatchId, Name, TreePath, max_path_size }
import ./refusal { Refusal }
import ./volume { ByteCount, Tally, Volume }

// A file's bytes aren't stored. A short text stands for them, so that two files can be told apart.
pub type Content = Text where it.size <= 256

pub type Entry = file(size: ByteCount, content: Content) | folder

pub type Kind = file | folder

pub fn Entry.kind(self) -> Kind {
  match self {
    :file(_, _) => :file
    :folder => :folder
  }
}

pub fn Entry.tally(self) -> Tally {
  match self {
    :file(size, _) => Tally { files: 1, bytes: size }
    :folder => Tally { folders: 1 }
  }
}

pub type Tree {
  pub readonly volumes: Table<Name, Volume> = Table(),
  entries: Table<TreePath, Entry> = Table(),
  children: Table<TreePath, NameSet> = Table(),
  pub readonly batches: Table<BatchId, Frozen<Batch>> = Table(),  // those that have items
  trash_totals: Table<TreePath, Tally> = Table(),  // for each item, and each volume's shelf
  pub readonly bytes_added: Int = 0,  // roughly the memory of all that was ever put in a folder
}
  // `children` has a row for each folder and shelf, which lists what's there and nothing else.
  claim every place: TreePath {
    if place.is_shelf() {
      not @entries.has(place)
    } else {
      @children.has(place) == (@entries.get(place) is some(:folder))
    }
  }
  claim every folder: TreePath {
    every name: Name {
      every child: TreePath {
        if child.is_named(folder, name) and lists(@children, folder, name) {
          @entries.has(child) or child.is_shelf()
        }
      }
    }
  }
  // Whatever is in the tree can be reached from each folder above it.
  claim every place: TreePath {
    every folder: TreePath {
      if (@entries.has(place) or @children.has(place)) and place.is_in(folder) and place != folder {
        any name: Name {
          lists(@children, folder, name) and place.names()[folder.names().size] == name
        }
      }
    }
  }

pub type NameSet = Table<Name, ()>

spec fn lists(children: Table<TreePath, NameSet>, folder: TreePath, name: Name) -> Bool {
  children.get(folder) is some(names) and names.has(name)
}

pub fn Tree.new(capacities: [(Name, ByteCount)]) -> Tree {
  var tree = Tree {}
  tree.entries.put(path.root(), :folder)
  tree.children.put(path.root(), Table())
  tree.children.put(path.trash_root(), Table())
  for (name, capacity) in capacities {
    tree.volumes.put(name, Volume(capacity))
    tree.link(path.root().join(name), :folder)
    tree.add_shelf(path.trash_root().join(name))
  }

  tree
}

pub fn Tree.visit_tables(edit self, edit visitor: Visitor) {
  claim every place: TreePath { @get(place) == (old self).get(place) }

  @volumes.visit(edit visitor)
  @entries.visit(edit visitor)
  @batches.visit(edit visitor)
  @trash_totals.visit(edit visitor)
  visit_children(edit @children, edit visitor)
}

fn visit_children(edit children: Table<TreePath, NameSet>, edit visitor: Visitor) {
  claim every folder: TreePath { children.has(folder) == (old children).has(folder) }
  claim every folder: TreePath {
    every name: Name {
      lists(children, folder, name) == lists(old children, folder, name)
    }
  }

  children.visit_with_rows(edit visitor, visit_names)
}

fn visit_names(edit names: NameSet, edit visitor: Visitor) {
  claim every name: Name { names.has(name) == (old names).has(name) }

  names.visit(edit visitor)
}

// ## Reading

pub fn Tree.get(self, place: TreePath) -> Entry? { @entries.get(place) }

pub fn Tree.has(self, place: TreePath) -> Bool { @entries.has(place) }

// Returns what's at a place that's known to be taken.
pub fn Tree.at(self, place: TreePath) -> Entry { @entries.at(place) }

pub spec fn Tree.file_at(self, place: TreePath) -> Entry? {
  if @get(place) is some(:folder) { none } else { @get(place) }
}

pub spec fn Tree.kind_at(self, place: TreePath) -> Kind? {
  match @get(place) {
    some(:file(_, _)) => :file
    some(:folder) => :folder
    none => none
  }
}

pub spec fn Tree.lists(self, folder: TreePath, name: Name) -> Bool {
  lists(@children, folder, name)
}

pub fn Tree.check_folder(self, place: TreePath) fails Refusal {
  entry = @get(place) else fail Refusal.missing
  if entry is not :folder { fail Refusal.not_a_folder }
}

// Returns the names in a folder, in the order of their bytes.
pub fn Tree.names_in(self, folder: TreePath) -> List<Name> {
  claim every name: Name { result.has(name) == lists(@children, folder, name) }
  claim every j in 0..result.size {
    every i in 0..j { result[i] != result[j] }
  }

  list_names(@children.at(folder)).sorted()
}

fn list_names(names: NameSet) -> List<Name> {
  claim every name in result { names.has(name) }
  claim every name: Name {
    if names.has(name) { result.has(name) }
  }

  claim every j in 0..result.size {
    every i in 0..j { result[i] != result[j] }
  }

  names.keys()
}

// Like `names_in`, but in no order, and without copying them. A shelf has names too.
pub fn Tree.name_set(self, folder: TreePath) -> read NameSet? { @children.get(folder) }

// Unlike `list_names`, this copies nothing.
fn has_names(names: NameSet) -> Bool {
  claim result or every name: Name { not names.has(name) }

  names.any((_, _) => true)
}

// Returns the places that are directly in a folder, in order of name.
pub fn Tree.contents(self, folder: TreePath) -> List<TreePath> {
  require not folder.is_shelf()
  claim @has_contents(folder, result)

  @names_in(folder).map(name => folder.join(name))
}

pub spec fn Tree.has_contents(self, folder: TreePath, children: [TreePath]) -> Bool {
  (every child in children { @has(child) and child.is_child_of(folder) })
    and (every j in 0..children.size {
      every i in 0..j { children[i] != children[j] }
    })
    and every place: TreePath {
      if @has(place) and place.is_in(folder) and place != folder {
        any child in children { place.is_in(child) }
      }
    }
}

// Returns a place and everything below it, in order of name, with each folder before its contents.
pub fn Tree.subtree(self, top: TreePath) -> List<TreePath> {
  claim @has(top)
    and every place: TreePath { result.has(place) == (@has(place) and place.is_in(top)) }
  claim is_top_down(result)

  var places = List<TreePath>(), unvisited: List<TreePath> = [top]
  while unvisited.pop() is some(place) {
    invariant every each in places { each.is_in(top) and @has(each) }
    invariant every each in unvisited { each.is_in(top) }
    invariant @has(top) or unvisited == [top]
    invariant every each: TreePath {
      if @has(each) and each.is_in(top) {
        places.has(each) or any next in unvisited { each.is_in(next) }
      }
    }

    invariant is_top_down(places)
    invariant every each in places {
      every next in unvisited { not each.is_in(next) }
    }

    invariant every i in 0..unvisited.size {
      every j in 0..unvisited.size { i == j or not unvisited[i].is_in(unvisited[j]) }
    }

    if @at(place) is :folder { unvisited.append(@contents(place).reversed()) }
    places.push(place)
  }

  places
}

// True if no place is there twice, or comes before a folder that it's in.
pub spec fn is_top_down(places: [TreePath]) -> Bool {
  every j in 0..places.size {
    every i in 0..j { not places[i].is_in(places[j]) }
  }
}

pub fn Tree.measure(self, places: [TreePath]) -> Tally {
  claim result.bytes == @bytes_at(places)

  var total = Tally {}
  for done, place in places {
    invariant total.bytes == @bytes_at(places[..done])

    total = total.plus(@at(place).tally())
  }

  total
}

pub spec fn Tree.bytes_at(self, places: [TreePath]) -> Int {
  places.sum(place => if @get(place) is some(:file(size, _)) { size } else { 0 })
}

pub fn Tree.entry_count(self) -> Size { @entries.size() }

// Counts the rows of the tables that can grow.
pub fn Tree.row_count(self) -> Int {
  @entries.size() + @children.size() + @batches.size() + @trash_totals.size()
}

// ## Changing

pub fn Tree.create(edit self, place: TreePath, entry: Entry) fails Refusal {
  claim if succeeds {
    not (old self).has(place) and @get(place) == entry
  } else {
    @get(place) == (old self).get(place)
  }

  claim every other: TreePath { other == place or @get(other) == (old self).get(other) }

  if @has(place) { fail Refusal.name_taken }
  if place.parent().is_root() { fail Refusal.outside_volumes }
  if place.size() > max_path_size { fail Refusal.too_long }
  @check_folder(place.parent())
  if not @volume_of(place).reserve(entry.tally()) { fail Refusal.no_space }
  @volume_of(place).fill(entry.tally())
  @link(place, entry)
}

// Removes a place and everything below it.
pub fn Tree.remove(edit self, top: TreePath) {
  claim every place: TreePath {
    @get(place) == if place.is_in(top) { none } else { (old self).get(place) }
  }

  places = @subtree(top)
  size = @measure(places)
  @volume_of(top).free(size)
  @unlink_all(places)
}

// Removes a folder if it's empty, and returns false if it isn't.
pub fn Tree.remove_if_empty(edit self, folder: TreePath) -> Bool {
  require @get(folder) is some(:folder)
  claim every other: TreePath { other == folder or @get(other) == (old self).get(other) }
  claim @get(folder) == if result { none } else { (old self).get(folder) }

  if has_names(@children.at(folder)) { return false }
  @remove_leaf(folder)
  true
}

// Removes a file or an empty folder.
pub fn Tree.remove_leaf(edit self, place: TreePath) {
  claim not @has(place)
  claim every other: TreePath { other == place or @get(other) == (old self).get(other) }

  if @children.get(place) is some(names) and has_names(names) { panic("the folder isn't empty") }
  size = @at(place).tally()
  @volume_of(place).free(size)
  @unlink(place)
}

fn Tree.volume_of(edit self, place: TreePath) -> edit Volume { @volumes.at_to_edit(place.volume()) }

// Puts an entry in its folder. The caller accounts for its room on the volume.
fn Tree.link(edit self, place: TreePath, entry: Entry) {
  require not @has(place) and not place.is_shelf()
  claim @get(place) == entry and not (old self).has(place)
  claim every other: TreePath { other == place or @get(other) == (old self).get(other) }

  @bytes_added += memory.entry_bytes(place, entry)
  @entries.put(place, entry)
  @children.at_to_edit(place.parent()).put(place.name(), ())
  if entry is :folder { @children.put(place, Table()) }
  if place.is_trashed() { @add_to_totals(place, entry.tally()) }
}

// Takes a file or an empty folder out of its folder. The caller accounts for its room.
fn Tree.unlink(edit self, place: TreePath) {
  proved require every other: TreePath {
    if @has(other) and other.is_in(place) { other == place }
  }

  claim not @has(place)
  claim every other: TreePath { other == place or @get(other) == (old self).get(other) }

  if place.is_trashed() { @take_from_totals(place, @at(place).tally()) }
  @entries.remove(place)
  @children.at_to_edit(place.parent()).remove(place.name())
  @children.remove(place)
  if place.is_trashed() and place.parent().is_shelf() { @close_batch_if_empty(place.parent()) }
}

fn Tree.unlink_all(edit self, places: [TreePath]) {
  proved require is_top_down(places)
  proved require every place in places {
    every other: TreePath {
      if @has(other) and other.is_in(place) { places.has(other) }
    }
  }

  claim every place: TreePath {
    @get(place) == if places.has(place) { none } else { (old self).get(place) }
  }

  for done, place in reverse places {
    invariant every each: TreePath {
      @get(each) == if places[done..].has(each) { none } else { (old self).get(each) }
    }

    @unlink(place)
  }
}
