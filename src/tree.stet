// The simulated tree of files and folders, and the volumes that hold it.
part transfer

import shared_state { KeyQueue, Table, Visitor }
import ./path { Name, TreePath, max_path_size }
import ./refusal { Refusal }
import ./volume { ByteCount, Tally, Volume }

// A file's bytes aren't stored. A short text stands for them, so that two files can be told apart.
pub type Content = Text where it.size <= 256

pub type Entry = file(size: ByteCount, content: Content) | folder

pub type Kind = file | folder

pub fn Entry.kind(self) -> Kind {
  match self {
    :file(_, _) => :file
    :folder => :folder
  }
}

pub fn Entry.tally(self) -> Tally {
  match self {
    :file(size, _) => Tally { files: 1, bytes: size }
    :folder => Tally { folders: 1 }
  }
}

pub type Tree {
  pub readonly volumes: Table<Name, Volume> = Table(),
  entries: Table<TreePath, Entry> = Table(),
  children: Table<TreePath, KeyQueue<Name>> = Table(),  // This has a row for each folder.
}

pub fn Tree.new(capacities: [(Name, ByteCount)]) -> Tree {
  var tree = Tree {}
  tree.entries.put(path.root(), :folder)
  tree.children.put(path.root(), KeyQueue())
  for (name, capacity) in capacities {
    tree.volumes.put(name, Volume(capacity))
    tree.link(path.root().join(name), :folder)
  }

  tree
}

pub fn Tree.visit_tables(edit self, edit visitor: Visitor) {
  @volumes.visit(edit visitor)
  @entries.visit(edit visitor)
  @children.visit_with_rows(edit visitor, visit_names)
}

fn visit_names(edit names: KeyQueue<Name>, edit visitor: Visitor) { names.visit(edit visitor) }

// ## Reading

pub fn Tree.get(self, place: TreePath) -> Entry? { @entries.get(place) }

pub fn Tree.has(self, place: TreePath) -> Bool { @entries.has(place) }

// Returns what's at a place that's known to be taken.
pub fn Tree.at(self, place: TreePath) -> Entry { @entries.at(place) }

pub spec fn Tree.file_at(self, place: TreePath) -> Entry? {
  if @get(place) is some(:folder) { none } else { @get(place) }
}

pub fn Tree.check_folder(self, place: TreePath) fails Refusal {
  entry = @get(place) else fail Refusal.missing
  if entry is not :folder { fail Refusal.not_a_folder }
}

// Returns the names in a folder, in the order of their bytes.
pub fn Tree.names_in(self, folder: TreePath) -> List<Name> { @children.at(folder).keys().sorted() }

// Returns a place and everything below it, in order of name, with each folder before its contents.
pub fn Tree.walk(self, top: TreePath) -> List<TreePath> {
  claim every place in result { place.is_in(top) }

  var places = List<TreePath>(), unvisited: List<TreePath> = [top]
  while unvisited.pop() is some(place) {
    invariant every each in places { each.is_in(top) }
    invariant every each in unvisited { each.is_in(top) }

    if @at(place) is :folder {
      for name in reverse @names_in(place) { unvisited.push(place.join(name)) }
    }

    places.push(place)
  }

  places
}

pub fn Tree.measure(self, places: [TreePath]) -> Tally {
  var total = Tally {}
  for place in places { total = total.plus(@at(place).tally()) }
  total
}

// ## Changing

pub fn Tree.create(edit self, place: TreePath, entry: Entry) fails Refusal {
  if @has(place) { fail Refusal.name_taken }
  if place.parent().is_root() { fail Refusal.outside_volumes }
  if place.size() > max_path_size { fail Refusal.too_long }
  @check_folder(place.parent())
  if not @volume_of(place).reserve(entry.tally()) { fail Refusal.no_space }
  @volume_of(place).fill(entry.tally())
  @link(place, entry)
}

// Removes a place and everything below it.
pub fn Tree.remove(edit self, top: TreePath) {
  claim every other: TreePath { other.is_in(top) or @get(other) == (old self).get(other) }

  places = @walk(top)
  size = @measure(places)
  @volume_of(top).free(size)
  @unlink_all(places)
}

// Removes a folder if it's empty, and returns false if it isn't.
pub fn Tree.remove_if_empty(edit self, folder: TreePath) -> Bool {
  require @get(folder) is some(:folder)
  claim every other: TreePath { other == folder or @get(other) == (old self).get(other) }
  claim @get(folder) is not some(:file(_, _))

  if not @children.at(folder).is_empty() { return false }
  @volume_of(folder).free(Entry.folder.tally())
  @unlink(folder)
  true
}

fn Tree.volume_of(edit self, place: TreePath) -> edit Volume { @volumes.at_to_edit(place.volume()) }

// Puts an entry in its folder. The caller accounts for its room on the volume.
fn Tree.link(edit self, place: TreePath, entry: Entry) {
  require not @has(place)
  claim @get(place) == entry and not (old self).has(place)
  claim every other: TreePath { other == place or @get(other) == (old self).get(other) }

  @entries.put(place, entry)
  @children.at_to_edit(place.parent()).push_back(place.name())
  if entry is :folder { @children.put(place, KeyQueue()) }
}

// Takes a file or an empty folder out of its folder. The caller accounts for its room.
fn Tree.unlink(edit self, place: TreePath) {
  claim not @has(place)
  claim every other: TreePath { other == place or @get(other) == (old self).get(other) }

  @entries.remove(place)
  @children.at_to_edit(place.parent()).remove(place.name())
  @children.remove(place)
}

// `places` has each folder before its contents.
fn Tree.unlink_all(edit self, places: [TreePath]) {
  claim every other: TreePath { places.has(other) or @get(other) == (old self).get(other) }

  for place in reverse places { @unlink(place) }
}
