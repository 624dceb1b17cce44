// What a window has asked for: some names in one folder, and what to do with them.
import ./path { BatchId, Name, TreePath, max_path_size }
import ./refusal { Refusal }
import ./tree { Batch }

pub type Action =
  | copy_into(TreePath)
  | move_into(TreePath)
  | trash_into(TreePath)  // a move onto its batch's shelf, where it holds only its own names
  | discard

pub fn Action.destination(self) -> TreePath? {
  match self {
    :copy_into(folder) | :move_into(folder) | :trash_into(folder) => folder
    :discard => none
  }
}

pub type Order {
  pub readonly action: Action,
  pub readonly from: TreePath,
  pub readonly names: Set<Name>,
  pub readonly batch: Frozen<Batch>? = none,  // the one that it fills or takes from
}
  // A folder can't be moved or copied inside itself.
  claim not goes_inside_itself(@action, @from, @names)
  claim not @names.is_empty()
  // Only `trash` puts anything in the trash, and it takes nothing from there.
  claim match @action {
    :copy_into(into) => not into.is_trashed() and not @from.is_trashed()
    :move_into(into) => not into.is_trashed() and not @from.holds_shelves()
    :trash_into(shelf) => shelf.is_trashed() and not @from.is_trashed()
    :discard => true
  }

spec fn goes_inside_itself(action: Action, from: TreePath, names: Set<Name>) -> Bool {
  action.destination() is some(into) and is_in_sources(into.names(), from, names)
}

// The claims here take a place as its list of names, and share no comparison with the code.
pub spec fn is_in_sources(place: [[u8]], from: TreePath, names: Set<Name>) -> Bool {
  any name in names { (from.names() + [name]).is_prefix_of(place) }
}

// This looks only at the paths. What's in the tree may change before the order's turn comes.
pub fn Order.new(action: Action, from: TreePath, take names: Set<Name>) -> Order fails Refusal {
  require not names.is_empty() and action is not :trash_into(_)
  claim if fails :inside_itself { goes_inside_itself(action, from, old names) }

  // No copy, move or discard holds anything in the trash.
  claim if succeeds {
    every place: TreePath {
      not (place.is_trashed() and result.has_hold_on(place.names()))
    }
  }

  check_folder_path(from)
  if action.destination() is some(into) {
    check_folder_path(into)
    if names.any(name => from.join(name).contains(into)) { fail Refusal.inside_itself }
    if action is :move_into(_) and into == from { fail Refusal.already_there }
  }

  Order { action, from, names }
}

// `id` has to be the number that the operation is about to get.
pub fn Order.trash(id: BatchId, from: TreePath, take names: Set<Name>) -> Order fails Refusal {
  require not names.is_empty()

  check_folder_path(from)
  batch = Frozen.of(Batch { id, from })
  Order { action: :trash_into(batch.shelf()), from, names, batch }
}

// A restore is a move from its batch's shelf.
pub fn Order.restore(batch: Frozen<Batch>, take names: Set<Name>, into: TreePath?) -> Order
    fails Refusal {
  require not names.is_empty()

  folder = into else batch.from
  check_folder_path(folder)
  Order { action: :move_into(folder), from: batch.shelf(), names, batch }
}

// A purge is a discard from its batch's shelf.
pub fn Order.purge(batch: Frozen<Batch>, take names: Set<Name>) -> Order {
  require not names.is_empty()

  Order { action: :discard, from: batch.shelf(), names, batch }
}

// Its one source is the volume's shelf, so it holds every item there, even those to come.
pub fn Order.empty_trash(volume: Name) -> Order {
  Order { action: :discard, from: path.trash_root(), names: Set.of([volume]) }
}

fn check_folder_path(folder: TreePath) fails Refusal {
  require not folder.is_trashed()

  if folder.is_root() { fail Refusal.outside_volumes }

  // No such folder can exist, and the account would repeat its path for every name.
  if folder.size() > max_path_size { fail Refusal.too_long }
}

pub fn Order.is_move(self) -> Bool { @action is :move_into(_) | :trash_into(_) }

pub fn Order.is_trash(self) -> Bool { @action is :trash_into(_) }

// Returns the place that one of its names stands for, counting from 0.
pub fn Order.source(self, index: Size) -> TreePath {
  claim @has_source(result) and every place: TreePath {
    Int(@has_in_sources_from(index, place))
      == Int(place.is_in(result)) + Int(@has_in_sources_from(index + 1, place))
  }

  @from.join(@names.key_at(index))
}

// True if the place is in one of the sources from that index on.
pub spec fn Order.has_in_sources_from(self, first: Int, place: TreePath) -> Bool {
  any index in 0..@names.size {
    index >= first and (@from.names() + [@names.key_at(index)]).is_prefix_of(place.names())
  }
}

// ## Overlaps
// An order holds its sources, its destination, and everything below them. A trash's destination is
// just the items that its sources become. There can be thousands of sources, so these look names up
// and don't compare each pair of paths.

// Returns true if the place is one of the sources, or is below one.
pub fn Order.selects(self, place: TreePath) -> Bool {
  claim result == is_in_sources(place.names(), @from, @names)

  @has_name_toward(@from, place)
}

fn Order.has_name_toward(self, folder: TreePath, place: TreePath) -> Bool {
  claim result == is_in_sources(place.names(), folder, @names)

  folder.name_toward(place) is some(name) and @names.has(name)
}

pub spec fn Order.has_hold_on(self, place: [[u8]]) -> Bool {
  is_in_sources(place, @from, @names) or @may_fill(place)
}

spec fn Order.may_fill(self, place: [[u8]]) -> Bool {
  match @action {
    :copy_into(into) | :move_into(into) => into.names().is_prefix_of(place)
    :trash_into(shelf) => is_in_sources(place, shelf, @names)
    :discard => false
  }
}

pub spec fn Order.has_in_sources(self, place: TreePath) -> Bool {
  is_in_sources(place.names(), @from, @names)
}

pub spec fn Order.copies(self, place: TreePath) -> Bool {
  @action is :copy_into(_) and @has_in_sources(place)
}

// True if the order names this very place.
pub spec fn Order.has_source(self, place: TreePath) -> Bool {
  any name in @names { place.is_named(@from, name) }
}

pub spec fn Order.has_in_destination(self, place: TreePath) -> Bool { @may_fill(place.names()) }

pub fn Order.holds(self, place: TreePath) -> Bool {
  claim result == @has_hold_on(place.names())

  @selects(place) or match @action {
    :copy_into(into) | :move_into(into) => into.contains(place)
    :trash_into(shelf) => @has_name_toward(shelf, place)
    :discard => false
  }
}

// Returns true if `top` is one of its sources, its destination, or a folder above one of those.
pub fn Order.names_part_of(self, top: TreePath) -> Bool {
  claim result or every place: TreePath {
    not (place.is_in(top) and (@has_source(place) or @action.destination() == place))
  }

  claim result
    or @has_hold_on(top.names())
    or every place: TreePath { not (place.is_in(top) and @has_hold_on(place.names())) }

  top.contains(@from)
    or (@selects(top) and top.parent() == @from)
    or (@action.destination() is some(into) and top.contains(into))
}

pub spec fn Order.shares_a_place_with(self, other: Order) -> Bool {
  @holds_a_top_of(other) or other.holds_a_top_of(self)
}

// True if this holds one of the other's sources, or its destination.
spec fn Order.holds_a_top_of(self, other: Order) -> Bool {
  (any name in other.names { @has_hold_on(other.from.names() + [name]) }) or match other.action {
    :copy_into(into) | :move_into(into) => @has_hold_on(into.names())
    :trash_into(shelf) => any name in other.names { @has_hold_on(shelf.names() + [name]) }
    :discard => false
  }
}

// Returns true if both orders hold some place.
pub fn Order.overlaps(self, other: Order) -> Bool {
  claim result == @shares_a_place_with(other)

  shares_folder =
    @has_names_in(other.from) or (other.action is :trash_into(shelf) and @has_names_in(shelf))
  (shares_folder and @names.has_any(other.names)) or @reaches(other) or other.reaches(self)
}

fn Order.has_names_in(self, folder: TreePath) -> Bool {
  @from == folder or (@action is :trash_into(shelf) and shelf == folder)
}

// Returns true if this holds the other's destination, or the folder that its sources are in.
fn Order.reaches(self, other: Order) -> Bool {
  @holds(other.from) or (other.action.destination() is some(into) and @holds(into))
}
