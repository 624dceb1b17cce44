// Each volume's trash. Its files and folders are entries like any others, at places that no window
// can name (see path.stet), so a transfer takes them in and out. This keeps track of their batches.
part of tree

// What one `trash` took, and the folder that it took it from.
pub data Batch { id: BatchId, from: TreePath }

pub fn Batch.shelf(self) -> TreePath { path.batch_shelf(@from.volume(), @id) }

// Returns a place as windows know it. For one in the batch, that's where it was when it was
// trashed.
pub fn shown_path(place: TreePath, batch: Frozen<Batch>?) -> Text {
  if not place.is_trashed() { return place.text() }
  its = batch else panic("a trashed place has no batch")
  place.rebase(its.shelf(), its.from).text()
}

pub fn Tree.batch_at(self, place: TreePath) -> Frozen<Batch>? { @batches.get(try place.batch()) }

// Returns what's left of an item, counting itself.
pub fn Tree.item_total(self, item: TreePath) -> Tally { @trash_totals.at(item) }

// Returns the part of a volume's used room that's in its trash.
pub fn Tree.trash_total(self, volume: Name) -> Tally {
  @trash_totals.get(path.trash_root().join(volume)) else Tally {}
}

fn totals_above(place: TreePath) -> [TreePath; 2] {
  [place.item(), path.trash_root().join(place.volume())]
}

fn Tree.add_to_totals(edit self, place: TreePath, size: Tally) {
  claim identical(self, Tree { ..old self, trash_totals: @trash_totals })

  for top in totals_above(place) {
    edit total = @trash_totals.get_or_insert(top, Tally {})
    total = total.plus(size)
  }
}

fn Tree.take_from_totals(edit self, place: TreePath, size: Tally) {
  claim identical(self, Tree { ..old self, trash_totals: @trash_totals })

  for top in totals_above(place) {
    edit total = @trash_totals.at_to_edit(top)
    total = total.minus(size)
    if total.entries() == 0 { @trash_totals.remove(top) }
  }
}

// A batch has a shelf only while it has items.
fn Tree.open_batch(edit self, shelf: TreePath, from: TreePath) {
  claim identical(@entries, old @entries)

  if @children.has(shelf) { return }
  id = shelf.batch() else panic("that isn't a batch's shelf")
  @add_shelf(shelf)
  @batches.put(id, Frozen.of(Batch { id, from }))
}

fn Tree.add_shelf(edit self, shelf: TreePath) {
  require shelf.is_shelf() and not @children.has(shelf)
  claim identical(@entries, old @entries)

  @children.at_to_edit(shelf.parent()).put(shelf.name(), ())
  @children.put(shelf, Table())
}

fn Tree.close_batch_if_empty(edit self, shelf: TreePath) {
  proved require shelf.is_shelf()
  claim identical(@entries, old @entries)

  if has_names(@children.at(shelf)) { return }
  @children.at_to_edit(shelf.parent()).remove(shelf.name())
  @children.remove(shelf)
  @batches.remove(shelf.batch() else panic("that isn't a batch's shelf"))
}
