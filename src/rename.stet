// Gives a file or folder a new name in its own folder. Unlike a transfer, that happens at once.
part of tree

// Returns the path that `source` would have under this name, if the tree allows that.
pub fn Tree.check_rename(self, source: TreePath, name: Name) -> TreePath fails Refusal {
  claim if succeeds { @has(source) and result.is_renaming(source, name) }
  claim if succeeds { result == source or not @has(result) }

  if not @has(source) { fail Refusal.missing }
  if source.is_root() or source.parent().is_root() { fail Refusal.outside_volumes }

  target = source.parent().join(name)
  if target == source { return target }
  if @has(target) { fail Refusal.name_taken }
  check_path_sizes(@subtree(source), source, target)
  target
}

// `target` is a new path from `check_rename`.
pub fn Tree.rename(edit self, source: TreePath, target: TreePath) {
  proved require target.is_beside(source) and not target.is_trashed()
  proved require @has(source) and not @has(target)
  claim @has_renamed(old self, source, target)

  prove every place: TreePath { not (place.is_in(target) and @has(place)) }
  prove every place: TreePath { not (place.is_in(target) and place.is_in(source)) }
  places = @subtree(source)
  @link_copies(places, source, target)
  prove every place: TreePath {
    every arrival: TreePath {
      if arrival.is_image(place, source, target) { @get(arrival) == (old self).get(place) }
    }
  }

  @unlink_all(places)
}

// True if all that was at `source` is at `target`, where there was nothing, and the rest is the
// same, including each volume's counts.
pub spec fn Tree.has_renamed(self, before: Tree, source: TreePath, target: TreePath) -> Bool {
  identical(@volumes, before.volumes)
    and (every place: TreePath {
      every arrival: TreePath {
        if arrival.is_image(place, source, target) { @get(arrival) == before.get(place) }
      }
    })
    and every place: TreePath {
      if place.is_in(target) {
        not before.has(place)
      } else {
        @get(place) == if place.is_in(source) { none } else { before.get(place) }
      }
    }
}
