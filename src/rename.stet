// Gives a file or folder a new name in its own folder. Unlike a transfer, that happens at once.
part of tree

// Returns the path that `source` would have under this name, if the tree allows that.
pub fn Tree.check_rename(self, source: TreePath, name: Name) -> TreePath fails Refusal {
  if not @has(source) { fail Refusal.missing }
  if source.is_root() or source.parent().is_root() { fail Refusal.outside_volumes }

  target = source.parent().join(name)
  if target == source { return target }
  if @has(target) { fail Refusal.name_taken }
  check_path_sizes(@walk(source), source, target)
  target
}

// `target` is a new path from `check_rename`.
pub fn Tree.rename(edit self, source: TreePath, target: TreePath) {
  proved require target.is_beside(source) and target != source

  places = @walk(source)
  @link_copies(places, source, target)
  @unlink_all(places)
}
