// Names and paths in the simulated tree.
part proofs/path

pub const max_name_size = 255
pub const max_path_size = 1024

pub type Name = Text
  where is_name(it),
    "must be 1 to 255 bytes, with no slash or ASCII control character, and not . or .."

pub fn is_name(text: Str) -> Bool {
  1 <= text.size <= max_name_size
    and text != "."
    and text != ".."
    and text.bytes.all(byte => byte != '/' and byte >= ' ' and byte != 0x7f)
}

// A path such as /home/docs/plan.txt, whose first name is a volume's. Each place has just one
// spelling, so two paths are the same place exactly when they're equal. Places in the trash have
// paths too (see below).
pub type TreePath {
  // This has a slash after every name, so that /a/ is a prefix of /a/b/ but not of /ab/.
  prefix: Text,
}
  claim @prefix.ends_with("/")

// The names before its slashes, such as ["", "home", "docs"]. The first is its root's.
pub spec fn TreePath.names(self) -> [[u8]] {
  opaque
  @prefix[..@prefix.size - 1].parts('/')
}

// True if this is `top`, or is anywhere below it.
pub spec fn TreePath.is_in(self, top: TreePath) -> Bool { top.names().is_prefix_of(@names()) }

// True if this is the entry of that name in `folder`.
pub spec fn TreePath.is_named(self, folder: TreePath, name: Name) -> Bool {
  @names() == folder.names() + [name]
}

// True if this is directly in `folder`.
pub spec fn TreePath.is_child_of(self, folder: TreePath) -> Bool {
  @is_in(folder) and @names().size == folder.names().size + 1
}

// True if both are directly in the same folder.
pub spec fn TreePath.is_beside(self, other: TreePath) -> Bool {
  spec size = @names().size
  size > 0 and size == other.names().size and @names()[..size - 1] == other.names()[..size - 1]
}

pub spec fn TreePath.has_name_of(self, other: TreePath) -> Bool {
  @names().last() == other.names().last()
}

// True if this is `place` with its last name changed to `name`. A root has none to change.
pub spec fn TreePath.is_renaming(self, place: TreePath, name: Name) -> Bool {
  @names().size > 1 and @is_beside(place) and @names()[@names().size - 1] == name
}

// True if this is where `place` ends up when `from`, which contains it, becomes `to`.
pub spec fn TreePath.is_image(self, place: TreePath, from: TreePath, to: TreePath) -> Bool {
  place.is_in(from) and @names() == to.names() + place.names()[from.names().size..]
}

pub TreePath is Equal

pub TreePath is Shown, FromText {
  misfit = "must be a path such as /home/docs"

  fn text(self) -> Text {
    if @is_root() { "/" } else { @prefix.trim_suffix("/") }
  }

  fn read(text: Str) -> TreePath? {
    // No path that a window can write is in the trash.
    claim if result is some(place) { not place.is_trashed() }

    if text == "/" { return root() }
    if not (try text.strip_prefix("/")).split('/').all(is_name) { return none }
    TreePath { prefix: "{text}/" }
  }
}

// The folder that holds the volumes.
pub fn root() -> TreePath {
  claim result.names().size == 1 and not result.is_trashed()

  TreePath { prefix: "/" }
}

pub fn TreePath.is_root(self) -> Bool { @prefix == "/" }

// The size of its text, in bytes.
pub fn TreePath.size(self) -> Int { max(@prefix.size - 1, 1) }

pub fn TreePath.join(self, name: Name) -> TreePath {
  claim result.is_named(self, name)

  proof parts_join(@prefix[..@prefix.size - 1], '/', name)
  TreePath { prefix: "{@prefix}{name}/" }
}

pub fn TreePath.parent(self) -> TreePath {
  claim @is_child_of(result)

  spec body = @prefix[..@prefix.size - 1]
  proof last_part(body)
  (above, some(_)) = @prefix.trim_suffix("/").cut_last('/') else panic("a root has no parent")
  TreePath { prefix: "{above}/" }
}

pub fn TreePath.name(self) -> Name {
  claim @names().size > 0 and result == @names()[@names().size - 1]

  @prefix.trim_suffix("/").cut_last('/').1 else panic("the root has no name")
}

pub fn TreePath.volume(self) -> Name {
  top = if @is_trashed() { trash_root() } else { root() }
  top.name_toward(self) else panic("a root isn't on a volume")
}

// Returns true if `other` is this place, or is anywhere below it.
pub fn TreePath.contains(self, other: TreePath) -> Bool {
  // Paths are compared by whole names, so /a doesn't contain /ab.
  claim result == other.is_in(self)

  proof prefixes_agree(self, other)
  other.prefix.starts_with(@prefix)
}

pub fn TreePath.overlaps(self, other: TreePath) -> Bool { @contains(other) or other.contains(self) }

// Returns where this place ends up if `from`, which contains it, becomes `to`.
pub fn TreePath.rebase(self, from: TreePath, to: TreePath) -> TreePath {
  claim result.is_image(self, from, to)

  rest = @prefix.strip_prefix(from.prefix) else panic("`from` doesn't contain this place")
  image = TreePath { prefix: "{to.prefix}{rest}" }
  proof {
    names_below(from, self)
    names_below(to, image)
  }

  image
}

// Returns the name in this folder that leads to `other`, if that's below it.
pub fn TreePath.name_toward(self, other: TreePath) -> Name? {
  claim (result is not none) == (other.is_in(self) and @names().size < other.names().size)
  claim if result is some(name) { other.names()[@names().size] == name }

  proof names_below(self, other)
  rest = try other.prefix.strip_prefix(@prefix)
  if rest.is_empty() { none } else { rest.cut('/').0 }
}

// ## The trash
// It has a root of its own, with no slash in front, so no path from a window reaches it. When
// batch 7 takes /home/docs/old, that becomes the item trash/home/7/old. The three places above an
// item are *shelves*, which hold things but are neither files nor folders.

// A batch has the number of the operation that trashed it.
pub type BatchId = Int

const shelf_depth = 3

// The shelf that holds each volume's trash.
pub fn trash_root() -> TreePath {
  claim result.names().size == 1 and result.is_trashed()

  TreePath { prefix: "trash/" }
}

pub fn batch_shelf(volume: Name, batch: BatchId) -> TreePath {
  claim result.is_trashed() and result.names().size == shelf_depth

  trash_root().join(volume).join("{batch}")
}

pub fn TreePath.is_trashed(self) -> Bool {
  claim result == (@names()[0].size > 0)

  not @prefix.starts_with("/")
}

pub fn TreePath.is_shelf(self) -> Bool {
  claim result == (@is_trashed() and @names().size <= shelf_depth)

  @is_trashed() and @prefix.bytes.count(byte => byte == '/') <= shelf_depth
}

pub spec fn TreePath.holds_shelves(self) -> Bool { @is_trashed() and @names().size < shelf_depth }

// Returns the batch that this place is in, if any.
pub fn TreePath.batch(self) -> BatchId? {
  if @is_trashed() { @prefix.split('/').get(shelf_depth - 1)?.to_int() } else { none }
}

// Returns the item that this place is, or is in.
pub fn TreePath.item(self) -> TreePath {
  require @is_trashed() and not @is_shelf()

  var end = 0
  for _ in 0..=shelf_depth { end += @prefix[end..].find_or_end('/') + 1 }
  TreePath { prefix: "{@prefix[..end - 1]}/" }
}
