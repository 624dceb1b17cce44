// Names and paths in the simulated tree.
part proofs/path

pub const max_name_size = 255
pub const max_path_size = 1024

pub type Name = Text
  where is_name(it),
    "must be 1 to 255 bytes, with no slash or ASCII control character, and not . or .."

pub fn is_name(text: Str) -> Bool {
  1 <= text.size <= max_name_size
    and text != "."
    and text != ".."
    and text.bytes.all(byte => byte != '/' and byte >= ' ' and byte != 0x7f)
}

// A path such as /home/docs/plan.txt, whose first name is a volume's. Each place has just one
// spelling, so two paths are the same place exactly when they're equal.
pub type TreePath {
  // This has a slash after every name, so that /a/ is a prefix of /a/b/ but not of /ab/.
  prefix: Text,
}
  claim @prefix.starts_with("/") and @prefix.ends_with("/")

// The names between its slashes, such as ["home", "docs"].
pub spec fn TreePath.names(self) -> [[u8]] {
  opaque
  @prefix[..@prefix.size - 1].parts('/')[1..]
}

// True if this is `top`, or is anywhere below it.
pub spec fn TreePath.is_in(self, top: TreePath) -> Bool { top.names().is_prefix_of(@names()) }

// True if this is the entry of that name in `folder`.
pub spec fn TreePath.is_named(self, folder: TreePath, name: Name) -> Bool {
  @names() == folder.names() + [name]
}

// True if this is directly in `folder`.
pub spec fn TreePath.is_child_of(self, folder: TreePath) -> Bool {
  @is_in(folder) and @names().size == folder.names().size + 1
}

// True if both are directly in the same folder.
pub spec fn TreePath.is_beside(self, other: TreePath) -> Bool {
  spec size = @names().size
  size > 0 and size == other.names().size and @names()[..size - 1] == other.names()[..size - 1]
}

pub spec fn TreePath.has_name_of(self, other: TreePath) -> Bool {
  @names().last() == other.names().last()
}

// True if this is where `place` ends up when `from`, which contains it, becomes `to`.
pub spec fn TreePath.is_image(self, place: TreePath, from: TreePath, to: TreePath) -> Bool {
  place.is_in(from) and @names() == to.names() + place.names()[from.names().size..]
}

pub TreePath is Equal

pub TreePath is Shown, FromText {
  misfit = "must be a path such as /home/docs"

  fn text(self) -> Text {
    if @is_root() { "/" } else { @prefix.trim_suffix("/") }
  }

  fn read(text: Str) -> TreePath? {
    if text == "/" { return root() }
    if not (try text.strip_prefix("/")).split('/').all(is_name) { return none }
    TreePath { prefix: "{text}/" }
  }
}

// The folder that holds the volumes.
pub fn root() -> TreePath {
  claim result.names().size == 0

  TreePath { prefix: "/" }
}

pub fn TreePath.is_root(self) -> Bool { @prefix == "/" }

// The size of its text, in bytes.
pub fn TreePath.size(self) -> Int { max(@prefix.size - 1, 1) }

pub fn TreePath.join(self, name: Name) -> TreePath {
  claim result.is_named(self, name)

  proof parts_join(@prefix[..@prefix.size - 1], '/', name)
  TreePath { prefix: "{@prefix}{name}/" }
}

pub fn TreePath.parent(self) -> TreePath {
  require not @is_root()
  claim @is_child_of(result)

  spec body = @prefix[..@prefix.size - 1]
  proof last_part(body)
  TreePath { prefix: "{@prefix.trim_suffix("/").cut_last('/').0}/" }
}

pub fn TreePath.name(self) -> Name {
  claim @names().size > 0 and result == @names()[@names().size - 1]

  @prefix.trim_suffix("/").cut_last('/').1 else panic("the root has no name")
}

pub fn TreePath.volume(self) -> Name {
  root().name_toward(self) else panic("the root isn't on a volume")
}

// Returns true if `other` is this place, or is anywhere below it.
pub fn TreePath.contains(self, other: TreePath) -> Bool {
  // Paths are compared by whole names, so /a doesn't contain /ab.
  claim result == other.is_in(self)

  proof prefixes_agree(self, other)
  other.prefix.starts_with(@prefix)
}

pub fn TreePath.overlaps(self, other: TreePath) -> Bool { @contains(other) or other.contains(self) }

// Returns where this place ends up if `from`, which contains it, becomes `to`.
pub fn TreePath.rebase(self, from: TreePath, to: TreePath) -> TreePath {
  claim result.is_image(self, from, to)

  rest = @prefix.strip_prefix(from.prefix) else panic("`from` doesn't contain this place")
  image = TreePath { prefix: "{to.prefix}{rest}" }
  proof {
    names_below(from, self)
    names_below(to, image)
  }

  image
}

// Returns the name in this folder that leads to `other`, if that's below it.
pub fn TreePath.name_toward(self, other: TreePath) -> Name? {
  claim (result is not none) == (other.is_in(self) and @names().size < other.names().size)
  claim if result is some(name) { other.names()[@names().size] == name }

  proof names_below(self, other)
  rest = try other.prefix.strip_prefix(@prefix)
  if rest.is_empty() { none } else { rest.cut('/').0 }
}
