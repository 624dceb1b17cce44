// Lemmas on paths.
part of path

// One text starts with another exactly when its names start with the other's.
proof fn prefixes_agree(outer: TreePath, inner: TreePath) {
  claim inner.prefix.starts_with(outer.prefix) == outer.names().is_prefix_of(inner.names())

  spec a = outer.prefix[..outer.prefix.size - 1]
  spec b = inner.prefix[..inner.prefix.size - 1]
  parts_prefix(a, b)
}

proof fn parts_prefix(a: [u8], b: [u8]) {
  claim (b + ['/']).starts_with(a + ['/']) == a.parts('/').is_prefix_of(b.parts('/'))

  // One way, the longer text splits at that slash. The other way, the parts are joined again.
  if (b + ['/']).starts_with(a + ['/']) {
    if b.size > a.size { prove b == a + ['/'] + b[a.size + 1..] }
  } else if a.parts('/').is_prefix_of(b.parts('/')) {
    joins_prefix(a.parts('/'), b.parts('/'))
  }
}

proof fn joins_prefix(a: [[u8]], b: [[u8]]) {
  require a.size > 0, a.is_prefix_of(b)
  claim (b.join("/") + ['/']).starts_with(a.join("/") + ['/'])
}

// What's left of a path's text, after that of a place that contains it, has the rest of its names.
proof fn names_below(outer: TreePath, inner: TreePath) {
  claim if inner.prefix.starts_with(outer.prefix) {
    inner.names() + [[]] == outer.names() + inner.prefix[outer.prefix.size..].parts('/')
  }

  if inner.prefix.starts_with(outer.prefix) {
    spec a = outer.prefix[..outer.prefix.size - 1]
    spec b = inner.prefix[..inner.prefix.size - 1]
    parts_join(a, '/', inner.prefix[outer.prefix.size..])
    parts_join(b, '/', [])
  }
}

// A place has just one spelling.
pub proof fn same_names(a: TreePath, b: TreePath) {
  about a.names(), b.names()
  claim (a == b) == (a.names() == b.names())

  prefixes_agree(a, b)
  prefixes_agree(b, a)
}

// Cutting at the last slash takes off the last part.
proof fn last_part(text: [u8]) {
  claim if text.find_last('/') is some(at) {
    text.parts('/') == text[..at].parts('/') + [text[at + 1..]]
  }
}

// Two places in one folder are below the same places, and beside the same ones.
pub proof fn siblings(a: TreePath, b: TreePath) {
  require a.is_beside(b)
  claim every above: TreePath {
    (a.is_in(above) and a != above) == (b.is_in(above) and b != above)
  }

  claim every other: TreePath {
    a.is_beside(other) == b.is_beside(other) and other.is_beside(a) == other.is_beside(b)
  }

  claim if a.has_name_of(b) { a == b }
}

// A folder's child ends up as a child of the folder's target, under the same name.
pub proof fn child_image(child: TreePath, image: TreePath, folder: TreePath, target: TreePath) {
  require child.is_child_of(folder), image.is_image(child, folder, target)
  claim image.is_child_of(target) and image.has_name_of(child)
}

// What's above a child is its folder or above that, and what's beside it is in that folder.
pub proof fn around_child(child: TreePath, folder: TreePath) {
  require child.is_child_of(folder)
  claim every above: TreePath {
    child.is_in(above) == (above == child or folder.is_in(above))
  }

  claim every other: TreePath {
    child.is_beside(other) == other.is_child_of(folder)
      and other.is_beside(child) == other.is_child_of(folder)
  }
}
