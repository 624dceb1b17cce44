// What the tests of several modules share.
import ./path { TreePath }
import ./protocol { Notice }
import ./state { State, WindowId }
import ./tree { Tree }

// A budget for the lines of any account.
pub const plenty = 1 << 40

pub fn at(text: Str) -> TreePath { TreePath.read(text) else panic("{text} isn't a path") }

// Builds a tree from a text such as "/home/docs/ /home/docs/a=30:draft", where a folder ends with a
// slash, and a file has a size and perhaps a content. Home holds 1,000 bytes, and usb 100.
pub fn tree_of(layout: Str) -> Tree {
  var tree = Tree([("home", 1000), ("usb", 100)])
  for word in layout.words() {
    if word.cut('=') is (name, some(file)) {
      (size, content) = file.cut(':')
      tree.create(at(name), :file(size.to_int() else panic("no size"), content else ""))
    } else {
      tree.create(at(word.trim_suffix("/")), :folder)
    }
  }

  tree
}

// The reverse of tree_of.
pub fn layout_of(tree: Tree) -> Text {
  places =
    tree.subtree(path.root()).filter(place => not place.is_root() and not place.parent().is_root())
  words = places.map(place => match tree.at(place) {
    :folder => "{place}/"
    :file(size, "") => "{place}={size}"
    :file(size, content) => "{place}={size}:{content}"
  })

  words.join(" ")
}

// Does what a connection does for a window that reads at once.
pub fn read_notices(edit state: State, window: WindowId) -> List<Frozen<Notice>> {
  notices = state.take_notices(window)
  for notice in notices { state.mark_sent(window, notice) }
  notices
}
