// What the tests of several modules share.
import ./path { TreePath }

pub fn at(text: Str) -> TreePath { TreePath.read(text) else panic("{text} isn't a path") }
