import ./helpers { at }

test "a path prints as it was written" {
  text = each("/", "/home", "/home/my docs/é.txt", "/home/...")
  expect "{at(text)}" == text and at(text).size() == text.size
}

test "a place has no second spelling" {
  text = each("", "home", "/home/", "//home", "/home//a", "/home/.", "/home/a/..", "/home/a\n")
  expect TreePath.read(text) is none
}

expect is_name("x".repeat(255)) and not is_name("x".repeat(256))

test "a path comes apart into its names" {
  expect at("/home/docs/a").parent() == at("/home/docs") and at("/home").parent() == root()
  expect at("/home/docs/a").name() == "a" and at("/home").name() == "home"
  expect at("/home/docs/a").volume() == "home"
  expect at("/home").name_toward(at("/home/docs/a")) == "docs"
  expect at("/home").name_toward(each(at("/home"), at("/homely/a"), root())) is none
}

// The second word begins with the first, which a test of prefixes could get wrong.
type Word = a | ab | b

fn path_of(words: [Word]) -> TreePath { at("/" + words.map(word => word.name).join("/")) }

test "a path contains exactly those that begin with its names" (outer: [Word], inner: [Word]) {
  expect path_of(outer).contains(path_of(inner)) == (inner.first_items(outer.size) == outer)
  expect path_of(outer).contains(path_of(outer + inner))
}

test "no path that can be read is in the trash, or holds any of it" {
  place = batch_shelf("home", 7).join("old").join("a")
  expect TreePath.read("{place}") is none
  expect not each(root(), at("/home"), at("/trash"), at("/{place}")).overlaps(place)
  expect not at("/trash").is_shelf() and at("/{place}").batch() is none
}

test "a place in the trash has a volume, a batch and an item" {
  item = batch_shelf("home", 7).join("old")
  place = each(item, item.join("é").join("a"))
  expect place.volume() == "home" and place.batch() == 7 and place.item() == item
  expect item.parent().is_shelf() and not place.is_shelf()
}
