import ./helpers { at }

test "a new entry needs a free name in a folder on a volume" {
  var tree = Tree([("home", 10)])
  tree.create(at("/home/b"), :file(4, "text"))
  tree.create(at("/home/a"), :folder)
  expect tree.names_in(at("/home")) == ["a", "b"]
  expect tree.get(at("/home/b")) == :file(4, "text")

  expect tree.create(at(each("/", "/home", "/home/b")), :folder) fails :name_taken
  expect tree.create(at("/usb"), :folder) fails :outside_volumes
  expect tree.create(at(each("/usb/a", "/home/c/d")), :folder) fails :missing
  expect tree.create(at("/home/b/c"), :folder) fails :not_a_folder
}

test "a volume can be filled to its last byte, and no further" {
  var tree = Tree([("home", 10), ("usb", 1)])
  tree.create(at("/home/a"), :file(10, ""))
  expect tree.create(at("/home/b"), :file(1, "")) fails :no_space
  tree.create(at("/home/b"), :file(0, ""))
  tree.create(at("/usb/b"), :file(1, ""))
  expect tree.volumes.at("home").used == Tally { files: 2, bytes: 10 }
}

test "a path can have 1,024 bytes, and no more" {
  var tree = Tree([("v", 0)]), folder = at("/v")
  for _ in 0..4 {
    folder = folder.join("x".repeat(254))
    tree.create(folder, :folder)
  }

  tree.create(folder.join("a"), :folder)
  expect tree.create(folder.join("ab"), :folder) fails :too_long
}
