import ./helpers { at, layout_of, tree_of }

test "a new entry needs a free name in a folder on a volume" {
  var tree = Tree([("home", 10)])
  tree.create(at("/home/b"), :file(4, "text"))
  tree.create(at("/home/a"), :folder)
  expect tree.names_in(at("/home")) == ["a", "b"]
  expect tree.get(at("/home/b")) == :file(4, "text")

  expect tree.create(at(each("/", "/home", "/home/b")), :folder) fails :name_taken
  expect tree.create(at("/usb"), :folder) fails :outside_volumes
  expect tree.create(at(each("/usb/a", "/home/c/d")), :folder) fails :missing
  expect tree.create(at("/home/b/c"), :folder) fails :not_a_folder
}

test "a volume can be filled to its last byte, and no further" {
  var tree = Tree([("home", 10), ("usb", 1)])
  tree.create(at("/home/a"), :file(10, ""))
  expect tree.create(at("/home/b"), :file(1, "")) fails :no_space
  tree.create(at("/home/b"), :file(0, ""))
  tree.create(at("/usb/b"), :file(1, ""))
  expect tree.volumes.at("home").used == Tally { files: 2, bytes: 10 }
}

test "a path can have 1,024 bytes, and no more" {
  var tree = Tree([("v", 0)]), folder = at("/v")
  for _ in 0..4 {
    folder = folder.join("x".repeat(254))
    tree.create(folder, :folder)
  }

  tree.create(folder.join("a"), :folder)
  expect tree.create(folder.join("ab"), :folder) fails :too_long
}

test "a volume holds 100,000 files and folders, and no more" {
  var volume = Volume(0)
  expect volume.reserve(Tally { files: 99_999 }) and volume.reserve(Tally { folders: 1 })
  expect not volume.reserve(Tally { files: 1 })
}

// ## Transfers

test "a move changes nothing until its last byte has arrived" {
  before = "/home/a=30:new /usb/a=5:old"
  var tree = tree_of(before)
  var transfer = tree.begin(at("/home/a"), at("/usb/a"), true, may_replace: true)
  expect transfer.advance(29) == 29 and not transfer.is_complete()
  expect layout_of(tree) == before

  expect transfer.advance(29) == 1 and transfer.is_complete()
  tree.finish(transfer)
  expect layout_of(tree) == "/usb/a=30:new"
  expect tree.volumes.at("home").used == Tally {}
  expect tree.volumes.at("usb").used == Tally { files: 1, bytes: 30 }
}

test "a transfer keeps its room from others, until it's abandoned" {
  before = "/home/a=60 /home/b=60"
  var tree = tree_of(before)
  transfer = tree.begin(at("/home/a"), at("/usb/a"), false)
  expect tree.begin(at("/home/b"), at("/usb/b"), false) fails :no_space

  tree.abandon(transfer)
  expect layout_of(tree) == before and tree.volumes.at("usb").reserved == Tally {}
  _ = tree.begin(at("/home/b"), at("/usb/b"), false)
}

test "a move within a full volume is complete at once, and replaces a whole folder" {
  var tree = tree_of("/usb/new/ /usb/new/a=90 /usb/old/ /usb/old/b=10")
  transfer = tree.begin(at("/usb/new"), at("/usb/old"), true, may_replace: true)
  expect transfer.is_complete()
  tree.finish(transfer)
  expect layout_of(tree) == "/usb/old/ /usb/old/a=90"
  expect tree.volumes.at("usb").used == Tally { files: 1, folders: 1, bytes: 90 }
}

test "a transfer doesn't begin if one of its paths would be too long" {
  name = "x".repeat(254)
  var tree = tree_of("/usb/a/"), folder = at("/usb/a")
  for _ in 0..3 {
    folder = folder.join(name)
    tree.create(folder, :folder)
  }

  expect tree.begin(at("/usb/a"), at("/usb/{"y".repeat(255)}"), true) fails :too_long
  _ = tree.begin(at("/usb/a"), at("/usb/{name}"), true)
}

// ## Renaming

test "a renamed folder keeps all that's in it, and needs no room" {
  var tree = tree_of("/usb/d/ /usb/d/a=60:A /usb/d/sub/ /usb/d/sub/b=40:B /usb/d2/")
  tree.rename(at("/usb/d"), tree.check_rename(at("/usb/d"), "e"))
  expect layout_of(tree) == "/usb/d2/ /usb/e/ /usb/e/a=60:A /usb/e/sub/ /usb/e/sub/b=40:B"
  expect tree.volumes.at("usb").used == Tally { files: 2, folders: 3, bytes: 100 }
}

test "a rename needs something on a volume, and a name that nothing else has" {
  tree = tree_of("/home/a=1 /home/d/")
  expect tree.check_rename(at(each("/", "/home")), each("home", "usb", "x")) fails :outside_volumes
  expect tree.check_rename(at(each("/nope", "/home/nope", "/home/a/x")), "a") fails :missing
  expect tree.check_rename(at("/home/a"), "d") fails :name_taken
  expect tree.check_rename(at("/home/a"), "a") == at("/home/a")
}

test "a name that's both taken and too long is refused as taken" {
  long = "x".repeat(255)
  var tree = tree_of("/usb/a/ /usb/{long}/")
  for depth in 1..=3 { tree.create(at("/usb/a" + "/{long}".repeat(depth)), :folder) }
  expect tree.check_rename(at("/usb/a"), long) fails :name_taken
  expect tree.check_rename(at("/usb/a"), "y".repeat(255)) fails :too_long

  file = at("/usb/a" + "/{long}".repeat(3) + "/f")
  tree.create(file, :file(0, ""))
  expect tree.check_rename(file, "y".repeat(249)).size() == 1024
  expect tree.check_rename(file, "y".repeat(250)) fails :too_long
}

// ## The trash

test "what's in the trash takes its room, and its batch lasts as long as any of it" {
  var tree = tree_of("/usb/d/ /usb/d/a=60 /usb/d/b=40")
  batch = Batch { id: 7, from: at("/usb") }
  item = batch.shelf().join("d")
  transfer = tree.begin(at("/usb/d"), item, true)
  tree.finish(transfer)
  whole = Tally { files: 2, folders: 1, bytes: 100 }
  expect layout_of(tree) == "" and tree.volumes.at("usb").used == whole
  expect tree.trash_total("usb") == whole and tree.trash_total("home") == Tally {}
  expect shown_path(item.join("a"), tree.batch_at(item)) == "/usb/d/a"

  tree.remove(item.join("a"))
  expect tree.item_total(item) == Tally { files: 1, folders: 1, bytes: 40 }

  tree.remove(item)
  expect tree.batches.is_empty() and tree.trash_totals.is_empty()
  expect tree.children.size() == tree_of("").children.size()
  expect tree.volumes.at("usb").used == Tally {}
}
