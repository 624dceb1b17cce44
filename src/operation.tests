import ./helpers { at, layout_of, tree_of }
import ./order { Action }

const docs = "/home/docs/ /home/docs/a=30 /home/docs/old/ /home/docs/old/b=50"

fn start(tree: Tree, action: Action, from: Str, names: Str) -> Operation {
  order = Order(action, at(from), Set.of(names.words().map(name => path.Name(copy name))))
  Operation(Frozen.of(order), tree)
}

fn Operation.run(edit self, edit tree: Tree) { @step(edit tree, 1000) }

// The account's lines, as in "/home/a copied /usb/a".
fn Operation.report(self) -> List<Text> {
  List.filled_by(@account.lines.size(), i => {
    line = @account.lines.get(i) else panic("no line")
    var text = "{line.path} {line.outcome.name}"
    if line.target is some(target) { text.add(" {target}") }
    if line.reason is some(reason) { text.add(" {reason.name}") }
    text
  })
}

test "a copy counts its work, and each file appears only once it's whole" {
  var tree = tree_of(docs)
  var operation = start(tree, :copy_into(at("/usb")), "/home", "docs")
  expect operation.total == Tally { files: 2, folders: 2, bytes: 80 }

  operation.step(edit tree, 79)
  expect operation.handled() == Tally { files: 1, folders: 2, bytes: 79 }
  expect layout_of(tree) == "{docs} /usb/docs/ /usb/docs/a=30 /usb/docs/old/"

  operation.step(edit tree, 1)
  expect operation.is_finished() and operation.handled() == operation.total
  expect layout_of(tree) == "{docs} {docs.replace("home", "usb")}"
  expect operation.report() == [
    "/home/docs copied /usb/docs",
    "/home/docs/a copied /usb/docs/a",
    "/home/docs/old copied /usb/docs/old",
    "/home/docs/old/b copied /usb/docs/old/b",
  ]
}

test "a move leaves behind what doesn't fit, and carries on with the rest" {
  var tree = tree_of("{docs} /home/docs/big=71")
  var operation = start(tree, :move_into(at("/usb")), "/home", "docs")
  operation.run(edit tree)
  expect layout_of(tree) == "/home/docs/ /home/docs/big=71 {docs.replace("home", "usb")}"
  expect operation.report() == [
    "/home/docs/a moved /usb/docs/a",
    "/home/docs/big failed no_space",
    "/home/docs/old/b moved /usb/docs/old/b",
    "/home/docs/old moved /usb/docs/old",
    "/home/docs partly_moved /usb/docs",
  ]
}

test "a move within a volume copies no bytes, and still accounts for each file" {
  var tree = tree_of("{docs} /home/x/")
  var operation = start(tree, :move_into(at("/home/x")), "/home", "docs")
  operation.step(edit tree, 0)
  expect operation.is_finished() and operation.handled() == operation.total
  expect layout_of(tree) == "/home/x/ {docs.replace("home", "home/x")}"
  expect operation.report().has("/home/docs/old/b moved /home/x/docs/old/b")
}

test "a discard frees its room, and reports a name that isn't there" {
  var tree = tree_of("{docs} /home/keep=1")
  var operation = start(tree, :discard, "/home", "gone docs")
  operation.run(edit tree)
  expect layout_of(tree) == "/home/keep=1"
  expect tree.volumes.at("home").used == Tally { files: 1, bytes: 1 }
  expect operation.report() == [
    "/home/gone failed missing",
    "/home/docs/a discarded",
    "/home/docs/old/b discarded",
    "/home/docs/old discarded",
    "/home/docs discarded",
  ]
}

test "nothing moves if the destination isn't a folder" {
  before = "{docs} /usb/file=1"
  var tree = tree_of(before)
  var operation = start(tree, :move_into(at(each("/usb/file", "/usb/gone"))), "/home/docs", "old")
  operation.run(edit tree)
  expect layout_of(tree) == before
  expect operation.report()
    == ["/home/docs/old failed no_destination", "/home/docs/old/b failed no_destination"]
}

// ## Canceling

test "canceling a move keeps each file whole, on one side or the other" {
  var tree = tree_of("{docs} /home/docs/z=1")
  var operation = start(tree, :move_into(at("/usb")), "/home", "docs")
  operation.step(edit tree, 79)
  operation.cancel(edit tree)
  expect layout_of(tree)
    == "/home/docs/ /home/docs/old/ /home/docs/old/b=50 /home/docs/z=1 /usb/docs/ /usb/docs/a=30 /usb/docs/old/"
  expect tree.volumes.at("usb").reserved == Tally {}
  expect operation.report() == [
    "/home/docs/a moved /usb/docs/a",
    "/home/docs/old/b canceled",
    "/home/docs/z canceled",
    "/home/docs/old partly_moved /usb/docs/old",
    "/home/docs partly_moved /usb/docs",
  ]
}

test "canceling a long discard keeps the files that it hasn't reached" {
  var tree = tree_of("/home/docs/")
  for i in 0..max_jobs_per_step { tree.create(at("/home/docs/{i.zero_pad(4)}"), :file(0, "")) }
  var operation = start(tree, :discard, "/home", "docs")
  operation.step(edit tree, 0)
  operation.cancel(edit tree)
  expect layout_of(tree) == "/home/docs/ /home/docs/1999=0"
  expect operation.report().last_items(3)
    == ["/home/docs/1998 discarded", "/home/docs/1999 canceled", "/home/docs canceled"]
}
