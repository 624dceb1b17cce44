import ./helpers { at, layout_of, plenty, tree_of }
import ./order { Action }

const docs = "/home/docs/ /home/docs/a=30 /home/docs/old/ /home/docs/old/b=50"

fn start(tree: Tree, action: Action, from: Str, names: Str) -> Operation {
  order = Order(action, at(from), Set.of(names.words().map(name => path.Name(copy name))))
  var operation = Operation(Frozen.of(order), proof_only(tree))
  operation.start(tree, plenty)
  operation
}

fn Operation.run(edit self, edit tree: Tree) { @step(edit tree, 1000, plenty) }

fn Operation.cancel(edit self, edit tree: Tree) {
  @stop(edit tree, :canceled)
  @run(edit tree)
}

// The account's lines, as in "/home/a copied /usb/a".
fn Operation.report(self) -> List<Text> {
  @account.unsent.map(line => {
    var text = "{line.path} {line.outcome.name}"
    if line.target is some(target) { text.add(" {target}") }
    if line.choice is some(choice) { text.add(" {choice.name}") }
    if line.reason is some(reason) { text.add(" {reason.name}") }
    text
  })
}

test "a copy counts its work, and each file appears only once it's whole" {
  var tree = tree_of(docs)
  var operation = start(tree, :copy_into(at("/usb")), "/home", "docs")
  expect operation.total == Tally { files: 2, folders: 2, bytes: 80 }

  operation.step(edit tree, 79, plenty)
  expect operation.handled() == Tally { files: 1, folders: 2, bytes: 79 }
  expect layout_of(tree) == "{docs} /usb/docs/ /usb/docs/a=30 /usb/docs/old/"

  operation.step(edit tree, 1, plenty)
  expect operation.is_finished() and operation.handled() == operation.total
  expect layout_of(tree) == "{docs} {docs.replace("home", "usb")}"
  expect operation.report() == [
    "/home/docs copied /usb/docs",
    "/home/docs/a copied /usb/docs/a",
    "/home/docs/old copied /usb/docs/old",
    "/home/docs/old/b copied /usb/docs/old/b",
  ]
}

test "a move leaves behind what doesn't fit, and carries on with the rest" {
  var tree = tree_of("{docs} /home/docs/big=71")
  var operation = start(tree, :move_into(at("/usb")), "/home", "docs")
  operation.run(edit tree)
  expect layout_of(tree) == "/home/docs/ /home/docs/big=71 {docs.replace("home", "usb")}"
  expect operation.report() == [
    "/home/docs/a moved /usb/docs/a",
    "/home/docs/big failed no_space",
    "/home/docs/old/b moved /usb/docs/old/b",
    "/home/docs/old moved /usb/docs/old",
    "/home/docs partly_moved /usb/docs",
  ]
}

test "a move within a volume copies no bytes, and still accounts for each file" {
  var tree = tree_of("{docs} /home/x/")
  var operation = start(tree, :move_into(at("/home/x")), "/home", "docs")
  operation.step(edit tree, 0, plenty)
  expect operation.is_finished() and operation.handled() == operation.total
  expect layout_of(tree) == "/home/x/ {docs.replace("home", "home/x")}"
  expect operation.report().has("/home/docs/old/b moved /home/x/docs/old/b")
}

test "a discard frees its room, and reports a name that isn't there" {
  var tree = tree_of("{docs} /home/keep=1")
  var operation = start(tree, :discard, "/home", "gone docs")
  operation.run(edit tree)
  expect layout_of(tree) == "/home/keep=1"
  expect tree.volumes.at("home").used == Tally { files: 1, bytes: 1 }
  expect operation.report() == [
    "/home/gone failed missing",
    "/home/docs/a discarded",
    "/home/docs/old/b discarded",
    "/home/docs/old discarded",
    "/home/docs discarded",
  ]
}

test "nothing moves if the destination isn't a folder" {
  before = "{docs} /usb/file=1"
  var tree = tree_of(before)
  var operation = start(tree, :move_into(at(each("/usb/file", "/usb/gone"))), "/home/docs", "old")
  operation.run(edit tree)
  expect layout_of(tree) == before
  expect operation.report()
    == ["/home/docs/old/b failed no_destination", "/home/docs/old failed no_destination"]
}

// ## Canceling

test "canceling a move keeps each file whole, on one side or the other" {
  var tree = tree_of("{docs} /home/docs/z=1")
  var operation = start(tree, :move_into(at("/usb")), "/home", "docs")
  operation.step(edit tree, 79, plenty)
  operation.cancel(edit tree)
  expect layout_of(tree)
    == "/home/docs/ /home/docs/old/ /home/docs/old/b=50 /home/docs/z=1 /usb/docs/ /usb/docs/a=30 /usb/docs/old/"
  expect tree.volumes.at("usb").reserved == Tally {}
  expect operation.report() == [
    "/home/docs/a moved /usb/docs/a",
    "/home/docs/old/b canceled",
    "/home/docs/z canceled",
    "/home/docs/old partly_moved /usb/docs/old",
    "/home/docs partly_moved /usb/docs",
  ]
}

test "canceling a long discard keeps the files that it hasn't reached" {
  var tree = tree_of("/home/docs/")
  for i in 0..=max_discards_per_tick { tree.create(at("/home/docs/{i.zero_pad(4)}"), :file(0, "")) }
  var operation = start(tree, :discard, "/home", "docs")
  operation.step(edit tree, 0, plenty)
  operation.cancel(edit tree)
  expect layout_of(tree) == "/home/docs/ /home/docs/2000=0"
  expect operation.report().last_items(3)
    == ["/home/docs/1999 discarded", "/home/docs/2000 canceled", "/home/docs canceled"]
}

test "a discard keeps to its pace, however many steps a tick takes" {
  var tree = tree_of("/home/docs/")
  for i in 0..=max_discards_per_tick { tree.create(at("/home/docs/{i}"), :file(0, "")) }
  var operation = start(tree, :discard, "/home", "docs")
  operation.step(edit tree, 0, 1)
  while operation.can_sweep() {
    _ = operation.take_lines()
    operation.step(edit tree, 0, 10_000, is_new_tick: false)
  }

  expect tree.names_in(at("/home/docs")).size == 1
}

test "a sweep goes a place at a time when there's no budget, and can be canceled anywhere" {
  var tree = tree_of(docs)
  var operation = start(tree, :discard, "/home", "docs gone")
  places = ["/home/docs/a", "/home/docs/old/b", "/home/docs/old", "/home/docs"]
  steps = each(0..=4)
  for index in 0..=4 {
    if index == steps { operation.stop(edit tree, :canceled) }
    expect not operation.is_finished()
    operation.step(edit tree, 0, 1)
    expect operation.report() == [
      match places.get(index) {
        some(place) => "{place} {if index < steps { "discarded" } else { "canceled" }}"
        none => "/home/gone failed missing"
      },
    ]
    _ = operation.take_lines()
  }

  expect operation.is_finished()
  for index, place in places { expect tree.has(at(place)) == (index >= steps) }
}

// ## Clashes

fn Operation.open_question(self) -> Question { @question() else panic("nothing was asked") }

// Runs until there's a question about `source`, answers it, and runs on.
fn Operation.settle(edit self, edit tree: Tree, source: Str, choice: Choice) {
  @run(edit tree)
  question = @open_question()
  expect question.clash.source == at(source)
  @answer(question.number, choice)
  @run(edit tree)
}

test "other files carry on while a question waits" {
  var tree = tree_of("/home/a=1:new /home/b=1:new /home/c=1 /usb/a=1:old /usb/b=1:old")
  var operation = start(tree, :move_into(at("/usb")), "/home", "a b c")
  operation.run(edit tree)
  expect layout_of(tree) == "/home/a=1:new /home/b=1:new /usb/a=1:old /usb/b=1:old /usb/c=1"
  expect not operation.is_finished()
  expect operation.open_question().choices == [:skip, :replace, :keep_both]
  expect operation.answer(1, :merge) fails :not_offered

  operation.settle(edit tree, "/home/a", :replace)
  expect operation.answer(1, :replace) fails :no_such_question
  operation.settle(edit tree, "/home/b", :skip)
  expect operation.is_finished()
  expect layout_of(tree) == "/home/b=1:new /usb/a=1:new /usb/b=1:old /usb/c=1"
  expect operation.report()
    == ["/home/c moved /usb/c", "/home/a moved /usb/a replace", "/home/b skipped skip"]
}

const two_folders = "/home/d/ /home/d/a=9:new /home/d/b=9 /usb/d/ /usb/d/a=1:old /usb/d/c=1"

test "a merge asks again about the clashes inside" {
  var tree = tree_of(two_folders)
  var operation = start(tree, :move_into(at("/usb")), "/home", "d")
  operation.settle(edit tree, "/home/d", :merge)
  operation.settle(edit tree, "/home/d/a", :keep_both)
  expect layout_of(tree) == "/usb/d/ /usb/d/a=1:old /usb/d/a (2)=9:new /usb/d/b=9 /usb/d/c=1"
  expect operation.report().last() == "/home/d moved /usb/d merge"
}

test "a folder is replaced all at once, or not at all" {
  var tree = tree_of(two_folders)
  var operation = start(tree, :move_into(at("/usb")), "/home", "d")
  operation.run(edit tree)
  operation.answer(1, :replace)
  operation.step(edit tree, 17, plenty)
  if each(true, false) {
    operation.cancel(edit tree)
    expect layout_of(tree) == two_folders
  } else {
    operation.step(edit tree, 1, plenty)
    expect layout_of(tree) == "/usb/d/ /usb/d/a=9:new /usb/d/b=9"
  }

  expect operation.report().size == 3
}

test "a replacement that doesn't fit beside the old file leaves both alone" {
  before = "/home/a=60:new /usb/a=60:old"
  var tree = tree_of(before)
  var operation = start(tree, :move_into(at("/usb")), "/home", "a")
  operation.settle(edit tree, "/home/a", :replace)
  expect layout_of(tree) == before and operation.report() == ["/home/a failed no_space"]
}

test "keeping both doesn't take a name that another source needs" {
  var tree = tree_of("/home/a.txt=1 /usb/a.txt=2")
  tree.create(at("/home/a (2).txt"), :file(3, ""))
  tree.create(at("/usb/a (3).txt"), :file(4, ""))
  order = Order(:copy_into(at("/usb")), at("/home"), Set.of(["a.txt", "a (2).txt"]))
  var operation = Operation(Frozen.of(order), proof_only(tree))
  operation.start(tree, plenty)
  operation.step(edit tree, 0, plenty)
  operation.answer(1, :keep_both)
  operation.run(edit tree)
  expect layout_of(tree)
    .ends_with("/usb/a (2).txt=3 /usb/a (3).txt=4 /usb/a (4).txt=1 /usb/a.txt=2")
}

test "a copy into its own folder can only be skipped or kept beside itself" {
  var tree = tree_of("/home/d/ /home/d/a=1")
  var operation = start(tree, :copy_into(at("/home")), "/home", "d")
  operation.run(edit tree)
  expect operation.open_question().choices == [:skip, :keep_both]
  operation.settle(edit tree, "/home/d", :keep_both)
  expect layout_of(tree) == "/home/d/ /home/d/a=1 /home/d (2)/ /home/d (2)/a=1"
}

test "a folder can be merged into its parent, but can't replace it" {
  var tree = tree_of("/home/a/ /home/a/a/ /home/a/a/a/ /home/a/a/x=1")
  var operation = start(tree, :move_into(at("/home")), "/home/a", "a")
  operation.run(edit tree)
  expect operation.open_question().choices == [:skip, :merge, :keep_both]
  operation.settle(edit tree, "/home/a/a", :merge)

  // The innermost folder's name is taken by the one that's being moved.
  expect operation.open_question().choices == [:skip, :keep_both]
  operation.settle(edit tree, "/home/a/a/a", :keep_both)
  expect layout_of(tree) == "/home/a/ /home/a/a (2)/ /home/a/x=1"
}

// ## Apply to all

test "apply to all settles the waiting clashes and the later ones, of the same kind only" {
  var tree = tree_of(
    "/home/a=1:new /home/b=1:new /home/c=1:new /home/d/ /home/d/e=1:new "
      + "/usb/a=1:old /usb/b=1:old /usb/c/ /usb/d/ /usb/d/e=1:old"
  )
  var operation = start(tree, :move_into(at("/usb")), "/home", "a b c d")
  operation.run(edit tree)
  operation.answer(1, :replace, apply_to_all: true)
  operation.settle(edit tree, "/home/c", :skip)
  operation.settle(edit tree, "/home/d", :merge)
  expect operation.is_finished()
  expect layout_of(tree) == "/home/c=1:new /usb/a=1:new /usb/b=1:new /usb/c/ /usb/d/ /usb/d/e=1:new"
}

test "apply to all doesn't make a choice where it wouldn't be offered" {
  var tree = tree_of("/home/a/ /home/a/a/ /home/a/b/ /home/a/kept=1 /home/b/")
  var operation = start(tree, :move_into(at("/home")), "/home/a", "b a")
  operation.run(edit tree)
  operation.answer(1, :replace, apply_to_all: true)
  operation.settle(edit tree, "/home/a/a", :skip)
  expect layout_of(tree) == "/home/a/ /home/a/a/ /home/a/kept=1 /home/b/"
}
