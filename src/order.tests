import ./helpers { at }

test "a folder can't go inside itself" {
  into = at(each("/home/docs", "/home/docs/old/2020"))
  action = each(Action.move_into(into), Action.copy_into(into))
  expect Order(action, at("/home"), Set.of(["a", "docs"])) fails :inside_itself
}

test "a folder can go into one whose name only begins the same way" {
  _ = Order(:move_into(at("/home/docs 2")), at("/home"), Set.of(["docs"]))
}

test "things can be copied into their own folder, but not moved there" {
  _ = Order(:copy_into(at("/home")), at("/home"), Set.of(["a"]))
  expect Order(:move_into(at("/home")), at("/home"), Set.of(["a"])) fails :already_there
}

test "volumes can't be added or taken away" {
  expect Order(:discard, at("/"), Set.of(["home"])) fails :outside_volumes
  expect Order(:copy_into(at("/")), at("/home"), Set.of(["a"])) fails :outside_volumes
}
