import ./helpers { at }

test "a folder can't go inside itself" {
  into = at(each("/home/docs", "/home/docs/old/2020"))
  action = each(Action.move_into(into), Action.copy_into(into))
  expect Order(action, at("/home"), Set.of(["a", "docs"])) fails :inside_itself
}

test "a folder can go into one whose name only begins the same way" {
  _ = Order(:move_into(at("/home/docs 2")), at("/home"), Set.of(["docs"]))
}

test "things can be copied into their own folder, but not moved there" {
  _ = Order(:copy_into(at("/home")), at("/home"), Set.of(["a"]))
  expect Order(:move_into(at("/home")), at("/home"), Set.of(["a"])) fails :already_there
}

test "volumes can't be added or taken away" {
  expect Order(:discard, at("/"), Set.of(["home"])) fails :outside_volumes
  expect Order(:copy_into(at("/")), at("/home"), Set.of(["a"])) fails :outside_volumes
}

test "a folder's path can't be over the limit" {
  longest = "/a".repeat(512)
  _ = Order(:copy_into(at(longest)), at(longest), Set.of(["b"]))
  expect Order(:discard, at("{longest}a"), Set.of(["b"])) fails :too_long
  expect Order(:copy_into(at("{longest}a")), at("/home"), Set.of(["b"])) fails :too_long
}

// Returns every order in a small tree, beside the tops of what it holds.
fn small_orders() -> List<(Order, List<Text>)> {
  folders = ["/v", "/v/a", "/v/ab", "/v/a/a", "/v/a/ab", "/v/a/a/a", "/w"]
  selections: List<List<Name>> = [["a"], ["ab"], ["a", "ab"]]
  var orders = List<(Order, List<Text>)>()
  for from in folders {
    for names in selections {
      sources = names.map(name => "{from}/{name}/")
      orders.push((Order(:discard, at(from), Set.of(names)), sources))
      for into in folders {
        order = Order(:copy_into(at(into)), at(from), Set.of(names)) catch :inside_itself {
          continue
        }

        orders.push((order, sources + ["{into}/"]))
      }
    }
  }

  orders
}

test "an order names part of what's at or above one of its tops, and holds what's at or below" {
  for (order, tops) in small_orders() {
    for place in ["/v", "/v/a", "/v/ab", "/v/b", "/v/a/a", "/v/a/b", "/v/a/a/a/a/a", "/w/a"] {
      expect order.names_part_of(at(place)) == tops.any(top => top.starts_with("{place}/"))
      expect order.holds(at(place)) == tops.any(top => "{place}/".starts_with(top))
    }
  }
}

test "two orders overlap exactly when a folder of one is in a folder of the other" {
  orders = small_orders()
  for (first, mine) in orders {
    for (second, theirs) in orders {
      expect first.overlaps(second)
        == mine.any(a => theirs.any(b => a.starts_with(b) or b.starts_with(a)))
    }
  }
}
