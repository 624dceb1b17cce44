import ./helpers { at }
import ./order { Action }
import ./path { Name }

fn Turns.add(edit self, action: Action, from: Str, name: Name) -> OperationId {
  @join(Frozen.of(Order(action, at(from), Set.of([name]))))
}

test "operations wait only for the earlier ones that overlap them" {
  var turns = Turns()
  first = turns.add(:copy_into(at("/usb/x")), "/home", "docs")
  apart = turns.add(:move_into(at("/usb/y")), "/home", "music")
  second = turns.add(:move_into(at("/usb/z")), "/home/docs", "old")
  third = turns.add(:discard, "/usb/z", "a")
  expect turns.is_due(first) and turns.is_due(apart)

  // The third overlaps nothing that's running, but mustn't overtake the second.
  expect turns.waits_for(second) == [first] and turns.waits_for(third) == [second]

  turns.leave(first)
  expect turns.is_due(second) and not turns.is_due(third)
  turns.leave(second)
  expect turns.is_due(third)
}
