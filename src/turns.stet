// Decides which operations may run. Each waits for the earlier ones that overlap it, so those that
// overlap run in the order that they came, and none can be overtaken forever.
import ./order { Order }
import ./path { TreePath }

pub type OperationId = Int

data Ticket { order: Frozen<Order>, waits_for: Set<OperationId> }

pub type Turns { tickets: Map<OperationId, Ticket> = Map(), last_id: OperationId = 0 }
  claim every id, _ in @tickets { id <= @last_id }
  // An operation waits for exactly the earlier ones that overlap it and haven't left.
  claim every id, ticket in @tickets {
    every other: OperationId {
      ticket.waits_for.has(other)
        == (other < id
          and @tickets.get(other) is some(earlier)
          and earlier.order.shares_a_place_with(ticket.order))
    }
  }

pub spec fn Turns.has(self, id: OperationId, order: Order) -> Bool {
  @tickets.get(id) is some(ticket) and identical(ticket.order.value, order)
}

pub spec fn Turns.has_ticket(self, id: OperationId) -> Bool { @tickets.has(id) }

pub spec fn Turns.has_turn(self, id: OperationId) -> Bool {
  @tickets.get(id) is some(ticket) and ticket.waits_for.is_empty()
}

// True if an operation has kept its place in the line, and its turn if it had that.
pub spec fn Turns.keeps(self, earlier: Turns, id: OperationId) -> Bool {
  if earlier.tickets.get(id) is some(ticket) {
    @has(id, ticket.order.value) and if earlier.has_turn(id) { @has_turn(id) }
  } else {
    not @has_ticket(id)
  }
}

pub fn Turns.new() -> Turns { Turns {} }

// Puts an order at the end of the line, and returns a new id for it.
pub fn Turns.join(edit self, order: Frozen<Order>) -> OperationId {
  claim @has(result, order.value) and not (old @tickets).has(result)
  claim every id: OperationId { id == result or @keeps(old self, id) }

  var waits_for = Set<OperationId>()
  for id, earlier in @tickets {
    invariant every other: OperationId {
      waits_for.has(other)
        == (not _rest.has(other)
          and @tickets.get(other) is some(seen)
          and seen.order.shares_a_place_with(order))
    }

    if earlier.order.overlaps(order) { waits_for.add(id) }
  }

  @last_id += 1
  @tickets[@last_id] = Ticket { order, waits_for }
  @last_id
}

pub fn Turns.leave(edit self, id: OperationId) {
  claim not @tickets.has(id)
  claim every other: OperationId { other == id or @keeps(old self, other) }

  @tickets.swap_remove(id)
  for _, edit ticket in @tickets { ticket.waits_for.swap_remove(id) }
}

pub fn Turns.is_due(self, id: OperationId) -> Bool {
  claim result == @has_turn(id)

  @tickets[id].waits_for.is_empty()
}

pub fn Turns.waits_for(self, id: OperationId) -> List<OperationId> {
  @tickets[id].waits_for.keys().sorted()
}

// Two operations that overlap are never both due, and the oldest always is, so the line can't jam.
pub proof fn turns_are_safe_and_fair(turns: Turns, first: OperationId, second: OperationId) {
  require turns.tickets.has(first) and turns.tickets.has(second) and first < second
  claim if turns.tickets[first].order.shares_a_place_with(turns.tickets[second].order) {
    not turns.is_due(second)
  }

  // No place is ever held by two that may both run.
  claim every place: TreePath {
    if turns.tickets[first].order.has_hold_on(place.names())
        and turns.tickets[second].order.has_hold_on(place.names()) {
      not turns.is_due(second)
    }
  }

  claim if every id, _ in turns.tickets { first <= id } { turns.is_due(first) }
}

pub proof fn turns_are_apart(
  turns: Turns,
  id: OperationId,
  order: Order,
  other: OperationId,
  other_order: Order,
) {
  require turns.has(id, order), turns.has(other, other_order), id != other
  require turns.has_turn(id), turns.has_turn(other)
  claim every place: TreePath {
    not (order.has_hold_on(place.names()) and other_order.has_hold_on(place.names()))
  }

  turns_are_safe_and_fair(turns, min(id, other), max(id, other))
}
