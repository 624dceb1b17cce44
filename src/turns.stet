// Decides which operations may run. Each waits for the earlier ones that overlap it, so those that
// overlap run in the order that they came, and none can be overtaken forever.
import ./order { Order }
import ./path { TreePath }

pub type OperationId = Int

// `behind` has the overlapping operations that were in the line when it joined. It never changes,
// so that leaving doesn't copy it, which a full server has no memory for.
data Ticket { order: Frozen<Order>, behind: Frozen<Set<OperationId>> }

pub type Turns { tickets: Map<OperationId, Ticket> = Map(), last_id: OperationId = 0 }
  claim every id, _ in @tickets { id <= @last_id }
  // An operation waits for exactly the earlier ones that overlap it and haven't left.
  claim every id, ticket in @tickets {
    every other: OperationId {
      if @tickets.get(other) is some(earlier) {
        ticket.behind.has(other) == (other < id and earlier.order.shares_a_place_with(ticket.order))
      } else {
        other < id or not ticket.behind.has(other)
      }
    }
  }

pub spec fn Turns.has(self, id: OperationId, order: Order) -> Bool {
  @tickets.get(id) is some(ticket) and identical(ticket.order.value, order)
}

pub spec fn Turns.has_ticket(self, id: OperationId) -> Bool { @tickets.has(id) }

pub spec fn Turns.has_turn(self, id: OperationId) -> Bool {
  @tickets.get(id) is some(ticket)
    and every other: OperationId { not (ticket.behind.has(other) and @tickets.has(other)) }
}

// True if an operation has kept its place in the line, and its turn if it had that.
pub spec fn Turns.keeps(self, earlier: Turns, id: OperationId) -> Bool {
  if earlier.tickets.get(id) is some(ticket) {
    @has(id, ticket.order.value) and if earlier.has_turn(id) { @has_turn(id) }
  } else {
    not @has_ticket(id)
  }
}

pub fn Turns.new() -> Turns { Turns {} }

pub fn Turns.next_id(self) -> OperationId { @last_id + 1 }

// Puts an order at the end of the line, and returns a new id for it.
pub fn Turns.join(edit self, order: Frozen<Order>) -> OperationId {
  claim @has(result, order.value) and not (old @tickets).has(result)
  claim every id: OperationId { id == result or @keeps(old self, id) }

  var behind = Set<OperationId>()
  for id, earlier in @tickets {
    invariant every other: OperationId {
      behind.has(other)
        == (not _rest.has(other)
          and @tickets.get(other) is some(seen)
          and seen.order.shares_a_place_with(order))
    }

    if earlier.order.overlaps(order) { behind.add(id) }
  }

  @last_id = @next_id()
  @tickets[@last_id] = Ticket { order, behind: Frozen.of(behind) }
  @last_id
}

pub fn Turns.leave(edit self, id: OperationId) {
  claim not @tickets.has(id)
  claim every other: OperationId { other == id or @keeps(old self, other) }

  @tickets.swap_remove(id)
}

pub fn Turns.is_due(self, id: OperationId) -> Bool {
  claim result == @has_turn(id)

  not @tickets[id].behind.any(other => @tickets.has(other))
}

pub fn Turns.waits_for(self, id: OperationId) -> List<OperationId> {
  @tickets[id].behind.keys().filter(other => @tickets.has(other)).sorted()
}

// Two operations that overlap are never both due, and the oldest always is, so the line can't jam.
pub proof fn turns_are_safe_and_fair(turns: Turns, first: OperationId, second: OperationId) {
  require turns.tickets.has(first) and turns.tickets.has(second) and first < second
  claim if turns.tickets[first].order.shares_a_place_with(turns.tickets[second].order) {
    not turns.is_due(second)
  }

  // No place is ever held by two that may both run.
  claim every place: TreePath {
    if turns.tickets[first].order.has_hold_on(place.names())
        and turns.tickets[second].order.has_hold_on(place.names()) {
      not turns.is_due(second)
    }
  }

  claim if every id, _ in turns.tickets { first <= id } { turns.is_due(first) }
}

pub proof fn turns_are_apart(
  turns: Turns,
  id: OperationId,
  order: Order,
  other: OperationId,
  other_order: Order,
) {
  require turns.has(id, order), turns.has(other, other_order), id != other
  require turns.has_turn(id), turns.has_turn(other)
  claim every place: TreePath {
    not (order.has_hold_on(place.names()) and other_order.has_hold_on(place.names()))
  }

  turns_are_safe_and_fair(turns, min(id, other), max(id, other))
}
