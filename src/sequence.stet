// A queue for shared state, like shared_state.Queue, whose contents a proof can follow.
import shared_state { Table, Visitor }

pub type Sequence<T: Copy + Owned> {
  rows: Table<Int, T> = Table(),
  start: Int = 0,
  end: Int = 0,
  pub readonly items: ProofOnly<List<T>> = proof_only([]),
}
  claim @items.size == @end - @start
  claim every key in @start..@end { identical(@rows.get(key), some(@items[key - @start])) }

pub fn Sequence.new<T: Copy + Owned>() -> Sequence<T> {
  claim result.items.size == 0

  Sequence<T> {}
}

pub fn Sequence.visit(edit self, edit visitor: Visitor) {
  claim identical(@items, old @items)

  @rows.visit(edit visitor)
}

pub fn Sequence.is_empty(self) -> Bool {
  claim result == (@items.size == 0)

  @start == @end
}

pub fn Sequence.first(self) -> read T? {
  claim identical(result, @items.first())

  if @is_empty() { none } else { @rows.at(@start) }
}

pub fn Sequence.push_back(edit self, take item: T) {
  claim identical(@items, old @items + [old item])

  @items = proof_only(@items + [item])
  @rows.put(@end, item)
  @end += 1
}

pub fn Sequence.push_front(edit self, take item: T) {
  claim identical(@items, [old item] + old @items)

  @items = proof_only([item] + @items)
  @start -= 1
  @rows.put(@start, item)
}

pub fn Sequence.pop_front(edit self) -> ignorable T? {
  claim match result {
    some(item) => identical(old @items, [item] + @items)
    none => (old @items).size == 0 and @items.size == 0
  }

  item = copy try @first()
  @rows.remove(@start)
  @start += 1
  @items = proof_only(@items[1..])
  item
}

test "items come off the front, whichever end they went on" {
  var sequence = Sequence<Int>()
  sequence.push_back(2)
  sequence.push_front(1)
  sequence.push_back(3)
  expect sequence.pop_front() == 1 and sequence.first() == 2
  expect sequence.pop_front() == 2 and sequence.pop_front() == 3 and sequence.pop_front() is none
}
