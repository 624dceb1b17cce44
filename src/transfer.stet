// Copies or moves one file, or one folder as a whole. Its bytes go into room that's set aside, and
// the tree doesn't change until they've all arrived. So nobody ever sees half a file.
part of tree

pub type Transfer {
  pub readonly source: TreePath,
  pub readonly target: TreePath,
  pub readonly is_move: Bool,
  pub readonly may_replace: Bool,  // Without this, the target has to be free.
  pub readonly size: Tally,
  pub readonly bytes_copied: Size = 0,
}
  claim not @source.overlaps(@target)
  claim @bytes_copied <= @size.bytes

pub fn Transfer.is_complete(self) -> Bool { @bytes_copied == @size.bytes }

// Copies up to `limit` more bytes, and returns how many that was.
pub fn Transfer.advance(edit self, limit: Size) -> Size {
  claim result <= limit and @bytes_copied == old @bytes_copied + result
  claim result == limit or @is_complete()

  count = min(limit, @size.bytes - @bytes_copied)
  @bytes_copied += count
  count
}

// A move within a volume copies nothing, so it takes no room and no time.
pub fn is_move_within_volume(source: TreePath, target: TreePath, is_move: Bool) -> Bool {
  is_move and source.volume() == target.volume()
}

fn Transfer.room_needed(self) -> Tally {
  if is_move_within_volume(@source, @target, @is_move) { Tally {} } else { @size }
}

// The transfer has to be passed to `finish` or `abandon`, and until then the caller has to keep
// others from changing the source or the target.
pub fn Tree.begin(
  edit self,
  source: TreePath,
  target: TreePath,
  is_move: Bool,
  may_replace: Bool = false,
) -> Transfer fails Refusal {
  require not source.overlaps(target)

  // Nothing of the new file can be seen yet, and a real copy begins at its first byte.
  claim identical(@entries, old @entries)
  claim if succeeds and not is_move_within_volume(source, target, is_move) {
    result.bytes_copied == 0
  }

  claim if succeeds {
    result.source == source
      and result.target == target
      and result.is_move == is_move
      and result.may_replace == may_replace
  }

  // It has every byte of its source to copy.
  claim if succeeds { result.size.bytes == @bytes_at(@subtree(source)) }

  places = @subtree(source)
  if not target.is_trashed() { check_path_sizes(places, source, target) }

  var transfer = Transfer { source, target, is_move, may_replace, size: @measure(places) }
  if not @volume_of(target).reserve(transfer.room_needed()) { fail Refusal.no_space }
  if is_move_within_volume(source, target, is_move) { _ = transfer.advance(transfer.size.bytes) }
  transfer
}

// Refuses to let `source` become `target` if that would take one of these paths over the limit.
fn check_path_sizes(places: [TreePath], source: TreePath, target: TreePath) fails Refusal {
  if places.any(place => place.rebase(source, target).size() > max_path_size) {
    fail Refusal.too_long
  }
}

pub fn Tree.abandon(edit self, transfer: Transfer) {
  claim identical(@entries, old @entries)

  @volume_of(transfer.target).release(transfer.room_needed())
}

// Puts the copy at the target. A move then removes its source.
pub fn Tree.finish(edit self, transfer: Transfer) {
  // **Every byte** has been copied. This doesn't ask `is_complete`, which the code goes by.
  proved require transfer.bytes_copied == transfer.size.bytes

  // **Nothing is overwritten** by a transfer that wasn't begun as a replacement.
  claim transfer.may_replace
    or every place: TreePath { not (place.is_in(transfer.target) and (old self).has(place)) }

  // **The copy arrives.** The target is then exactly as the source was, with nothing left out.
  claim (old self).has(transfer.source) and @get(transfer.target) == (old self).get(transfer.source)
  claim every place: TreePath {
    every arrival: TreePath {
      if arrival.is_image(place, transfer.source, transfer.target) {
        @get(arrival) == (old self).get(place)
      }
    }
  }

  // A move leaves nothing at its source, and nothing else outside the target changes.
  claim every place: TreePath {
    place.is_in(transfer.target)
      or @get(place)
        == if transfer.is_move and place.is_in(transfer.source) {
          none
        } else {
          (old self).get(place)
        }
  }

  Transfer { source, target, is_move, size, .. } = transfer
  if transfer.may_replace and @has(target) { @remove(target) }
  if target.is_trashed() { @open_batch(target.parent(), source.parent()) }

  places = @subtree(source)
  spec cleared = self
  @link_copies(places, source, target)
  prove every place: TreePath {
    every arrival: TreePath {
      if arrival.is_image(place, source, target) { @get(arrival) == cleared.get(place) }
    }
  }

  @volume_of(target).fill(transfer.room_needed())
  if not is_move { return }

  @unlink_all(places)
  if not is_move_within_volume(source, target, is_move) { @volume_of(source).free(size) }
}

fn Tree.link_copies(edit self, places: [TreePath], source: TreePath, target: TreePath) {
  proved require not source.overlaps(target) and every place in places { place.is_in(source) }
  claim every place in places { place != source or not (old self).has(target) }
  claim @has_copies(old self, places, source, target)
  claim @has_only_copies(old self, places, source, target)

  for done, place in places {
    invariant every each in places[..done] { each != source or not (old self).has(target) }
    invariant @has_copies(old self, places[..done], source, target)
    invariant @has_only_copies(old self, places[..done], source, target)

    @link(place.rebase(source, target), @at(place))
  }
}

spec fn Tree.has_copies(
  self,
  before: Tree,
  places: [TreePath],
  source: TreePath,
  target: TreePath,
) -> Bool {
  every place in places {
    every arrival: TreePath {
      if arrival.is_image(place, source, target) {
        @has(arrival) and @get(arrival) == before.get(place)
      }
    }
  }
}

spec fn Tree.has_only_copies(
  self,
  before: Tree,
  places: [TreePath],
  source: TreePath,
  target: TreePath,
) -> Bool {
  every other: TreePath {
    @get(other) == before.get(other)
      or any place in places { other.is_image(place, source, target) }
  }
}
