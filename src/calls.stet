// Carries out one call, and returns its reply.
import shared_state
import tasks
import ./growth
import ./memory
import ./order { Order }
import ./path { Name, TreePath }
import ./protocol {
  Answer, Call, ItemKey, ListedEntry, ListedItem, Listing, Refused, Reply, TrashListing, VolumeInfo,
  Volumes,
}
import ./refusal { Refusal }
import ./state { Shared, State, WindowId }
import ./tree { Entry, Tree }
import ./turns { OperationId }

const listing_page_size = 1000

// Returns the reply's line, since a listing of the trash may fit in memory when its JSON doesn't.
pub fn reply_to(window: WindowId, call: Call) -> Text {
  if_it_fits(() => run(window, call).line()) catch reason {
    Reply.refused(Refused { reason }).line()
  }
}

// A call that runs short of memory is refused. Losing its connection would end all of the window's
// operations, with no accounts.
fn if_it_fits<T: Copy + Owned>(work: concurrent fn() -> T fails Refusal) -> T fails Refusal {
  tasks.isolated(work) catch tasks.StopReport(stop) {
    if stop.had_side_effect or not memory.caused(stop) { panic("a call was stopped") }
    fail Refusal.server_full
  }
}

fn run(window: WindowId, call: Call) -> Reply fails Refusal {
  match call {
    :volumes => :volumes(shared_state.read(Shared, state => describe_volumes(state.tree)))
    :list(page) => :listing(shared_state.read(Shared, state => list_folder(state.tree, page)))
    :make_folder(folder) => create(folder.path, :folder)
    :make_file(file) => create(file.path, :file(file.size, file.content))
    :rename(renamed) => rename(renamed.path, renamed.name)
    :copy_files(files) =>
      submit_unless_full(window, _ => Order(:copy_into(files.into), files.from, files.names))
    :move_files(files) =>
      submit_unless_full(window, _ => Order(:move_into(files.into), files.from, files.names))
    :discard(files) => submit(window, _ => Order(:discard, files.from, files.names))
    :trash(files) => submit_unless_full(
      window,
      state => Order.trash(state.next_operation(), files.from, files.names),
    )
    :list_trash(page) =>
      :trash_listing(shared_state.read(Shared, state => list_trash(state.tree, page)))
    :restore(items) => submit_unless_full(
      window,
      state => Order.restore(state.batch(items.batch), items.names, items.into),
    )
    :purge(items) => submit(window, state => Order.purge(state.batch(items.batch), items.names))
    :empty_trash(trash) => submit(window, state => {
      if not state.tree.volumes.has(trash.volume) { fail Refusal.missing }
      Order.empty_trash(trash.volume)
    })
    :answer(answer) => take_answer(window, answer)
    :cancel(cancel) => take_cancel(window, cancel.operation)
  }
}

// A cancel is never refused for want of memory. With no budget for an account it needs very
// little, so if even that's short, it waits for other tasks to give some back.
fn take_cancel(window: WindowId, id: OperationId) -> Reply fails Refusal {
  if try_to_cancel(window, id, memory.withdrawal_budget()) { return :ok }
  while not try_to_cancel(window, id, 0) {
    if tasks.sleep(10ms) is not :woke { fail Refusal.server_full }  // The connection is ending.
  }

  :ok
}

fn try_to_cancel(window: WindowId, id: OperationId, budget: Int) -> Bool fails Refusal {
  if_it_fits(() => {
    shared_state.change(Shared, (state, tx) => state.cancel(edit tx, window, id, budget))
    true
  }) catch :server_full {
    false
  }
}

// "Apply to all" may have too many clashes to settle. Refusing it would leave the operation stuck.
fn take_answer(window: WindowId, answer: Answer) -> Reply fails Refusal {
  if_it_fits(() => {
    shared_state.change(Shared, (state, tx) => state.answer(edit tx, window, answer))
    :ok
  }) catch :server_full {
    budget = memory.account_budget()
    shared_state.change(Shared, (state, tx) => {
      state.check_owner(window, answer.operation)
      state.abort(edit tx, answer.operation, budget)
    })

    :ok
  }
}

fn describe_volumes(tree: Tree) -> Volumes {
  volumes = tree.volumes.keys().sorted().map(name => {
    volume = tree.volumes.at(name)
    VolumeInfo { name, capacity: volume.capacity, used: volume.used, trash: tree.trash_total(name) }
  })

  Volumes { volumes }
}

fn list_folder(tree: Tree, page: protocol.ListFolder) -> Listing fails Refusal {
  tree.check_folder(page.path)
  names = tree.names_in(page.path).filter(name => name > page.after)
  entries = names.first_items(listing_page_size).map(name => {
    ListedEntry { name, entry: protocol.describe(tree.at(page.path.join(name))) }
  })

  Listing { entries, has_more: names.size > listing_page_size }
}

fn list_trash(tree: Tree, page: protocol.ListTrash) -> TrashListing {
  after = page.after else ItemKey { batch: 0, name: "" }
  var items = List<ListedItem>()
  for id in tree.batches.keys_where((each, _) => each >= after.batch).sorted() {
    batch = tree.batches.at(id)
    shelf = batch.shelf()
    for name in tree.names_in(shelf) {
      if id == after.batch and name <= after.name { continue }
      if items.size == listing_page_size { return TrashListing { items, has_more: true } }

      item = shelf.join(name)
      entry = protocol.describe(tree.at(item))
      items.push(ListedItem {
        batch: id,
        from: batch.from,
        name,
        entry,
        total: tree.item_total(item),
      })
    }
  }

  TrashListing { items, has_more: false }
}

fn create(place: TreePath, entry: Entry) -> Reply fails Refusal {
  growth.check_not_full()
  growth.change_tree((state, _) => state.create(place, entry))
  :ok
}

fn rename(place: TreePath, name: Name) -> Reply fails Refusal {
  growth.check_not_full()
  growth.change_tree((state, _) => state.rename(place, name))
  :ok
}

// This is for an order that may add to the tree.
fn submit_unless_full(window: WindowId, order_for: pure fn(State) -> Order fails Refusal) -> Reply
    fails Refusal {
  growth.check_not_full()
  submit(window, order_for)
}

// A full server still takes discards here, since they're the only way to get memory back.
fn submit(window: WindowId, order_for: pure fn(State) -> Order fails Refusal) -> Reply
    fails Refusal {
  :accepted(shared_state.change(Shared, (state, tx) => {
    order = Frozen.of(order_for(state))
    state.submit(edit tx, window, order)
  }))
}
