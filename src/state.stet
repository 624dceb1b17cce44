// The state that all connections share. A change runs on a draft, so if it fails or panics, the
// state stays as it was and the other connections carry on.
import shared_state { SharedState, Visitor }
import ./path { TreePath }
import ./refusal { Refusal }
import ./tree { Entry, Tree }

pub shared port Shared = SharedState<State>

pub type State { pub readonly tree: Tree }

fn State.visit_tables(edit self, edit visitor: Visitor) { @tree.visit_tables(edit visitor) }

pub fn new(take tree: Tree) -> SharedState<State> {
  shared_state.new(State { tree }, State.visit_tables)
}

pub fn State.create(edit self, place: TreePath, entry: Entry) fails Refusal {
  @tree.create(place, entry)
}
