// The state that all connections share. A change runs on a draft, so if it fails or panics, the
// state stays as it was and the other connections carry on.
import shared_state { SharedState, Table, Visitor }
import ./path { Name }
import ./volume { Volume }

pub shared port Shared = SharedState<State>

pub type State { pub readonly volumes: Table<Name, Volume> = Table() }

fn State.visit_tables(edit self, edit visitor: Visitor) { @volumes.visit(edit visitor) }

pub fn new(volumes: [(Name, Volume)]) -> SharedState<State> {
  var state = State {}
  for (name, volume) in volumes { state.volumes.put(name, volume) }
  shared_state.new(state, State.visit_tables)
}
