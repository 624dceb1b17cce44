// Carries out one call, and returns its reply.
import shared_state
import ./protocol { Call, Reply, VolumeInfo, Volumes }
import ./state { Shared, State }

pub fn run(call: Call) -> Reply {
  match call {
    :volumes(_) => :volumes(shared_state.read(Shared, describe_volumes))
  }
}

fn describe_volumes(state: State) -> Volumes {
  volumes = state.volumes.keys().sorted().map(name => {
    VolumeInfo { name, capacity: state.volumes.at(name).capacity }
  })

  Volumes { volumes }
}
