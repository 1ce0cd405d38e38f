// The modeled computer.

import ./items { Item, State }

pub data Machine {
  // Absent items are left out, so that two machines that are alike are also equal.
  states: Map<Item, State> = Map(),
}

pub fn Machine.state_of(self, item: Item) -> State { @states.get(item) else :absent }

pub fn Machine.put(edit self, item: Item, state: State) {
  if state is :absent { _ = @states.swap_remove(item) } else { @states[item] = state }
}

// The restart that's due is kept in the machine, so that it outlasts a failure, a pass and a run.
// A service that isn't running needs none, since it will see the change when it starts.
pub fn Machine.notify(edit self, service: Item) {
  if @state_of(service) is :running { @put(service, :stale) }
}
