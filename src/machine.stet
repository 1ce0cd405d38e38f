// The modeled computer.

import ./items { Item, State }

pub data Machine {
  // Absent items are left out, so that two machines that are alike are also equal.
  states: Map<Item, State> = Map(),
}

pub fn Machine.state_of(self, item: Item) -> State { @states.get(item) else :absent }

pub fn Machine.put(edit self, item: Item, state: State) {
  if state is :absent { _ = @states.swap_remove(item) } else { @states[item] = state }
}
