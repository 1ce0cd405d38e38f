// The things on a machine, the states that they can be in, and the repair that each one needs.

pub type Kind = file | setting | service

pub data Item { kind: Kind, name: Text }

// A file or a setting is absent or holds text. A service is absent, stopped, running or stale.
pub type State =
  | absent
  | text(Text)
  | stopped
  | running
  | stale  // It's running, but a change has called for a restart that hasn't happened yet.

// What a description wants of an item, or what a machine says of one.
pub data Fact { item: Item, state: State }

pub table Verb | kind: Kind {
  write        | :file
  remove       | :file
  set          | :setting
  unset        | :setting
  start        | :service
  stop         | :service
  restart      | :service
}

pub data Action { verb: Verb, name: Text }

pub fn Action.item(self) -> Item { Item { kind: @verb.kind, name: @name } }

// A service that the machine doesn't have is as good as stopped.
pub fn satisfies(found: State, wanted: State) -> Bool {
  found == wanted or (found is :absent and wanted is :stopped)
}

table verb_for(kind: Kind, found: State, wanted: State) -> Verb {
  :file    | _      | :absent  => :remove
  :file    | _      | _        => :write
  :setting | _      | :absent  => :unset
  :setting | _      | _        => :set
  :service | :stale | :running => :restart
  :service | _      | :running => :start
  :service | _      | _        => :stop
}

// Returns the action that makes this fact true of an item in the state `found`, if it needs one.
pub fn Fact.repair(self, found: State) -> Action? {
  claim (result is none) == satisfies(found, @state)
  claim if result is some(action) {
    action.name == @item.name
      and action.verb.kind == @item.kind
      and (action.verb is :restart)
        == (@item.kind is :service and found is :stale and @state is :running)
  }

  if satisfies(found, @state) { return none }
  Action { verb: verb_for(@item.kind, found, @state), name: @item.name }
}
