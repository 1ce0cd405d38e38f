fn verb(kind: Kind, found: State, wanted: State) -> Verb? {
  Fact { item: Item { kind, name: "x" }, state: wanted }.repair(found)?.verb
}

test "a file or a setting is repaired only if it differs" {
  expect verb(:file, :absent, :text("")) == :write
  expect verb(:file, :text("a"), :text("b")) == :write
  expect verb(:file, :text(""), :absent) == :remove
  expect verb(:setting, :text("a"), :text("b")) == :set
  expect verb(:setting, :text("a"), :absent) == :unset

  state = each(State.absent, State.text("a"))
  expect verb(each(Kind.file, Kind.setting), state, state) is none
}

test "a service that should run is started, or restarted if it's stale" {
  expect verb(:service, each(State.absent, State.stopped), :running) == :start
  expect verb(:service, :stale, :running) == :restart
  expect verb(:service, :running, :running) is none
}

test "a service that should be stopped is never restarted" {
  expect verb(:service, each(State.running, State.stale), :stopped) == :stop
  expect verb(:service, each(State.absent, State.stopped), :stopped) is none
}
