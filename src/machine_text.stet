// Reads and writes the text model of a machine.

import ./items { Fact }
import ./machine { Machine }
import ./syntax

pub fn parse(text: Str) -> Machine {
  var machine = Machine {}
  for entry in syntax.entries(text) {
    head = entry.head
    fact = head.fact(0, entry.block) else fail head.mistake("expected file, setting or service")
    if entry.clauses.first() is some(clause) {
      fail clause.mistake("in a machine, only a file's contents go under an item")
    }

    if machine.states.has(fact.item) {
      fail head.mistake("{syntax.item_text(fact.item)} is listed twice")
    }

    machine.states[fact.item] = fact.state
  }

  machine.states.retain((_, state) => state is not :absent)
  machine
}

// The items are sorted, so that equal machines have the same text.
pub fn render(machine: Machine) -> Text {
  var facts = machine.states.map((item, state) => Fact { item, state })
  facts.sort_by(fact => (Int(fact.item.kind), fact.item.name[..]))
  facts.map(fact => syntax.fact_entry(fact)).join("")
}
