// Puts a description's declarations in the order in which each pass takes them.

import graph
import ./description { Declaration, Reference }
import ./items { Fact, Item }
import ./syntax { Mistake }

// A declaration, which names the others by their positions in its list.
pub data Step { line: Int, fact: Fact, requires: List<Size>, notifies: List<Size> }

pub type Plan { pub readonly steps: List<Step> }
  // A step comes after those that it requires, and before those that it notifies.
  claim every at, step in @steps { is_in_order(step, at, @steps.size) }
  // No fact has two steps.
  claim every at, step in @steps {
    every other in @steps[..at] { other.fact != step.fact }
  }

spec fn is_in_order(step: Step, at: Int, step_count: Int) -> Bool {
  (every required in step.requires { required < at })
    and every service in step.notifies { at < service < step_count }
}

// The passes' proofs rest on this check, and not on how the steps were sorted.
fn checked(take steps: List<Step>) -> Plan? {
  var facts = Set<Fact>()
  for at, step in steps {
    invariant every done in 0..at { facts.has(steps[done].fact) }

    if step.requires.any(required => required >= at) { return none }
    if not step.notifies.all(service => at < service < steps.size) { return none }
    if not facts.add(step.fact) { return none }
  }

  Plan { steps }
}

// Keeps the written order, except that what a declaration waits for is moved ahead of it.
pub fn Plan.of(declarations: [Declaration]) -> Plan {
  written = linked(merged(declarations))
  order = waits(written).reverse_toposort() catch cycle { fail circle(written, cycle.nodes) }

  var positions = List.filled(written.size, Size(0))
  for position, index in order { positions[index] = position }

  steps = order.map(index => {
    step = written[index]
    Step {
      ..step,
      requires: step.requires.map(other => positions[other]),
      notifies: step.notifies.map(other => positions[other]),
    }
  })

  checked(steps) else panic("the steps are sorted, and those that agree are merged")
}

// Names each service once, even one that has two declarations.
pub fn Plan.notified_by(self, step: Step) -> Set<Item> {
  Set.of(step.notifies.map(service => @steps[service].fact.item))
}

// Declarations of the same fact become one, or a failing repair would be tried once for each.
fn merged(declarations: [Declaration]) -> List<Declaration> {
  var by_fact = Map<Fact, Declaration>()
  for declaration in declarations {
    if edit by_fact.get(declaration.fact) is some(first) {
      first.requires.extend(declaration.requires)
      first.notifies.extend(declaration.notifies)
    } else {
      by_fact[declaration.fact] = declaration
    }
  }

  by_fact.values()
}

fn linked(declarations: [Declaration]) -> List<Step> {
  var by_item = Map<Item, List<Size>>()
  for index, declaration in declarations {
    by_item.get_or_insert(declaration.fact.item, []).push(index)
  }

  declarations.map(declaration => Step {
    line: declaration.line,
    fact: declaration.fact,
    requires: resolved(declaration.requires, by_item),
    notifies: resolved(declaration.notifies, by_item),
  })
}

// A reference to an item stands for every declaration of it.
fn resolved(references: [Reference], by_item: Map<Item, List<Size>>) -> List<Size> {
  var indexes = Set<Size>()
  for reference in references {
    declared = by_item.get(reference.item) else fail Mistake {
      line: reference.line,
      message: "{syntax.item_text(reference.item)} isn't declared",
    }

    indexes.extend(declared)
  }

  indexes.keys()
}

// Has an edge from each step to those that it requires or is notified by, in their written order.
fn waits(steps: [Step]) -> graph.Graph {
  var awaited = steps.map(step => step.requires)
  for index, step in steps {
    for service in step.notifies { awaited[service].push(index) }
  }

  graph.Graph.of(awaited, (edges, indexes) => {
    for index in indexes.sorted() { edges.add(index) }
  })
}

fn circle(steps: [Step], nodes: [u32]) -> Mistake {
  var message = "these wait for each other in a circle, so none can go first"
  for at, node in nodes {
    step = steps[node]
    next = nodes[(at + 1) % nodes.size]
    relation = if step.requires.has(next) { "requires" } else { "is notified by" }
    message.add("\n  line {step.line}: {syntax.item_text(step.fact.item)}")
    message.add(" {relation} {syntax.item_text(steps[next].fact.item)}")
  }

  Mistake { line: steps[nodes[0]].line, message }
}
