// Puts a description's declarations in the order in which each pass takes them. The stages
// follow `Plan.of` in the order that they run.
//
// A pause makes a service's declared stop early, so the pausing declaration inherits the
// requirements of that `stopped` declaration.

part plan_terms

import graph
import ./description { Declaration, Retries }
import ./items { Fact, Item }
import ./syntax { Mistake, Reference }

// A declaration, which names the others by their positions in its list.
pub data Step {
  line: Int,
  fact: Fact,
  requires: List<Size>,  // its own requirements, and then those that it inherits
  notifies: List<Size>,
  pauses: List<Size>,
  retries: Retries,
}

pub type Plan { pub readonly steps: List<Step>, pub readonly positions: Map<Fact, Size> }
  // A step comes after those that it requires, and before those that it notifies or pauses.
  claim every at, step in @steps { is_in_order(step, at, @steps.size) }
  // Only services are paused, and one that's declared stopped hasn't had that turn yet.
  claim every at, step in @steps {
    every service in step.pauses { can_pause(@steps, at, service) }
  }
  // A step requires all that the declared stop of a service that it pauses does.
  claim every step in @steps { inherits_requirements(@steps, step) }
  // A service's own action is never retried.
  claim every step in @steps { step.retries == 0 or step.fact.item.kind is not :service }
  // No fact has two steps.
  claim every at, step in @steps {
    every other in @steps[..at] { other.fact != step.fact }
  }
  // `positions` has the step of each fact that's declared, and nothing else.
  claim every at, step in @steps { @positions.get(step.fact) == at }
  claim every fact, at in @positions { @steps.get(at)?.fact == fact }

// Names each service once, even one that has two declarations.
pub fn Plan.notified_by(self, step: Step) -> Set<Item> {
  Set.of(step.notifies.map(service => @steps[service].fact.item))
}

// Names each service once, in the order of the `pauses` lines.
pub fn Plan.paused_by(self, step: Step) -> Set<Item> {
  claim every item: Item {
    result.has(item) == any service in step.pauses { @steps.get(service)?.fact.item == item }
  }

  Set.of(step.pauses.map(service => @steps[service].fact.item))
}

pub fn Plan.declared_items(self) -> Set<Item> { Set.of(@steps.map(step => step.fact.item)) }

// Keeps the written order, except that what a declaration waits for is moved ahead of it.
pub fn Plan.of(declarations: [Declaration]) -> Plan {
  // No declaration is lost, and no step is made up.
  claim if succeeds {
    every declaration in declarations {
      any step in result.steps { step.fact == declaration.fact }
    }
  }

  claim if succeeds {
    every step in result.steps { declares(declarations, step.fact, step.line) }
  }

  // One step requires, notifies or pauses another exactly when a declaration says so. It also
  // requires what the declared stops of the services that it pauses do.
  claim if succeeds {
    every step in result.steps {
      every at, other in result.steps {
        step.requires.has(at) == says_requires_or_inherits(declarations, step.fact, other.fact.item)
          and step.notifies.has(at) == says_notifies(declarations, step.fact, other.fact.item)
          and step.pauses.has(at) == says_pauses(declarations, step.fact, other.fact.item)
      }
    }
  }

  // A step has the largest number of retries that a declaration of its fact gives.
  claim if succeeds {
    every step in result.steps { is_most_retries(declarations, step.fact, step.retries) }
  }

  // No clause is dropped for naming something that isn't declared.
  claim if succeeds {
    every declaration in declarations {
      every reference in declaration.requires + declaration.notifies + declaration.pauses {
        any step in result.steps { step.fact.item == reference.item }
      }
    }
  }

  drafts = linked(merged(declarations))
  steps = with_inherited_requirements(drafts)
  order = waits(steps).reverse_toposort() catch cycle { fail circle(drafts, cycle.nodes) }
  plan = checked(reordered(steps, order))
    else panic("the steps are sorted, and those that agree are merged")

  // The claims follow by way of the merged declarations, which have one step each.
  spec kept = merged(declarations)
  prove every one in kept {
    any step in plan.steps { step.fact == one.fact }
  }

  proof inherits_what_is_said(declarations, kept, drafts)
  prove every at, step in plan.steps {
    every other in 0..plan.steps.size {
      step.requires.has(other)
          == says_requires_or_inherits(declarations, step.fact, plan.steps[other].fact.item)
        and step.notifies.has(other) == names(kept[order[at]].notifies, plan.steps[other].fact.item)
        and step.pauses.has(other) == names(kept[order[at]].pauses, plan.steps[other].fact.item)
    }
  }

  prove every declaration in declarations {
    every reference in declaration.requires {
      any one in kept { names(one.requires, reference.item) }
    }
  }

  prove every declaration in declarations {
    every reference in declaration.notifies {
      any one in kept { names(one.notifies, reference.item) }
    }
  }

  prove every declaration in declarations {
    every reference in declaration.pauses {
      any one in kept { names(one.pauses, reference.item) }
    }
  }

  plan
}

// Declarations of the same fact become one, or a failing repair would be tried once for each.
fn merged(declarations: [Declaration]) -> List<Declaration> {
  claim every declaration in declarations {
    any kept in result { kept.fact == declaration.fact }
  }

  claim every kept in result { is_merger(kept, declarations) }

  var by_fact = Map<Fact, Declaration>()
  for at, declaration in declarations {
    invariant every done in declarations[..at] { by_fact.has(done.fact) }
    invariant every fact, kept in by_fact {
      kept.fact == fact and is_merger(kept, declarations[..at])
    }

    if edit by_fact.get(declaration.fact) is some(first) {
      first.requires.extend(declaration.requires)
      first.notifies.extend(declaration.notifies)
      first.pauses.extend(declaration.pauses)
      first.retries = max(first.retries, declaration.retries)
    } else {
      by_fact[declaration.fact] = declaration
    }
  }

  by_fact.values()
}

// A step as it's written, before it has inherited any requirements.
type Draft {
  line: Int,
  fact: Fact,
  own_requires: List<Size>,
  notifies: List<Size>,
  pauses: List<Size>,
  retries: Retries,
}

// Turns the names in each declaration's clauses into positions.
fn linked(declarations: [Declaration]) -> List<Draft> {
  claim if succeeds {
    result.size == declarations.size and every at, declaration in declarations {
      result[at].fact == declaration.fact
        and result[at].line == declaration.line
        and result[at].retries == declaration.retries
        and resolves(declaration.requires, result[at].own_requires, declarations)
        and resolves(declaration.notifies, result[at].notifies, declarations)
        and resolves(declaration.pauses, result[at].pauses, declarations)
    }
  }

  var by_item = Map<Item, List<Size>>()
  for index, declaration in declarations {
    invariant every item, indexes in by_item {
      indexes.size > 0
        and every done in indexes { done < index and declarations[done].fact.item == item }
    }

    invariant every done in 0..index {
      by_item.get(declarations[done].fact.item) is some(indexes) and indexes.has(done)
    }

    by_item.get_or_insert(declaration.fact.item, []).push(index)
  }

  prove every item, indexes in by_item {
    (any other in declarations { other.fact.item == item }) and every index: Size {
      indexes.has(index) == (index < declarations.size and declarations[index].fact.item == item)
    }
  }

  declarations.map(declaration => {
    own_requires = resolved(declaration.requires, by_item)
    notifies = resolved(declaration.notifies, by_item)
    pauses = resolved(declaration.pauses, by_item)

    // Without this step, the proof needs a long search.
    prove resolves(declaration.requires, own_requires, declarations)
      and resolves(declaration.notifies, notifies, declarations)
      and resolves(declaration.pauses, pauses, declarations)

    Draft {
      line: declaration.line,
      fact: declaration.fact,
      own_requires,
      notifies,
      pauses,
      retries: declaration.retries,
    }
  })
}

// A reference to an item stands for every declaration of it.
fn resolved(references: [Reference], by_item: Map<Item, List<Size>>) -> List<Size> {
  claim succeeds == every reference in references { by_item.has(reference.item) }
  claim if succeeds {
    every index: Size {
      result.has(index) == any reference in references {
        by_item.get(reference.item) is some(declared) and declared.has(index)
      }
    }
  }

  var indexes = Set<Size>()
  for reference in references {
    declared = by_item.get(reference.item) else fail Mistake {
      line: reference.line,
      message: "{syntax.item_text(reference.item)} isn't declared",
    }

    indexes.extend(declared)
  }

  indexes.keys()
}

fn with_inherited_requirements(drafts: [Draft]) -> List<Step> {
  claim result.size == drafts.size and every at, draft in drafts {
    result[at].line == draft.line
      and result[at].fact == draft.fact
      and result[at].notifies == draft.notifies
      and result[at].pauses == draft.pauses
      and result[at].retries == draft.retries
      and every index: Size {
        result[at].requires.has(index) == requires_or_inherits(drafts, draft, index)
      }
  }

  drafts.map(draft => {
    Draft { line, fact, notifies, pauses, retries, .. } = draft
    requires = own_and_inherited_requirements(drafts, draft)
    Step { line, fact, requires, notifies, pauses, retries }
  })
}

fn own_and_inherited_requirements(drafts: [Draft], draft: Draft) -> List<Size> {
  claim every index: Size {
    result.has(index) == requires_or_inherits(drafts, draft, index)
  }

  var requires = Set.of(draft.own_requires)
  stops = declared_stops(drafts, draft)
  for at, stop in stops {
    invariant every index: Size {
      requires.has(index)
        == (draft.own_requires.has(index)
          or any done in stops[..at] { drafts[done].own_requires.has(index) })
    }

    requires.extend(drafts[stop].own_requires)
  }

  requires.keys()
}

// Returns the `stopped` declarations of the services that a draft pauses, in its `pauses` order.
fn declared_stops(drafts: [Draft], draft: Draft) -> List<Size> {
  draft.pauses.filter(service => drafts[service].fact.state is :stopped)
}

// Has an edge from each step to those that it requires, or is notified or paused by, in their
// written order.
fn waits(steps: [Step]) -> graph.Graph {
  var awaited = steps.map(step => step.requires)
  for index, step in steps {
    for service in step.notifies { awaited[service].push(index) }
    for service in step.pauses { awaited[service].push(index) }
  }

  graph.Graph.of(awaited, (edges, indexes) => {
    for index in indexes.sorted() { edges.add(index) }
  })
}

fn circle(drafts: [Draft], nodes: [u32]) -> Mistake {
  var message = "these wait for each other in a circle, so none can go first"
  for at, node in nodes {
    draft = drafts[node]
    next = nodes[(at + 1) % nodes.size]
    message.add("\n  line {draft.line}: {syntax.item_text(draft.fact.item)}")
    message.add(" {relation(drafts, node, next)} {syntax.item_text(drafts[next].fact.item)}")
  }

  Mistake { line: drafts[nodes[0]].line, message }
}

// Says why the draft `node` waits for the draft `next`.
fn relation(drafts: [Draft], node: Size, next: Size) -> Text {
  if drafts[node].own_requires.has(next) { return "requires" }
  for stop in declared_stops(drafts, drafts[node]) {
    if drafts[stop].own_requires.has(next) {
      return "pauses {syntax.item_text(drafts[stop].fact.item)}, whose stop requires"
    }
  }

  if drafts[next].notifies.has(node) { "is notified by" } else { "is paused by" }
}

fn reordered(steps: [Step], order: [u32]) -> List<Step> {
  claim result.size == order.size
  claim every at, index in order {
    index < steps.size
      and result[at].fact == steps[index].fact
      and result[at].line == steps[index].line
      and result[at].retries == steps[index].retries
  }

  claim if is_ordering(order, steps.size) {
    every at, index in order {
      every other in 0..order.size {
        result[at].requires.has(other) == steps[index].requires.has(order[other])
          and result[at].notifies.has(other) == steps[index].notifies.has(order[other])
          and result[at].pauses.has(other) == steps[index].pauses.has(order[other])
      }
    }
  }

  var positions = List.filled(steps.size, Size(0))
  for position, index in order {
    invariant every done in 0..position {
      order[done] < steps.size
        and positions[order[done]] < position
        and order[positions[order[done]]] == order[done]
    }

    positions[index] = position
  }

  prove if is_ordering(order, steps.size) {
    every index in 0..steps.size {
      every at in 0..order.size { (positions[index] == at) == (Int(order[at]) == index) }
    }
  }

  order.map(index => {
    step = steps[index]
    Step {
      ..step,
      requires: step.requires.map(other => positions[other]),
      notifies: step.notifies.map(other => positions[other]),
      pauses: step.pauses.map(other => positions[other]),
    }
  })
}

// The passes' proofs rest on this check, and not on how the steps were sorted.
fn checked(take steps: List<Step>) -> Plan? {
  claim if result is some(plan) { plan.steps == steps }

  var positions = Map<Fact, Size>()
  for at, step in steps {
    // Without this, the proof is only found now and then.
    invariant every done in 0..at {
      positions.get(steps[done].fact) == done
        and every service in steps[done].pauses { can_pause(steps, done, service) }
    }

    if step.requires.any(required => required >= at) { return none }
    if not step.notifies.all(service => at < service < steps.size) { return none }
    if not step.pauses.all(service => at < service < steps.size) { return none }
    for service in step.pauses {
      item = steps[service].fact.item
      if item.kind is not :service or positions.has(Fact { item, state: :stopped }) { return none }
    }

    if step.retries > 0 and step.fact.item.kind is :service { return none }
    if positions.put(step.fact, at) is not none { return none }
  }

  if not all_inherit_requirements(steps, positions) { return none }
  Plan { steps, positions }
}

fn all_inherit_requirements(steps: [Step], positions: Map<Fact, Size>) -> Bool {
  proved require every at, step in steps { positions.get(step.fact) == at }
  claim if result {
    every step in steps { inherits_requirements(steps, step) }
  }

  for step in steps {
    if step.pauses.is_empty() { continue }
    requires = Set.of(step.requires)
    has_all = step.pauses.all(service => {
      stop = positions.get(Fact { ..steps[service].fact, state: :stopped }) else return true
      steps[stop].requires.all(required => requires.has(required))
    })

    if not has_all { return false }
  }

  true
}
