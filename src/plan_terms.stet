// The terms that the claims about a plan are written in. None of this is built.

part of plan

// What's true of every plan

spec fn is_in_order(step: Step, at: Int, step_count: Int) -> Bool {
  (every required in step.requires { required < at })
    and (every service in step.notifies { at < service < step_count })
    and every service in step.pauses { at < service < step_count }
}

spec fn can_pause(steps: [Step], at: Int, service: Int) -> Bool {
  item = steps.get(service)?.fact.item else return false
  item.kind is :service
    and every index, other in steps { index >= at or other.fact != Fact { item, state: :stopped } }
}

// Whether the step requires all that the declared stops of the services that it pauses do.
spec fn inherits_requirements(steps: [Step], step: Step) -> Bool {
  every service in step.pauses {
    every stop in steps {
      if stop.fact.state is :stopped and steps.get(service)?.fact.item == stop.fact.item {
        every required in stop.requires { step.requires.has(required) }
      }
    }
  }
}

// What a description says

spec fn declares(declarations: [Declaration], fact: Fact, line: Int) -> Bool {
  any declaration in declarations { declaration.fact == fact and declaration.line == line }
}

spec fn names(references: [Reference], item: Item) -> Bool {
  any reference in references { reference.item == item }
}

spec fn says_requires(declarations: [Declaration], fact: Fact, item: Item) -> Bool {
  any declaration in declarations {
    declaration.fact == fact and names(declaration.requires, item)
  }
}

spec fn says_notifies(declarations: [Declaration], fact: Fact, item: Item) -> Bool {
  any declaration in declarations {
    declaration.fact == fact and names(declaration.notifies, item)
  }
}

spec fn says_pauses(declarations: [Declaration], fact: Fact, item: Item) -> Bool {
  any declaration in declarations { declaration.fact == fact and names(declaration.pauses, item) }
}

// Whether the fact requires the item, or pauses a service whose `stopped` declaration does.
spec fn says_requires_or_inherits(declarations: [Declaration], fact: Fact, item: Item) -> Bool {
  says_requires(declarations, fact, item) or any stop in declarations {
    stop.fact.state is :stopped
      and says_pauses(declarations, fact, stop.fact.item)
      and names(stop.requires, item)
  }
}

spec fn is_most_retries(declarations: [Declaration], fact: Fact, retries: Int) -> Bool {
  (any declaration in declarations { declaration.fact == fact and declaration.retries == retries })
    and every declaration in declarations {
      declaration.fact != fact or declaration.retries <= retries
    }
}

// What each stage of making a plan does

// Whether `kept` has the clauses of all the declarations of its fact, and no others.
spec fn is_merger(kept: Declaration, declarations: [Declaration]) -> Bool {
  declares(declarations, kept.fact, kept.line)
    and is_most_retries(declarations, kept.fact, kept.retries)
    and every item: Item {
      names(kept.requires, item) == says_requires(declarations, kept.fact, item)
        and names(kept.notifies, item) == says_notifies(declarations, kept.fact, item)
        and names(kept.pauses, item) == says_pauses(declarations, kept.fact, item)
    }
}

// Whether each reference names something that's declared, and `indexes` has just those
// declarations.
spec fn resolves(references: [Reference], indexes: [Size], declarations: [Declaration]) -> Bool {
  (every index in indexes { index < declarations.size })
    and (every index, other in declarations {
      indexes.has(index) == names(references, other.fact.item)
    })
    and every reference in references {
      any other in declarations { other.fact.item == reference.item }
    }
}

spec fn requires_or_inherits(drafts: [Draft], draft: Draft, index: Size) -> Bool {
  draft.own_requires.has(index) or any service in draft.pauses {
    drafts.get(service) is some(stop)
      and stop.fact.state is :stopped
      and stop.own_requires.has(index)
  }
}

proof fn inherits_what_is_said(declarations: [Declaration], kept: [Declaration], drafts: [Draft]) {
  require every declaration in declarations {
    any one in kept { one.fact == declaration.fact }
  }

  require drafts.size == kept.size and every at, one in kept {
    is_merger(one, declarations)
      and drafts[at].fact == one.fact
      and resolves(one.requires, drafts[at].own_requires, kept)
      and resolves(one.pauses, drafts[at].pauses, kept)
  }

  claim every draft in drafts {
    every index, other in drafts {
      requires_or_inherits(drafts, draft, index)
        == says_requires_or_inherits(declarations, draft.fact, other.fact.item)
    }
  }
}

// Whether `order` has each number below `count`, and none twice.
spec fn is_ordering(order: [u32], count: Int) -> Bool {
  (every index in 0..count {
    any at in 0..order.size { Int(order[at]) == index }
  })
    and every at, index in order {
      every other in 0..at { order[other] != index }
    }
}
