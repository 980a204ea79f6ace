// Works backward from a goal, through rules about what needs what.

// Something that a figure may need, such as a statement, or one run of it in a helper's call.
pub type Fact = Int

// If `when` and `also` are both needed, so is `then`. Most rules have one condition, given twice.
pub data Rule { when: Fact, also: Fact, then: Fact }

pub spec fn obeys(facts: Set<Fact>, rules: [Rule]) -> Bool {
  every rule in rules {
    if facts.has(rule.when) and facts.has(rule.also) { facts.has(rule.then) }
  }
}

fn by_condition(rules: [Rule]) -> Map<Fact, List<Rule>> {
  claim every rule in rules {
    is_listed(result, rule.when, rule) and is_listed(result, rule.also, rule)
  }

  claim every _, listed in result {
    every rule in listed { rules.has(rule) }
  }

  var index = Map<Fact, List<Rule>>()
  for at, rule in rules {
    invariant every done in rules[..at] {
      is_listed(index, done.when, done) and is_listed(index, done.also, done)
    }

    index.get_or_insert(rule.when, []).push(rule)
    if rule.also != rule.when { index.get_or_insert(rule.also, []).push(rule) }
  }

  index
}

spec fn is_listed(index: Map<Fact, List<Rule>>, fact: Fact, rule: Rule) -> Bool {
  index.get(fact) is some(listed) and listed.has(rule)
}

pub fn needed(goal: Fact, rules: [Rule]) -> Set<Fact> {
  // Nothing that the goal needs is left out.
  claim result.has(goal) and obeys(result, rules)

  // Nothing else is in: no smaller set would do.
  claim every other: Set<Fact> {
    if other.has(goal) and obeys(other, rules) {
      every fact in result { other.has(fact) }
    }
  }

  index = by_condition(rules)
  var found = Set<Fact>(), waiting: List<Fact> = [goal]
  while waiting.pop() is some(fact) {
    invariant found.has(goal) or waiting.has(goal)
    invariant every rule in rules {
      if found.has(rule.when) and found.has(rule.also) {
        found.has(rule.then) or waiting.has(rule.then)
      }
    }

    invariant every other: Set<Fact> {
      if other.has(goal) and obeys(other, rules) {
        (every each in found { other.has(each) }) and (every each in waiting { other.has(each) })
      }
    }

    if found.has(fact) { continue }
    found.add(fact)
    listed = index.get(fact) else continue
    waiting.extend(
      listed.filter(rule => found.has(rule.when) and found.has(rule.also)).map(rule => rule.then)
    )
  }

  found
}

test "a rule with two conditions waits for both, and a cycle ends" {
  rules = [
    Rule { when: 0, also: 0, then: 1 },
    Rule { when: 1, also: 2, then: 3 },
    Rule { when: 1, also: 0, then: 4 },
    Rule { when: 4, also: 4, then: 0 },
  ]
  expect needed(0, rules) == Set.of([0, 1, 4])
  expect needed(2, rules) == Set.of([2])
}
