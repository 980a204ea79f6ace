// Sorts the steps and inputs of two figures into those that they share and those that they don't.
import ./inputs { Input }
import ./syntax { StepId }

pub data Comparison { shared: List<StepId>, only_first: List<StepId>, only_second: List<StepId> }

pub spec fn is_rising(ids: [StepId]) -> Bool {
  every at in 1..ids.size { ids[at - 1] < ids[at] }
}

pub fn of(step_count: Size, first: Set<StepId>, second: Set<StepId>) -> Comparison {
  claim every id: StepId {
    result.shared.has(id) == (0 <= id < step_count and first.has(id) and second.has(id))
  }

  claim every id: StepId {
    result.only_first.has(id) == (0 <= id < step_count and first.has(id) and not second.has(id))
  }

  claim every id: StepId {
    result.only_second.has(id) == (0 <= id < step_count and second.has(id) and not first.has(id))
  }

  claim is_rising(result.shared) and is_rising(result.only_first) and is_rising(result.only_second)

  Comparison {
    shared: in_order(step_count, first.intersection(second)),
    only_first: in_order(step_count, first.difference(second)),
    only_second: in_order(step_count, second.difference(first)),
  }
}

fn in_order(step_count: Size, ids: Set<StepId>) -> List<StepId> {
  claim every id: StepId { result.has(id) == (0 <= id < step_count and ids.has(id)) }
  claim is_rising(result)

  var listed = List<StepId>()
  for id in 0..step_count {
    if ids.has(id) { listed.push(id) }
  }

  listed
}

// One figure's inputs, by whether the other figure has them too.
pub data SortedInputs { shared: List<Input>, unsure: List<Input>, own: List<Input> }

// The same file on two lines is one input, but two constants that are spelled alike aren't. A name
// that's worked out may be another for each figure, even on the same line, and so may one of
// several.
pub spec fn is_among(input: Input, others: [Input]) -> Bool {
  input.name is :whole(_) and any other in others {
    other.kind == input.kind
      and other.name == input.name
      and (input.kind is not :constant or other.line == input.line)
      and any ground in input.grounds { other.grounds.has(ground) }
  }
}

fn may_be_among(input: Input, others: [Input]) -> Bool { others.any(other => input.may_be(other)) }

pub fn of_inputs(all: [Input], others: [Input]) -> SortedInputs {
  claim result.shared == all.filter(input => is_among(input, others))
  claim result.unsure
    == all.filter(input => not is_among(input, others) and may_be_among(input, others))
  claim result.own
    == all.filter(input => not is_among(input, others) and not may_be_among(input, others))

  known = identities(others)
  SortedInputs {
    shared: all.filter(input => is_in(input, known)),
    unsure: all.filter(input => not is_in(input, known) and may_be_among(input, others)),
    own: all.filter(input => not is_in(input, known) and not may_be_among(input, others)),
  }
}

type Identities = Set<((inputs.InputKind, inputs.Name, Int?), inputs.Ground)>

fn is_in(input: Input, known: Identities) -> Bool {
  input.name is :whole(_)
    and input.grounds.any(ground => known.has((input.identity(), copy ground)))
}

fn identities(all: [Input]) -> Identities {
  claim every input: Input { is_in(input, result) == is_among(input, all) }

  Set.of(all.flat_map(input => input.grounds.map(ground => (input.identity(), ground))))
}

expect of(5, Set.of([3, 0, 1]), Set.of([4, 3, 0]))
  == Comparison { shared: [0, 3], only_first: [1], only_second: [4] }
