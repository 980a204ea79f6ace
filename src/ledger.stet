// Collects the rules about what needs what, as the script is traced.
import ./needs { Fact, Rule }

// The source of something that no statement has set.
pub const no_fact: Fact = -1

// What a fact stands for. Its two numbers are given in that order.
pub type Role =
  | call       // one call of a function, or the run of the whole script
  | run        // a statement, in one call
  | figure     // the look at the figure, at one run of its line
  | merge      // a place where paths meet, and a variable there
  | exit       // the end of a loop or of one of its turns, as a place where paths meet
  | cleanup    // a run of a `try`, as the way into its `finally`
  | handled    // a run of a `try`, as the place where its handlers end
  | recovery   // a block that may go on after an exception
  | risk       // such a block, and a run in it that may raise
  | stop       // such a block, and a run in it that raises on purpose
  | all_runs   // one call, standing for every statement that runs in it
  | maybe      // a run, and a variable that it may or may not assign
  | any_use    // an object, standing for all its uses in a coarse trace
  | described  // a look at docstrings or annotations, and whether they are the module's own
  | write      // a part of an object, and a run that changed it

// The first facts are the script's statements, by their ids: each means "this one is kept".
pub type Ledger {
  step_count: Size,
  facts: Map<(Role, Int, Int), Fact> = Map(),
  rules: Set<Rule> = Set(),
  pub readonly rules_offered: Int = 0,  // counting repeats
  pub current: Fact = no_fact,          // what's being traced, which needs whatever is read
}

pub fn Ledger.new(step_count: Size) -> Ledger { Ledger { step_count } }

// Returns the same fact each time, so that tracing a loop again can end by adding nothing.
pub fn Ledger.fact(edit self, role: Role, first: Int, second: Int = 0) -> Fact {
  @facts.get_or_insert((role, first, second), @step_count + @facts.size)
}

pub fn Ledger.has_fact(self, role: Role, first: Int, second: Int) -> Bool {
  @facts.has((role, first, second))
}

pub fn Ledger.need_if_both(edit self, when: Fact, also: Fact, then: Fact) {
  if then == no_fact or then == when { return }
  @rules_offered += 1
  @rules.add(Rule { when, also, then })
}

pub fn Ledger.need(edit self, when: Fact, then: Fact) { @need_if_both(when, when, then) }
pub fn Ledger.rely_on(edit self, source: Fact) { @need(@current, source) }

// Returns a fact that needs the current one and all that `earlier` does. A chain of these stands
// for a long history, so that each reader takes one rule.
pub fn Ledger.chain(edit self, role: Role, owner: Int, earlier: Fact) -> Fact {
  link = @fact(role, owner, @current)
  @need(link, @current)
  @need(link, earlier)
  link
}

pub fn Ledger.fact_count(self) -> Size { @facts.size }
pub fn Ledger.all_rules(self) -> List<Rule> { @rules.keys() }
