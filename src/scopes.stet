// Works out which variable each name refers to, by Python's rules of scope.
import ./syntax { Comprehension, ExprId, Script, Signature, StepId, listed }

pub type ScopeId = Int
pub type VariableId = Int
pub const module_scope = 0

pub type ScopeKind = top_level | function | class | comprehension

pub data Scope {
  kind: ScopeKind,
  parent: ScopeId?,
  variables: Map<Text, VariableId> = Map(),
  declarations: Map<Text, StepId> = Map(),  // its `global` and `nonlocal` statements
  is_generator: Bool = false,               // true of a coroutine too
}

pub data Variable {
  name: Text,
  scope: ScopeId,
  position: Size,              // among its scope's variables
  binders: List<StepId> = [],  // the statements that assign it
  is_captured: Bool = false,   // another scope mentions it
  is_shared: Bool = false,     // another scope assigns it
}

pub data Scopes {
  all: List<Scope>,
  variables: List<Variable> = [],
  variable_at: Map<ExprId, VariableId> = Map(),
  around_step: List<ScopeId> = [],
  inside_step: Map<StepId, ScopeId> = Map(),
  inside_expression: Map<ExprId, ScopeId> = Map(),

  // Keeping the first statement of a pair without the second would change what a name means, or
  // turn a generator into a plain function.
  ties: List<(StepId, StepId)> = [],

  // The script reaches variables by names that it works out, so any may be used from anywhere.
  is_reflective: Bool = false,
}

// Returns the variable that a name means in a scope, and the declarations that make it so.
pub fn Scopes.look_up(
  self,
  script: Script,
  name: Str,
  from: ScopeId,
) -> (VariableId?, List<StepId>) {
  var at = from, declarations = List<StepId>()
  while @all[at].parent is some(parent) {
    scope = @all[at]
    if at == from or scope.kind is not :class {
      if scope.variables.get(name) is some(variable) { return (variable, declarations) }
      if scope.declarations.get(name) is some(step) {
        declarations.push(step)
        if script.steps[step].action is :declare_global(_) { break }
      }
    }

    at = parent
  }

  (@all[module_scope].variables.get(name), declarations)
}

pub fn Scopes.is_unassigned(self, id: VariableId) -> Bool {
  @variables[id].binders.is_empty() and not @variables[id].is_shared
}

// The expressions that a variable is given by `=` or `with`. Any other expression stands for
// itself, and so does a variable that may get its value in another way.
pub fn Scopes.sources_of(self, script: Script, id: ExprId) -> List<ExprId> {
  at = @variable_at.get(id) else return [id]
  if @variables[at].is_shared or @is_unassigned(at) { return [id] }
  @variables[at].binders.map(binder => match script.steps[binder].action {
    :assign([target], value) if @variable_at.get(target) == at => value
    :with_block(items) => {
      item =
        items.last_where(each => each.target is some(target) and @variable_at.get(target) == at)
      item?.manager else id
    }
    else => id
  })
}

fn Scopes.declare(edit self, name: Str, scope: ScopeId) -> ignorable VariableId {
  if @all[scope].variables.get(name) is some(known) { return known }
  id = @variables.size
  @variables.push(Variable { name, scope, position: @all[scope].variables.size })
  @all[scope].variables[name] = id
  id
}

data Place { step: StepId, scope: ScopeId }

// `binds_in` is the scope that the name is assigned in, if it's assigned here.
data Mention { id: ExprId, place: Place, binds_in: ScopeId? }

type Survey {
  scopes: Scopes,
  mentions: List<Mention> = [],
  definitions: Map<ScopeId, StepId> = Map(),  // of the functions with no yield so far
}

pub fn of(script: Script) -> Scopes {
  var survey = Survey { scopes: Scopes { all: [Scope { kind: :top_level, parent: none }] } }
  for id, step in script.steps {
    scope = match step.parent {
      none => module_scope
      some(parent) => survey.scopes.inside_step.get(parent) else survey.scopes.around_step[parent]
    }

    survey.scopes.around_step.push(scope)
    survey.visit_step(script, Place { step: id, scope })
  }

  survey.scopes.is_reflective = script.expressions.any(expression => match expression {
    :name("eval" | "exec" | "globals" | "locals") => true
    :call(callee, []) => script.expressions[callee] is :name("vars")
    else => false
  })

  tie_nonlocals(script, resolve(script, survey.mentions, survey.scopes))
}

// An expression that's worked out just after a statement, but is no part of the script.
pub data Formula {
  whole: ExprId,
  variables: List<VariableId>,      // those that it uses, apart from its own lambdas' and loops'
  new_variables: List<VariableId>,  // those among them that the script never mentions
  declarations: List<StepId>,       // the `global` and `nonlocal` statements that its names rely on
}

pub fn Scopes.add_formula(edit self, script: Script, whole: ExprId, step: StepId) -> Formula {
  (scope_count, variable_count, tie_count) = (@all.size, @variables.size, @ties.size)
  var survey = Survey { scopes: self }
  survey.visit(script, [whole], Place { step, scope: @around_step[step] })
  self = resolve(script, survey.mentions, survey.scopes)

  // It's the formula that needs these, and not the statement before it.
  declarations = @ties.split_off(tie_count).map(tie => tie.1)
  variables = survey.mentions
    .map(mention => @variable_at[mention.id])
    .filter(id => @variables[id].scope < scope_count)

  Formula {
    whole,
    variables,
    new_variables: variables.filter(id => id >= variable_count),
    declarations,
  }
}

fn resolve(script: Script, mentions: [Mention], take found: Scopes) -> Scopes {
  // An assignment makes a name local to its whole scope, even to the lines above it.
  for mention in mentions {
    scope = mention.binds_in else continue
    name = script.name_at(mention.id)
    if not found.all[scope].declarations.has(name) { found.declare(name, scope) }
  }

  for mention in mentions {
    name = script.name_at(mention.id)
    (known, declarations) = found.look_up(script, name, mention.place.scope)
    id = known else found.declare(name, module_scope)
    found.variable_at[mention.id] = id
    for declaration in declarations { found.ties.push((mention.place.step, declaration)) }
    if found.variables[id].scope != mention.place.scope { found.variables[id].is_captured = true }
    if mention.binds_in is none { continue }

    edit variable = found.variables[id]
    if variable.scope == mention.place.scope {
      variable.binders.push(mention.place.step)
    } else {
      variable.is_shared = true
    }
  }

  found
}

// A `nonlocal` doesn't compile unless a function around it still assigns the name.
fn tie_nonlocals(script: Script, take found: Scopes) -> Scopes {
  for id, step in script.steps {
    :declare_nonlocal(names) = step.action else continue
    for name in names {
      (some(variable), _) = found.look_up(script, name, found.around_step[id]) else continue
      for binder in copy found.variables[variable].binders.first_items(1) {
        found.ties.push((id, binder))
      }
    }
  }

  found
}

fn Survey.open(edit self, kind: ScopeKind, place: Place) -> Place {
  @scopes.all.push(Scope { kind, parent: place.scope })
  Place { step: place.step, scope: @scopes.all.size - 1 }
}

fn Survey.open_function(edit self, script: Script, signature: Signature, place: Place) -> Place {
  inner = @open(:function, place)
  @scopes.all[inner.scope].is_generator = signature.is_async
  @definitions[inner.scope] = place.step
  @bind(script, signature.parameters.map(parameter => parameter.target), inner)
  inner
}

fn Survey.visit_step(edit self, script: Script, place: Place) {
  match script.steps[place.step].action {
    :evaluate(value) | :branch(value) | :while_loop(value) | :match_block(value) =>
      @visit(script, [value], place)
    :return_value(value) => @visit(script, listed(value), place)
    :raise_error(values) | :assertion(values) => @visit(script, values, place)
    :assign(targets, value) => @bind_from(script, targets, [value], place)
    :update(target, _, value) | :for_loop(target, value) =>
      @bind_from(script, [target], [value], place)
    :annotate(target, annotation, value) =>
      @bind_from(script, [target], [annotation] + listed(value), place)
    :delete(targets) => @bind(script, targets, place)
    :imports(imports) => @bind(script, imports.map(each => each.target), place)
    :handler(kind, target) => @bind_from(script, listed(target), listed(kind), place)
    :match_case(captures, tests) => @bind_from(script, captures, tests, place)
    :with_block(items) => for item in items {
      @bind_from(script, listed(item.target), [item.manager], place)
    }
    :declare_global(names) | :declare_nonlocal(names) => for name in names {
      @scopes.all[place.scope].declarations[name] = place.step
    }
    :define_function(target, signature, decorators) => {
      @bind_from(script, [target], decorators + signature.parts(), place)
      @scopes.inside_step[place.step] = @open_function(script, signature, place).scope
    }
    :define_class(target, bases, decorators) => {
      @bind_from(script, [target], decorators + bases.map(base => base.value), place)
      @scopes.inside_step[place.step] = @open(:class, place).scope
    }
    :import_all(_) | :try_block | :break_loop | :continue_loop | :nothing => {}
  }
}

fn Survey.bind_from(edit self, script: Script, targets: [ExprId], values: [ExprId], place: Place) {
  @visit(script, values, place)
  @bind(script, targets, place)
}

fn Survey.bind(edit self, script: Script, targets: [ExprId], place: Place) {
  for id in targets {
    match script.expressions[id] {
      :name(_) => @mentions.push(Mention { id, place, binds_in: place.scope })
      :tuple(parts) => @bind(script, parts, place)
      :starred(part) => @bind(script, [part], place)
      else => @visit(script, [id], place)
    }
  }
}

fn Survey.visit(edit self, script: Script, ids: [ExprId], place: Place) {
  for id in ids {
    expression = script.expressions[id]
    match expression {
      :name(_) => @mentions.push(Mention { id, place, binds_in: none })
      :named(target, value) => {
        @mentions.push(Mention {
          id: target,
          place,
          binds_in: @outside_comprehensions(place.scope),
        })

        @visit(script, [value], place)
        continue
      }
      :lambda(signature, body) => {
        inner = @open_function(script, signature, place)
        @scopes.inside_expression[id] = inner.scope
        @visit(script, [body], inner)
      }
      :comprehension(comprehension) => @visit_comprehension(script, id, comprehension, place)
      :yielded(_) => {
        @scopes.all[place.scope].is_generator = true
        if @definitions.swap_remove(place.scope) is some(step) {
          @scopes.ties.push((step, place.step))
        }
      }
      else => {}
    }

    @visit(script, expression.parts(), place)
  }
}

fn Survey.visit_comprehension(
  edit self,
  script: Script,
  id: ExprId,
  comprehension: Comprehension,
  place: Place,
) {
  inner = @open(:comprehension, place)
  @scopes.inside_expression[id] = inner.scope
  for at, each in comprehension.loops {
    if at > 0 { @visit(script, [each.source], inner) }
    @bind_from(script, [each.target], each.tests, inner)
  }

  @visit(script, comprehension.results, inner)
}

fn Survey.outside_comprehensions(self, scope: ScopeId) -> ScopeId {
  var at = scope
  while @scopes.all[at].kind is :comprehension and @scopes.all[at].parent is some(parent) {
    at = parent
  }

  at
}
