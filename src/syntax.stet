// A Python script as Python's ast module reads it. syntax.py answers the port.
//
// Statements and expressions are in two flat lists, and refer to each other by position. Kinds of
// syntax that influence a value in the same way share a case.

pub type StepId = Int
pub type ExprId = Int

// `steps` is in the order of the source, and `body` lists those at the top level.
pub data Script { steps: List<Step>, expressions: List<Expr>, body: List<StepId> }
  where every id, step in steps {
    if step.parent is some(parent) { 0 <= parent < id }
  }

// A simple statement, or the header of a block. An `except` or a `case` is a step too.
pub data Step {
  action: Action,
  parent: StepId?,
  clause: Clause,  // which part of the parent it's in
  children: List<StepId>,
  first_line: Int,
  line: Int,           // after any decorators
  last_line: Int,      // where its own text ends, leaving out its children
  source: List<Text>,  // a logical line for each decorator, and then its own
  comment: Text,       // the comment that follows it on its last line, without the #
}

pub type Clause = body | handlers | otherwise | else_if | cleanup

pub type Action =
  | evaluate(ExprId)
  | assign(List<ExprId>, ExprId)       // the targets and the value
  | update(ExprId, Text, ExprId)       // as in `a += b`
  | annotate(ExprId, ExprId, ExprId?)  // as in `a: int = b`
  | delete(List<ExprId>)
  | imports(List<Import>)
  | import_all(Text)
  | declare_global(List<Text>)
  | declare_nonlocal(List<Text>)
  | branch(ExprId)
  | while_loop(ExprId)
  | for_loop(ExprId, ExprId)  // the target and what's looped over
  | with_block(List<WithItem>)
  | try_block
  | handler(ExprId?, ExprId?)  // the type, and the name after `as`
  | match_block(ExprId)
  | match_case(List<ExprId>, List<ExprId>)  // the names that it captures, and what it tests
  | define_function(ExprId, Signature, List<ExprId>)  // the name first and the decorators last
  | define_class(ExprId, List<Argument>, List<ExprId>)  // the same, around the bases
  | return_value(ExprId?)
  | raise_error(List<ExprId>)
  | assertion(List<ExprId>)
  | break_loop
  | continue_loop
  | nothing

pub type Expr =
  | name(Text)
  | constant(Text)  // any literal but a string, as Python prints it
  | string(Text)
  | formatted(List<ExprId>)  // the pieces of an f-string
  | attribute(ExprId, Text)
  | subscript(ExprId, ExprId)
  | slice(List<ExprId>)
  | call(ExprId, List<Argument>)
  | operator(Text, List<ExprId>)   // named as in ast, or In, Is, Compare or Format
  | choice(ExprId?, List<ExprId>)  // `and`, `or`, or with a test, `a if test else b`
  | tuple(List<ExprId>)
  | sequence(List<ExprId>)  // a list or a set
  | mapping(List<Entry>)
  | starred(ExprId)
  | named(ExprId, ExprId)  // as in `a := b`
  | lambda(Signature, ExprId)
  | comprehension(Comprehension)
  | yielded(ExprId?)
  | awaited(ExprId)

// `binds` is what the name refers to, which for `import a.b` is just a.
pub data Import { target: ExprId, path: Text, binds: Text }
pub data WithItem { manager: ExprId, target: ExprId? }
pub data Argument { value: ExprId, keyword: Text?, is_spread: Bool }
pub data Entry { key: ExprId?, value: ExprId }  // There's no key in `**other`.

pub data Signature { parameters: List<Parameter>, annotations: List<ExprId>, is_async: Bool }
pub data Parameter { target: ExprId, kind: ParameterKind, fallback: ExprId? }
pub type ParameterKind = positional | keyword_only | other_positional | other_keywords

pub data Comprehension { makes: Product, results: List<ExprId>, loops: List<ComprehensionLoop> }
pub data ComprehensionLoop { target: ExprId, source: ExprId, tests: List<ExprId> }
pub type Product = sequence | mapping | generator

pub fn Script.block(self, parent: StepId, clause: Clause) -> List<StepId> {
  @steps[parent].children.filter(child => @steps[child].clause == clause)
}

// The statement that a line names. Of several on one line, the last has the line's final value.
pub fn Script.step_on(self, line: Int) -> StepId? {
  @steps.find_last_where(step => step.first_line <= line <= step.last_line)
}

// Returns the script with one more expression, which is in none of its statements.
pub fn Script.with_formula(self, text: Str) -> (Script, ExprId) {
  expressions = @expressions + Python.parse_formula(text, @expressions.size)
  (Script { ..self, expressions }, expressions.size - 1)
}

pub fn Script.name_at(self, id: ExprId) -> Str {
  :name(name) = @expressions[id] else panic("the expression is a name")
  name
}

// Spells out an expression such as `a.b.c`.
pub fn Script.dotted_name(self, id: ExprId) -> Text? {
  match @expressions[id] {
    :name(name) => name
    :attribute(owner, name) => "{try @dotted_name(owner)}.{name}"
    else => none
  }
}

// How a function is shown to the user, as `a.b.c` or `(...).c`.
pub fn Script.spelling(self, id: ExprId) -> Text { @dotted_name(id) else "(...).{@last_name(id)}" }

// Returns the `c` of `c`, `b.c` or `b.c(d)`, and nothing for any other expression.
pub fn Script.last_name(self, id: ExprId) -> Text {
  match @expressions[id] {
    :name(name) | :attribute(_, name) => name
    :call(callee, _) => @last_name(callee)
    else => ""
  }
}

// Whether an attribute of this name is used anywhere, or may be by `getattr`.
pub fn Script.mentions_attribute(self, name: Str) -> Bool {
  @expressions.any(expression => match expression {
    :attribute(_, found) | :string(found) => found == name
    else => false
  })
}

// Whether a variable or an attribute has one of these names.
pub fn Script.mentions_any(self, names: [Str]) -> Bool {
  @expressions.any(expression => match expression {
    :name(found) | :attribute(_, found) => names.has(found)
    else => false
  })
}

// Those that the script imports anything from.
pub fn Script.packages(self) -> Set<Text> {
  var found = Set<Text>()
  for step in @steps {
    match step.action {
      :imports(imports) => for each in imports { found.add(each.path.cut('.').0) }
      :import_all(module) => found.add(module.cut('.').0)
      else => {}
    }
  }

  found
}

pub fn Script.strings(self) -> List<Text> {
  @expressions.filter_map(expression => if expression is :string(text) { text } else { none })
}

// The expressions directly inside this one that run in the same scope as it does.
pub fn Expr.parts(self) -> List<ExprId> {
  match self {
    :name(_) | :constant(_) | :string(_) => []
    :formatted(parts) | :slice(parts) | :operator(_, parts) | :tuple(parts) | :sequence(parts) =>
      parts
    :attribute(part, _) | :starred(part) | :awaited(part) => [part]
    :subscript(first, second) | :named(first, second) => [first, second]
    :call(callee, arguments) => [callee] + arguments.map(argument => argument.value)
    :choice(test, options) => listed(test) + options
    :mapping(entries) => entries.flat_map(entry => listed(entry.key) + [entry.value])
    :lambda(signature, _) => signature.parts()
    :comprehension(inner) => [inner.loops[0].source]
    :yielded(part) => listed(part)
  }
}

// The expressions that run when the function is defined.
pub fn Signature.parts(self) -> List<ExprId> {
  @parameters.filter_map(parameter => parameter.fallback) + @annotations
}

pub fn listed(id: ExprId?) -> List<ExprId> {
  if id is some(only) { [only] } else { [] }
}

// A value that a statement prints or formats, and the string that comes before it.
pub data ShownFigure { label: Text, formula: Text }

pub data InvalidPython { line: Int?, message: Text }

pub port Python {
  // Fails unless Python can compile the source, which it never runs. The source is in UTF-8, or in
  // the encoding that it declares.
  parse(source: [u8]) readonly -> Script fails InvalidPython

  // Fails unless the text is one expression on one line, with no comment, `:=`, `yield` or `await`.
  // Its parts are numbered from `first_id`, and the last of them is the whole.
  parse_formula(text: Str, first_id: ExprId) readonly -> List<Expr> fails InvalidPython

  // The figures of each of the script's steps, from left to right. Each is a valid formula.
  // `with_own_print` has the steps where `print` isn't Python's.
  shown_figures(source: [u8], with_own_print: [StepId]) readonly -> List<List<ShownFigure>>
    fails InvalidPython
}
