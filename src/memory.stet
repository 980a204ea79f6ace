// The script's objects: what each may hold, and which statements may have changed it.
//
// One object here stands for all that one expression makes in one call. Nothing is ever taken out
// of an object, and a read relies on every write that was traced before it.
import ./ledger { Ledger, no_fact }
import ./needs { Fact }

pub type ObjectId = Int

// The objects that an expression may evaluate to.
pub type Value = Set<ObjectId>

pub fn only(id: ObjectId) -> Value { Set.of([id]) }

pub fn union_of(values: [Value]) -> Value {
  var all = Value()
  for value in values { all.add_all(value) }
  all
}

pub const scalar_id = 0
pub fn scalar() -> Value { only(scalar_id) }

// A second scalar. Only trace/filler.stet uses this, and it says what it's for.
pub const filler_id = 1

pub type Kind =
  | scalar        // a number, a date, None or any other value that can't change
  | text(Text)    // this very string
  | ending(Text)  // a string or a path that ends like this
  | sequence      // a list, a set or a deque
  | tuple
  | mapping
  | view(Side, ObjectId)    // of a mapping
  | cell                    // a variable, or a call's arguments or result
  | library(Text)           // a module or a part of one, by its dotted name
  | data_mark               // it says that the rest of the value is an unfamiliar library's data
  | opaque                  // anything that unknown code made or has had
  | stream                  // an open file, or a CSV writer
  | iterator(Flavor, Int)   // with its number of sources
  | generator(Code, Int)    // with its call
  | method(ObjectId, Text)  // of a builtin object
  | class(Int?)             // with its statement, unless a library made it
  | instance(ObjectId)
  | bound(ObjectId, ObjectId)  // a function and its `self`
  | wrapped(Wrapper, ObjectId)
  | super(ObjectId)
  | function(Code, Int)  // with the call that defined it

pub type Flavor = plain | numbered | zipped | mapped | filtered | paired | parsed
pub type Side = keys | values
pub type Wrapper = property | static_method | class_method
pub type Code = step(Int) | expression(Int)

pub fn Kind.is_immutable(self) -> Bool { self is :scalar | :text(_) | :ending(_) }
pub fn Kind.is_lazy(self) -> Bool { self is :iterator(_, _) | :generator(_, _) | :stream }

pub fn Kind.is_callable(self) -> Bool {
  self is :function(_, _) | :bound(_, _) | :class(_) | :method(_, _)
}

pub fn Kind.is_container(self) -> Bool { self is :sequence | :tuple | :mapping | :view(_, _) }

// What an object was made by, which tells it apart from others of its kind.
pub type Origin =
  | anywhere
  | filler
  | query                 // for the ending of one
  | expression(Int, Int)  // in one call
  | decoration(Int, Int)  // a decorator's expression, applied in one call
  | statement(Fact)
  | record(Record)
  | file(Text)
  | library(Text)
  | variable(Int, Int)  // in one call
  | arguments(Int)      // of one call
  | result(Int)         // of one call
  | cut(ObjectId)       // from a list
  | derived(ObjectId)   // from another object

// What's noted about the run as a whole.
pub type Record = stops | recoveries | thrown | wrapped | settings | unfamiliar_settings | folder

data Slot { id: Int, history: Fact = no_fact, holds: Value = Set(), merges_seen: Int = 0 }

// `fields` has what's stored under a known name or key, and `rest` has everything else.
data Object {
  kind: Kind,
  rest: Slot,
  fields: Map<Text, Slot> = Map(),
  merged_into: ObjectId? = none,
  // the script's code that an opaque object may run, or a defaultdict's factory
  callbacks: Value = Set(),
  is_unfamiliar: Bool = false,  // an unfamiliar library may have made this opaque object, or a part
  is_loose: Bool = false,       // this mapping may be a Counter, or a list, as what's parsed may
  keys: Value = Set(),          // all that a mapping may have, unless it's loose
}

pub type Memory {
  pub ledger: Ledger,
  objects: List<Object> = [],
  by_origin: Map<(Kind, Origin), ObjectId> = Map(),
  slot_count: Int = 0,
  growth: Int = 0,
  merge_count: Int = 0,
  objects_handled: Int = 0,
}

pub fn Memory.new(step_count: Size) -> Memory {
  var memory = Memory { ledger: Ledger.new(step_count) }
  _ = memory.make(:scalar, :anywhere)
  _ = memory.make(:scalar, :filler)
  memory
}

// Grows whenever anything is learned that could change how a statement is traced, which a new rule
// between known facts can't. A loop is traced until this stays the same.
pub fn Memory.version(self) -> Int { @growth + @ledger.fact_count() }

// A measure of the time taken so far, which is the same on every machine.
pub fn Memory.work(self) -> Int {
  @objects_handled + 4 * @ledger.rules_offered + 100 * @ledger.fact_count()
}

pub fn Memory.count_work(edit self, objects: Size) { @objects_handled += objects }
pub fn Memory.note_growth(edit self) { @growth += 1 }

pub fn Memory.make(edit self, kind: Kind, origin: Origin) -> ObjectId {
  id = @by_origin.get_or_insert((kind, origin), @objects.size)
  if id == @objects.size { @objects.push(Object { kind, rest: @new_slot() }) }
  id
}

fn Memory.new_slot(edit self) -> Slot {
  @slot_count += 1
  Slot { id: @slot_count }
}

// The object that this one is now a part of, which is usually itself.
pub fn Memory.root(self, id: ObjectId) -> ObjectId {
  var at = id
  while @objects[at].merged_into is some(next) { at = next }
  at
}

pub fn Memory.roots(self, value: Value) -> Value { Set.of(value.map(id => @root(id))) }
pub fn Memory.kind(self, id: ObjectId) -> Kind { @objects[@root(id)].kind }

// Its kind before any unknown code had it.
pub fn Memory.made_as(self, id: ObjectId) -> Kind { @objects[id].kind }

pub fn Memory.functions_of(self, code: Code) -> Value {
  var found = Value()
  for id, object in @objects {
    if object.kind is :function(own, _) and own == code { found.add(id) }
  }

  found
}

// Makes `other` one with an opaque object, and returns that. The caller has to read `other` first,
// merge what it holds, and then store to the result, which carries its history over.
pub fn Memory.merge(edit self, opaque: ObjectId, other: ObjectId) -> ObjectId {
  var whole = @root(opaque), part = @root(other)
  if whole == part { return whole }

  // The older one stays the root, which keeps the way to it short.
  if @objects[part].kind is :opaque and part < whole { swap(edit whole, edit part) }
  @ledger.rely_on(@objects[part].rest.history)
  callbacks = replace(edit @objects[part].callbacks, Set())
  @objects[whole].callbacks.add_all(callbacks)
  if @objects[part].is_unfamiliar { @objects[whole].is_unfamiliar = true }
  @objects[part].merged_into = whole
  @merge_count += 1
  @growth += 1
  whole
}

pub fn Memory.field_names(self, id: ObjectId) -> List<Text> { @objects[@root(id)].fields.keys() }
pub fn Memory.callbacks(self, id: ObjectId) -> Value { @objects[@root(id)].callbacks }

pub fn Memory.has_callbacks(self, id: ObjectId) -> Bool {
  not @objects[@root(id)].callbacks.is_empty()
}

pub fn Memory.add_callback(edit self, id: ObjectId, callback: ObjectId) {
  root = @root(id)
  if @objects[root].callbacks.add(callback) { @growth += 1 }
}

pub fn Memory.has_unfamiliar(self, value: Value) -> Bool {
  value.any(id => @objects[@root(id)].is_unfamiliar)
}

pub fn Memory.make_unfamiliar(edit self, value: Value) {
  for id in @roots(value) {
    edit object = @objects[id]
    if object.kind is not :opaque or object.is_unfamiliar { continue }
    object.is_unfamiliar = true
    @growth += 1
  }
}

pub fn Memory.is_dictionary(self, id: ObjectId) -> Bool {
  @kind(id) is :mapping and not @objects[id].is_loose
}

pub fn Memory.make_loose(edit self, origin: Origin) -> ignorable ObjectId {
  id = @make(:mapping, origin)
  if not replace(edit @objects[id].is_loose, true) { @growth += 1 }
  id
}

pub fn Memory.keys(self, id: ObjectId) -> Value { @objects[id].keys }

pub fn Memory.add_keys(edit self, id: ObjectId, keys: Value) {
  @objects_handled += keys.size
  for key in keys {
    if @objects[id].keys.add(key) { @growth += 1 }
  }
}

// Returns the slot's object and key. An opaque object has no fields of its own.
fn Memory.make_slot(edit self, id: ObjectId, key: Text?) -> (ObjectId, Text?) {
  root = @root(id)
  if @objects[root].kind is :opaque { return (root, none) }
  if key is some(name) and not @objects[root].fields.has(name) {
    slot = @new_slot()
    @objects[root].fields[name] = slot
  }

  (root, key)
}

fn Object.slot(self, key: Text?) -> edit Slot {
  if key is some(name) { @fields[name] } else { @rest }
}

// Replaces the objects in a slot that have been merged, which could otherwise pile up there.
fn Memory.tidy(edit self, root: ObjectId, key: Text?) {
  slot = @objects[root].slot(key)
  if slot.merges_seen == @merge_count { return }
  tidied = Slot { ..slot, holds: @roots(slot.holds), merges_seen: @merge_count }
  @objects[root].slot(key) = tidied
}

// Gives a new object its contents. Whoever has the object already relies on the statement that
// made it, so this isn't a change.
pub fn Memory.fill(edit self, id: ObjectId, key: Text?, value: Value) {
  (root, name) = @make_slot(id, key)
  added = @roots(value)
  @objects_handled += 1 + value.size
  @tidy(root, name)
  edit slot = @objects[root].slot(name)
  before = slot.holds.size
  slot.holds.add_all(added)
  @growth += slot.holds.size - before
}

// Notes that the current statement changes the object, under any key if none is given.
pub fn Memory.store(edit self, id: ObjectId, key: Text?, value: Value) {
  @fill(id, key, value)
  (root, name) = @make_slot(id, key)
  edit slot = @objects[root].slot(name)
  if not @ledger.has_fact(:write, slot.id, @ledger.current) {
    slot.history = @ledger.chain(:write, slot.id, slot.history)
  }
}

// Reads what may be under a key, or under any if none is given.
pub fn Memory.load(edit self, id: ObjectId, key: Text?) -> Value {
  var found = @load_rest(id)
  if key is some(name) {
    found.add_all(@load_field(id, name))
    return found
  }

  for _, slot in @objects[@root(id)].fields {
    @ledger.rely_on(slot.history)
    @objects_handled += slot.holds.size
    found.add_all(slot.holds)
  }

  found
}

pub fn Memory.has_changes(self, id: ObjectId) -> Bool {
  @objects[@root(id)].rest.history != no_fact
}

pub fn Memory.rely_on_changes(edit self, id: ObjectId) {
  @ledger.rely_on(@objects[@root(id)].rest.history)
}

pub fn Memory.load_rest(edit self, id: ObjectId) -> Value {
  @rely_on_changes(id)
  root = @root(id)
  @tidy(root, none)
  @objects_handled += 1 + @objects[root].rest.holds.size
  @objects[root].rest.holds
}

pub fn Memory.load_field(edit self, id: ObjectId, name: Str) -> Value {
  slot = @objects[@root(id)].fields.get(name) else return Set()
  @ledger.rely_on(slot.history)
  slot.holds
}
