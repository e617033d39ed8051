// A slow, plain runtime to compare the real one with. It follows the spec's words and shares only
// the syntax: it walks the tree, each wrapper is an object that is remembered in a table, each
// view is a new object of its holder's, and nothing is ever freed. Realm 0 is the host.
import membranes/syntax { Definition, Expr, Fault, Function, Operator, Statement }

pub type Plain = nil | bool(Bool) | int(Int) | text(Text) | fault(Fault) | thing(Int)
pub data Thrown { error: Plain }

type Names = Map<Text, Plain>

pub type Body =
  | record(Names)
  | list(List<Plain>)
  | function(Function, Names)
  | host_function(Text)
  | wrapper(Int)
  | view(Int)

pub data Thing { realm: Int, body: Body }

// A call into a mini app from another realm. `steps` counts those that it took after they ran out,
// and `calls_below` those that were in progress when it started.
pub data Visit { calls_below: Int, steps: Int = 0, is_stopped: Bool = false }

pub data Model {
  max_depth: Int,
  things: List<Thing> = [],
  wrappers: Map<(Int, Int), Int> = Map(),  // By holder and original.
  globals: List<Names> = [Map()],
  disconnected: Set<Int> = Set(),
  depth: Int = 0,
  steps_left: Int = Int.max_value(),  // It is negative once they have run out.
  finishing_steps: Int = 0,
  visits: List<Visit> = [],
  log: Text = "",
  victim: Int? = none,  // Any host function disconnects this realm.
}

fn faulted(fault: Fault) -> Thrown { Thrown { error: :fault(fault) } }

pub fn Model.make(edit self, realm: Int, take body: Body) -> Plain {
  @things.push(Thing { realm, body })
  :thing(@things.size - 1)
}

pub fn Model.load(edit self, definitions: [Definition]) {
  realm = @globals.size
  globals: Names = Map.of(definitions, Definition { name, function } => {
    (name, if function is some(code) { @make(realm, :function(code, Map())) } else { Plain.nil })
  })

  @globals.push(globals)
}

// ---- The membrane

pub fn Model.original(self, id: Int) -> Int {
  if @things[id].body is :wrapper(target) | :view(target) { target } else { id }
}

// Two values are equal if this is.
pub fn Model.identity(self, value: Plain) -> Plain {
  if value is :thing(id) { :thing(@original(id)) } else { value }
}

pub fn Model.is_view(self, value: Plain) -> Bool {
  value is :thing(id) and @things[id].body is :view(_)
}

pub fn Model.view(edit self, value: Plain, holder: Int) -> Plain {
  if value is :thing(id) { @make(holder, :view(@original(id))) } else { value }
}

// Passes on a value that was read, returned or thrown through the subject.
pub fn Model.pass_through(edit self, subject: Plain, value: Plain, to: Int) -> Plain {
  if @is_view(subject) { @view(value, to) } else { @pass(value, to) }
}

pub fn Model.pass(edit self, value: Plain, to: Int) -> Plain {
  if @is_view(value) { return @view(value, to) }
  :thing(id) = value else return value
  original = @original(id)
  if @things[original].realm == to { return :thing(original) }
  if @wrappers.get((to, original)) is some(known) { return :thing(known) }
  @wrappers[(to, original)] = @things.size
  @make(to, :wrapper(original))
}

// Returns the original and its owner.
fn Model.use(self, subject: Plain) -> (Int, Int) {
  :thing(id) = subject else fail faulted(:wrong_type)
  owner = @things[@original(id)].realm
  if @disconnected.has(owner) { fail faulted(:disconnected) }
  (@original(id), owner)
}

// Returns the number of the owner's objects that each other realm can reach a wrapper or view of.
pub fn Model.holders(self, owner: Int, held_by_host: [Plain]) -> List<Int> {
  var pending = copy held_by_host, seen = Set<Int>(), held = List.filled(@globals.size, Set<Int>())
  for realm, globals in @globals {
    if not @disconnected.has(realm) { pending.append(globals.values()) }
  }

  while pending.pop() is some(value) {
    :thing(id) = value else continue
    if @disconnected.has(@things[id].realm) or not seen.add(id) { continue }
    match @things[id].body {
      :record(names) | :function(_, names) => pending.append(names.values())
      :list(items) => pending.extend(items)
      :host_function(_) => {}
      :wrapper(target) | :view(target) => {
        holder = @things[id].realm
        if @things[target].realm == owner and holder != owner { held[holder].add(target) }
        pending.push(:thing(target))
      }
    }
  }

  held.map(objects => Int(objects.size))
}

// ---- Calls

pub fn Model.has_run_out(self) -> Bool { @steps_left < 0 }

fn Model.take_step(edit self, realm: Int) {
  @steps_left -= 1
  if not @has_run_out() { return }
  if realm == 0 { fail faulted(:out_of_steps) }
  edit visit = @visits[@visits.size - 1]
  visit.steps += 1
  visit.is_stopped = visit.steps > @finishing_steps
  if visit.is_stopped { fail faulted(:out_of_steps) }
}

pub fn Model.call(edit self, caller: Int, function: Plain, arguments: [Plain]) -> Plain
    fails Thrown {
  @take_step(caller)
  (id, owner) = @use(function)
  body = copy @things[id].body
  arity = match body {
    :function(code, _) => code.parameters.size
    :host_function(title) => if title == "log" { 1 } else { 2 }
    else => fail faulted(:wrong_type)
  }

  if arguments.size != arity { fail faulted(:wrong_argument_count) }
  has_own_depth = owner == caller
    and owner != 0
    and @depth - @visits[@visits.size - 1].calls_below < min(100, @max_depth)
  if @depth >= @max_depth and not has_own_depth { fail faulted(:too_deep) }
  if owner != caller and @has_run_out() { fail faulted(:out_of_steps) }

  is_visit = owner != caller and owner != 0
  if is_visit { @visits.push(Visit { calls_below: @depth }) }
  @depth += 1
  var threw = false
  passed = arguments.map(argument => @pass(argument, owner))
  value = @run(owner, body, passed) catch thrown {
    threw = true
    thrown.error
  }

  @depth -= 1
  if is_visit { @visits.pop() }
  if caller == 0 and @has_run_out() { fail faulted(:out_of_steps) }
  if @disconnected.has(caller) { fail faulted(:disconnected) }
  if threw {
    fail Thrown { error: @pass_through(function, value, caller) }
  }

  @pass_through(function, value, caller)
}

fn Model.run(edit self, realm: Int, body: Body, arguments: [Plain]) -> Plain fails Thrown {
  if body is :function(code, captured) {
    var names = captured
    for at, parameter in code.parameters { names[parameter] = arguments[at] }
    return @block(realm, edit names, code.body) else :nil
  }

  if @victim is some(victim) { @disconnected.add(victim) }
  match body {
    :host_function("apply") => @call(0, arguments[1], arguments)
    :host_function("raise") => fail Thrown { error: arguments[0] }
    :host_function("log") => {
      @log.add(spelled(arguments[0]))
      :nil
    }
    else => arguments[0]
  }
}

// ---- Programs. The model needs each of a program's names to be different, and not part of
// another.

// Returns what the function gives, if it does.
fn Model.block(edit self, realm: Int, edit names: Names, statements: [Statement]) -> Plain?
    fails Thrown {
  for statement in statements {
    if @statement(realm, edit names, statement) is some(result) { return result }
  }

  none
}

fn Model.statement(edit self, realm: Int, edit names: Names, statement: Statement) -> Plain?
    fails Thrown {
  match statement {
    :let(name, value) | :variable(name, value) => names[name] = @value(realm, names, value)
    :assign(name, value) => {
      result = @value(realm, names, value)
      if names.has(name) { names[name] = result } else { @globals[realm][name] = result }
    }
    :evaluate(value) => _ = @value(realm, names, value)
    :give(value) => return @value(realm, names, value)
    :throw(value) => fail Thrown { error: @value(realm, names, value) }
    :when(condition, then, otherwise) => {
      return @block(
        realm,
        edit names,
        if @holds(realm, names, condition) { then } else { otherwise },
      )
    }
    :repeat_while(condition, body) => while @holds(realm, names, condition) {
      if @block(realm, edit names, body) is some(result) { return result }
      @take_step(realm)
    }
    :attempt(body, name, handler) => return @block(realm, edit names, body) catch thrown {
      if @disconnected.has(realm) or @visits[@visits.size - 1].is_stopped { fail thrown }
      names[name] = thrown.error
      @block(realm, edit names, handler)
    }
    :set_field(record, field, value) => {
      values = @values(realm, names, [record, value])
      (id, owner) = @use(values[0])
      (stored, is_view) = (@pass(values[1], owner), @is_view(values[0]))
      :record(fields) = edit @things[id].body else fail faulted(:wrong_type)
      if is_view { fail faulted(:read_only) }
      fields[field] = stored
    }
    :set_item(list, index, value) => {
      values = @values(realm, names, [list, index, value])
      (id, owner) = @use(values[0])
      (stored, is_view) = (@pass(values[2], owner), @is_view(values[0]))
      :list(items) = edit @things[id].body else fail faulted(:wrong_type)
      if is_view { fail faulted(:read_only) }
      _ = items.get(number(values[1])) else fail faulted(:out_of_range)
      items[number(values[1])] = stored
    }
    :push(list, value) => {
      values = @values(realm, names, [list, value])
      (id, owner) = @use(values[0])
      (stored, is_view) = (@pass(values[1], owner), @is_view(values[0]))
      :list(items) = edit @things[id].body else fail faulted(:wrong_type)
      if is_view { fail faulted(:read_only) }
      items.push(stored)
    }
  }

  none
}

fn Model.values(edit self, realm: Int, names: Names, exprs: [Expr]) -> List<Plain> fails Thrown {
  exprs.map(expr => @value(realm, names, expr))
}

fn Model.holds(edit self, realm: Int, names: Names, condition: Expr) -> Bool fails Thrown {
  :bool(truth) = @value(realm, names, condition) else fail faulted(:wrong_type)
  truth
}

fn Model.value(edit self, realm: Int, names: Names, expr: Expr) -> Plain fails Thrown {
  match expr {
    :nil => :nil
    :bool(truth) => :bool(truth)
    :int(n) => :int(n)
    :fault(fault) => :fault(fault)
    :text(text) => :text(text)
    :name(name) => names.get(name) else @globals[realm].get(name) else panic("it compiled")
    :negation(inner) => :bool(not @holds(realm, names, inner))
    :both(a, b) => :bool(@holds(realm, names, a) and @holds(realm, names, b))
    :either(a, b) => :bool(@holds(realm, names, a) or @holds(realm, names, b))
    :arithmetic(operator, a, b) => {
      values = @values(realm, names, [a, b])
      calculate(operator, number(values[0]), number(values[1]))
    }
    :compare(comparison, a, b) => {
      values = @values(realm, names, [a, b])
      :bool(match comparison {
        :equal => @identity(values[0]) == @identity(values[1])
        :less => number(values[0]) < number(values[1])
        :greater => number(values[0]) > number(values[1])
      })
    }
    :concatenation(a, b) => :text(@values(realm, names, [a, b]).map(part => spelled(part)).join(""))
    :closure(code) => {
      source = "{code}"
      var captured = names
      captured.retain((name, _) => source.contains(name))
      @make(realm, :function(code, captured))
    }
    :invocation(function, arguments) => {
      values = @values(realm, names, [function] + arguments)
      @call(realm, values[0], values[1..])
    }
    :record(fields) => {
      values = Map.of(fields, ((field, value)) => (field, @value(realm, names, value)))
      @make(realm, :record(values))
    }
    :list(items) => @make(realm, :list(@values(realm, names, items)))
    :field(record, field) => {
      subject = @value(realm, names, record)
      :record(fields) = @things[@use(subject).0].body else fail faulted(:wrong_type)
      @pass_through(subject, fields.get(field) else :nil, realm)
    }
    :element(list, index) => {
      values = @values(realm, names, [list, index])
      :list(items) = @things[@use(values[0]).0].body else fail faulted(:wrong_type)
      item = items.get(number(values[1])) else fail faulted(:out_of_range)
      @pass_through(values[0], item, realm)
    }
    :removal(list, index) => {
      values = @values(realm, names, [list, index])
      (id, is_view) = (@use(values[0]).0, @is_view(values[0]))
      :list(items) = edit @things[id].body else fail faulted(:wrong_type)
      _ = items.get(number(values[1])) else fail faulted(:out_of_range)
      if is_view { fail faulted(:read_only) }
      item = items.remove(number(values[1]))
      @pass(item, realm)
    }
    :size_of(subject) => {
      value = @value(realm, names, subject)
      if value is :text(text) { return :int(text.size) }
      :list(items) = @things[@use(value).0].body else fail faulted(:wrong_type)
      :int(items.size)
    }
    :read_only(subject) => @view(@value(realm, names, subject), realm)
    :is_read_only(subject) => :bool(@is_view(@value(realm, names, subject)))
    :writable(subject) => {
      value = @value(realm, names, subject)
      if not @is_view(value) { return value }
      (id, owner) = @use(value)
      if owner == realm { :thing(id) } else { fail faulted(:read_only) }
    }
  }
}

fn number(value: Plain) -> Int {
  :int(n) = value else fail faulted(:wrong_type)
  n
}

fn spelled(value: Plain) -> Text {
  if value is :text(text) { text } else { "{number(value)}" }
}

fn calculate(operator: Operator, a: i128, b: i128) -> Plain {
  if b == 0 and operator is :divided_by | :remainder { fail faulted(:division_by_zero) }
  exact = match operator {
    :plus => a + b
    :minus => a - b
    :times => a * b
    :divided_by => a / b
    :remainder => a % b
  }

  :int(Int.of(exact) else fail faulted(:overflow))
}

test "the model keeps one wrapper for each holder, and unwraps it at home" {
  var model = Model { max_depth: 5 }
  cart = model.make(1, :record(Map()))
  in_wallet = model.pass(cart, 2)
  expect in_wallet != cart and model.pass(model.pass(cart, 3), 2) == in_wallet
  expect model.pass(in_wallet, 1) == cart
  model.disconnected.add(1)
  expect model.use(in_wallet) fails Thrown { error: :fault(:disconnected) }
}
