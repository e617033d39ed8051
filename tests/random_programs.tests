// Writes random mini apps. So that most of their code gets to run, they keep to one convention, and
// break it only now and then: a list holds records, a function takes a record and a function and
// gives or throws a record, and each global and field holds the kind of value that it is named for.
import random
import membranes/syntax { Definition, Expr, Statement, assign, attempt, closure, define }
import membranes/syntax { evaluate, fault, give, global, int, let, list, name, nil, record }
import membranes/syntax { repeat_while, text, throw, variable, when }

pub type Kind = number | record | list | function

pub const function_names: List<Text> = ["<first>", "<second>", "<third>"]

// A number is kept in different ways on either side of these powers of two.
const edge_bits = [15, 30, 31, 32, 61, 62]

const max_picked = 7

pub fn global_name(kind: Kind) -> Text { "<{kind.name}>" }

// The model needs each local to have a name of its own. With `reused`, the same program is written
// with just a few, so that one local often hides another.
pub type Naming = unique | reused

const reused_names = 8

// The parts of the language that only some programs use.
pub data Features { has_views: Bool = false, has_removals: Bool = false }

// `alias` is the number of its reused name. A closure can't use a variable from outside.
type Local { label: Text, alias: Int, kind: Kind, is_variable: Bool, is_usable: Bool = true }

type Writer {
  rng: random.Rng,
  naming: Naming,
  features: Features,
  locals: List<Local> = [],
  labels: Int = 0,
}

// Its function "start" takes a record, and copies that record's fields to the globals.
pub fn random_program(
  seed: Int,
  naming: Naming = :reused,
  features: Features = Features {},
) -> List<Definition> {
  var writer = Writer { rng: random.new(seed), naming, features }
  start = Kind.all.map(kind => assign(global_name(kind), name("<seed>").get(kind.name)))
  functions = function_names.map(title => {
    (parameters, body) = writer.function(2)
    define(title, parameters, body)
  })

  globals = Kind.all.map(kind => global(global_name(kind))) + [global("<caught>")]
  globals
    + functions
    + Kind.all.map(kind => writer.formula(kind))
    + List.filled_by(max_picked + 1, arity => picker(arity, writer.rng.chance(0.5)))
    + [define("start", ["<seed>"], start), crowded(writer.rng.chance(0.1))]
}

// If it is full, its literal has no registers to spare, so the whole program is compiled frugally.
fn crowded(is_full: Bool) -> Definition {
  lets = List.filled(if is_full { 253 } else { 0 }, let("<filler>", nil()))
  define("<crowded>", [], lets + [give(list([nil(), nil()]))])
}

// A function that takes a number and a record, and is often simple enough to be inlined.
fn Writer.formula(edit self, kind: Kind) -> Definition {
  parameters = @parameters([:number, :record])
  result = @value(kind, 1)
  @locals.clear()
  define("<{kind.name} formula>", parameters, [give(result)])
}

// A function of this many parameters, which gives a list of them all. Only some can be inlined.
fn picker(arity: Int, is_formula: Bool) -> Definition {
  parameters = List.filled_by(arity, at => "<argument {at}>")
  padding = List.filled(Int(not is_formula), evaluate(nil()))
  define(
    "<pick from {arity}>",
    parameters,
    padding + [give(list(parameters.map(title => name(title))))],
  )
}

fn Writer.kind(edit self) -> Kind { Kind.all[@rng.below(Kind.all.size)] }

fn Writer.declare(edit self, kind: Kind, is_variable: Bool = false) -> Text {
  @declare_as(@rng.below(reused_names), kind, is_variable)
}

fn Writer.declare_as(edit self, alias: Int, kind: Kind, is_variable: Bool) -> Text {
  @labels += 1
  label: Text = if @naming == :unique { "<{@labels}>" } else { "<local {alias}>" }
  @locals.push(Local { label, alias, kind, is_variable })
  label
}

fn Writer.parameters(edit self, kinds: [Kind]) -> List<Text> {
  first = @rng.below(reused_names)
  List.filled_by(kinds.size, at => @declare_as((first + at) % reused_names, kinds[at], false))
}

// The locals of this kind that can be used here, and that no later one hides.
fn Writer.visible(self, kind: Kind) -> List<Local> {
  var aliases = Set<Int>()
  @locals.reversed()
    .filter(local => aliases.add(local.alias) and local.is_usable and local.kind == kind)
}

fn Writer.function(edit self, depth: Int) -> (List<Text>, List<Statement>) {
  outer = copy @locals
  for edit local in @locals { local.is_usable = not local.is_variable }
  parameters = @parameters([:record, :function])
  body = @open_block(depth) + [give(@value(:record, depth))]
  @locals = outer
  (parameters, body)
}

fn Writer.block(edit self, depth: Int) -> List<Statement> {
  count = @locals.size
  statements = @open_block(depth)
  @locals.truncate(count)
  statements
}

// Leaves its locals in scope, for a statement that is added to its end.
fn Writer.open_block(edit self, depth: Int) -> List<Statement> {
  List.filled_by(1 + @rng.below(3), _ => @statements(depth)).join([])
}

fn Writer.statements(edit self, depth: Int) -> List<Statement> {
  // Pushing first keeps most lists from being emptied.
  if @features.has_removals and @rng.chance(0.15) {
    (items, item) = (@value(:list, 0), @value(:record, depth))
    removal = assign(global_name(:record), items.remove_item(@index()))
    return List.filled(1 + @rng.below(3), items.push(item)) + [removal]
  }

  kind = @kind()
  match @rng.below(if depth > 0 { 13 } else { 8 }) {
    0 => {
      (value, is_variable) = (@value(kind, depth), @rng.chance(0.5))
      label = @declare(kind, is_variable)
      [if is_variable { variable(label, value) } else { let(label, value) }]
    }
    1 | 2 => {
      variables = @visible(kind).filter(local => local.is_variable)
      [assign(@rng.choice(variables)?.label else global_name(kind), @value(kind, depth))]
    }
    3 => {
      field = if @rng.chance(0.8) { Text(kind.name) } else { "extra {@rng.below(4)}" }
      [@value(:record, depth).set(field, @value(kind, depth))]
    }
    4 => List.filled([1, 1, 2, 9][@rng.below(4)], @value(:list, depth).push(@value(:record, depth)))
    5 => [@value(:list, depth).set_item(@index(), @value(:record, depth))]
    6 => [evaluate(@call(depth))]
    7 => [when(@condition(depth), [throw(@value(:record, depth))])]
    8 => [when(@condition(depth), @block(depth - 1), @block(depth - 1))]
    9 => [when(@condition(depth), [give(@value(:record, depth))])]
    10 => {
      // The body doesn't know of the counter, so the loop always ends.
      @labels += 1
      (counter, end) = ("<{@labels}>", "<end {@labels}>")
      body = @block(depth - 1) + [assign(counter, name(counter).plus(int(1)))]
      first = if @rng.chance(0.8) { 0 } else { @edge() }
      limit = int(first + @rng.below(4))
      (kept, bound) = match @rng.below(3) {
        0 if first >= 0 => (list(List.filled(@rng.below(4), nil())), name(end).size())
        1 => (limit, name(end))
        else => (limit, limit)
      }

      [
        let(end, kept),
        variable(counter, int(first)),
        repeat_while(name(counter).is_less_than(bound), body),
      ]
    }
    else => {
      count = @locals.size
      body = @open_block(depth - 1) + [evaluate(@call(depth))]
      @locals.truncate(count)
      error = @declare(:record)
      handler = [assign("<caught>", name(error))] + @block(depth - 1)
      @locals.truncate(count)
      [attempt(body, error, handler)]
    }
  }
}

fn Writer.edge(edit self) -> Int {
  power = 1 << edge_bits[@rng.below(edge_bits.size)]
  @rng.between(-2, 2) + if @rng.chance(0.7) { power } else { -power }
}

fn Writer.literal(edit self) -> Expr {
  int(if @rng.chance(0.7) { @rng.between(-3, 9) } else { @edge() })
}

// A number for the right of an operator, where a literal is compiled in its own way.
fn Writer.operand(edit self, depth: Int) -> Expr {
  if @rng.chance(0.4) { @literal() } else { @value(:number, depth) }
}

// Passes a value through a literal or a call of any width.
fn Writer.roundabout(edit self, kind: Kind, depth: Int) -> Expr {
  values = List.filled_by(1 + @rng.below(10), _ => @value(kind, @rng.below(depth)))
  at = @rng.below(values.size)
  if values.size <= max_picked and @rng.chance(0.6) {
    return name("<pick from {values.size}>").call(values).item(int(at))
  }

  if @rng.chance(0.5) { return list(values).item(int(at)) }
  record(List.filled_by(values.size, n => ("f{n}", values[n]))).get("f{at}")
}

fn Writer.index(edit self) -> Expr {
  int(if @rng.chance(0.9) { 0 } else { @rng.between(-1, 3) })
}

fn Writer.call(edit self, depth: Int) -> Expr {
  function = @value(:function, depth - 1)
  if @rng.chance(0.01) { return function.call([]) }
  function.call([@value(:record, depth - 1), @value(:function, depth - 1)])
}

fn Writer.condition(edit self, depth: Int) -> Expr {
  kind = @kind()
  if @features.has_views and @rng.chance(0.2) { return syntax.is_read_only(@value(kind, depth)) }
  match @rng.below(if depth > 0 { 9 } else { 6 }) {
    0 => @value(:number, depth).is_less_than(@operand(depth))
    1 => @value(:number, depth).is_greater_than(@operand(depth))
    2 => name("<caught>").equals(fault(:disconnected))
    3 if kind == :number => @value(:number, depth).equals(@operand(depth))
    3 if kind == :list => @stray_value().equals(@stray_value())
    3..=5 => @value(kind, depth).equals(@value(kind, depth))
    6 => @condition(depth - 1).negated()
    7 => @condition(depth - 1).and_also(@condition(depth - 1))
    else => @condition(depth - 1).or_else(@condition(depth - 1))
  }
}

fn Writer.value(edit self, kind: Kind, depth: Int) -> Expr {
  if @rng.chance(0.01) { return @stray_value() }
  if @features.has_views and @rng.chance(if kind == :function { 0.25 } else { 0.1 }) {
    inner = @value(kind, depth)
    return if @rng.chance(0.5) { syntax.read_only(inner) } else { syntax.writable(inner) }
  }

  if depth > 0 and @rng.chance(0.05) { return @roundabout(kind, depth) }
  if depth > 0 and @rng.chance(0.1) {
    return name("<{kind.name} formula>")
      .call([@value(:number, depth - 1), @value(:record, depth - 1)])
  }

  match @rng.below(if depth > 0 { 7 } else { 4 }) {
    0 => name(global_name(kind))
    1 | 2 => name(@rng.choice(@visible(kind))?.label else global_name(kind))
    3 | 4 => @value(:record, depth - 1).get(kind.name)
    else => @new_value(kind, depth)
  }
}

fn Writer.stray_value(edit self) -> Expr {
  match @rng.below(8) {
    0 => nil()
    1 => int(Int.min_value())
    2 => text("no. ").joined(@value(:number, 0))
    3 => @condition(1)
    4 => @literal().joined(text("é".repeat(120 + @rng.below(10)))).joined(@value(:number, 0))
    5 => record([])
    6 => list([])
    else => @value(@kind(), 0)
  }
}

fn Writer.new_value(edit self, kind: Kind, depth: Int) -> Expr {
  match (kind, @rng.below(4)) {
    (:number, 0) => @literal()
    (:number, 1) if @rng.chance(0.5) => @value(:number, depth - 1).joined(@operand(depth)).size()
    (:number, 1) => @value(:list, depth - 1).size()
    (:number, _) => {
      operators: List<syntax.Operator> = [:plus, :minus, :times, :divided_by, :remainder]
      operator = operators[@rng.below(operators.size)]
      :arithmetic(operator, @value(:number, depth - 1), @operand(depth))
    }
    (:record, 0) => @call(depth)
    (:record, 1) if @features.has_removals and @rng.chance(0.5) =>
      @value(:list, depth - 1).remove_item(@index())
    (:record, 1) => @value(:list, depth - 1).item(@index())
    (:record, _) => {
      var fields = Kind.all.map(field => (Text(field.name), @value(field, depth - 1)))
      if @rng.chance(0.7) { fields.push(("note", text("no. ").joined(int(@labels)))) }
      @rng.shuffle(edit fields)
      record(fields)
    }
    (:list, _) => list(List.filled_by(1 + @rng.below(2), _ => @value(:record, depth - 1)))
    (:function, 0) => name(function_names[@rng.below(function_names.size)])
    (:function, _) => {
      (parameters, body) = @function(depth - 1)
      closure(parameters, body)
    }
  }
}
