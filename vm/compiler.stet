// Checks a program's names, and turns it into bytecode.
import ../syntax { Comparison, Definition, Expr, Function, Operator, Statement }
import ./bytecode {
  Address, Bytecode, Call, Catcher, Entry, Hint, Instruction, Register, Shape, Sources, Symbol,
  Usage, max_moved, max_sources, window_size,
}
import ./division
import ./layout { captures_offset, contents_offset }
import ./membrane { Value, false_value, is_small, nil_value, true_value }

// This many levels of blocks and expressions fit on any native stack.
const max_nesting = 300

pub type Mistake =
  | defined_twice(Text)
  | unknown_name(Text)
  | not_a_variable(Text)
  | captures_a_variable(Text)
  | too_many_registers
  | nested_too_deeply

pub data BuildError { definition: Text, mistake: Mistake }

BuildError is Shown {
  fn text(self) -> Text {
    problem: Text = match @mistake {
      :defined_twice(name) => "{name} is defined twice"
      :unknown_name(name) => "nothing is named {name}"
      :not_a_variable(name) => "{name} can't be assigned to"
      :captures_a_variable(name) => "a closure can't use the variable {name}, so put it in a record"
      :too_many_registers => "a function needs over {window_size - 1} values at once"
      :nested_too_deeply => "the code is nested over {max_nesting} deep"
    }

    "in {@definition}: {problem}"
  }
}

type Local { name: Text, register: Register, is_variable: Bool }

// The function that is being compiled. The registers below `used` all hold values, apart from
// those that are `unwritten`.
type Scope {
  locals: List<Local> = [],
  used: Size = 1,
  unwritten: List<Register> = [],
  captures: List<Text> = [],
  catcher: Catcher? = none,
}

type Compiler {
  is_frugal: Bool,  // Whether it fills every literal a value at a time, and inlines no calls.
  out: Bytecode = Bytecode {},
  formulas: Map<u32, Formula> = Map(),  // By a definition's index.
  usages: Map<Usage, u32> = Map(),
  scope: Scope = Scope {},
  enclosing: List<Scope> = [],  // The functions around a closure, outermost first.
}

pub fn compile(definitions: [Definition]) -> Bytecode fails BuildError {
  // Faster code can take more registers and nesting, so only the frugal kind decides what is
  // refused.
  compile_with(definitions, is_frugal: false) catch _ { compile_with(definitions, is_frugal: true) }
}

fn compile_with(definitions: [Definition], is_frugal: Bool) -> Bytecode fails BuildError {
  var compiler = Compiler { is_frugal }
  for index, Definition { name, function } in definitions {
    if compiler.out.global_indexes.has(name) {
      fail BuildError { definition: name, mistake: :defined_twice(name) }
    }

    compiler.out.global_indexes[name] = u32(index)
    if not is_frugal and formula_of(function) is some(formula) {
      compiler.formulas[u32(index)] = formula
    }

    // The real address comes below. So does the error, if there are too many parameters.
    compiler.out.global_functions.push(function.map(code => Entry {
      address: 0,
      arity: u8.of(code.parameters.size) else 0,
    }))
  }

  for index, definition in definitions {
    function = definition.function else continue
    compiler.scope = Scope {}
    compiler.out.global_functions[index] = compiler.function(function) catch e {
      mistake: Mistake = match e {
        Mistake(mistake) => mistake
        TooDeep(_) => :nested_too_deeply
      }

      fail BuildError { definition: definition.name, mistake }
    }
  }

  // Until now, a known call has had its definition's index in place of an address.
  for edit instruction in compiler.out.instructions {
    if edit instruction is :call_known(_, target) {
      target = compiler.out.global_functions[target]?.address else panic("it calls a function")
    }
  }

  compiler.out.usages = compiler.usages.keys()
  compiler.out
}

fn Compiler.function(edit self, function: Function) -> Entry {
  address = @here()
  for name in function.parameters {
    if @scope.local(name) is not none { fail Mistake.defined_twice(name) }
    @declare(name, is_variable: false)
  }

  @block(function.body)

  // Register 0 is always there, even if the parameters have taken all the others.
  @emit(:load(0, nil_value))
  @emit(:give(0))
  Entry { address, arity: u8(function.parameters.size) }
}

// ---- Statements

fn Compiler.block(edit self, statements: [Statement]) {
  max_depth max_nesting

  (locals, used) = (@scope.locals.size, @scope.used)
  for statement in statements { @statement(statement) }
  @scope.locals.truncate(locals)
  @scope.used = used
}

fn Compiler.statement(edit self, statement: Statement) {
  used = @scope.used
  match statement {
    :let(name, value) | :variable(name, value) => {
      @put(value, @scope.free_register())
      return @declare(name, is_variable: statement is :variable(_, _))
    }
    :assign(name, value) => @assign(name, value)
    :evaluate(value) => _ = @operand(value)
    :give(result) => @emit(:give(@operand(result)))
    :when(condition, then, otherwise) => {
      var skips = @jumps_if(condition, false)
      @block(then)
      if not otherwise.is_empty() {
        to_end = @emit_jump(:jump(0))
        @land(replace(edit skips, to_end))
        @block(otherwise)
      }

      @land(skips)
    }
    :repeat_while(condition, body) => {
      start = @here()
      exits = @jumps_if(condition, false)
      @block(body)
      @fuse_count(start, exits)
      @emit(:repeat(start, used))
      @land(exits)
    }
    :throw(error) => @emit(:throw(@operand(error)))
    :attempt(body, error, handler) => @attempt(body, error, handler)
    :set_field(record, field, value) => {
      @emit(:set_field(@operand(record), @operand(value), @symbol(field), Hint {}))
    }
    :set_item(list, index, value) => {
      @emit(:set_item(@operand(list), @operand(index), @operand(value)))
    }
    :push(list, value) => @emit(:push(@operand(list), @operand(value)))
  }

  @scope.used = used
}

// Looks for a loop that only tests that a counter is under a limit, and ends by adding to it.
fn Compiler.fuse_count(edit self, start: Address, exits: [Address]) {
  [exit] = exits else return
  :add_int(counter, from, amount) = copy @out.instructions[@here() - 1] else return
  stride = i32.of(amount.number()) else return
  if from != counter { return }
  fused: Instruction = match @out.instructions[start..exit + 1] {
    [:jump_if_less(a, limit, false, _)] if a == counter and limit != counter =>
      :count(counter, limit, stride, exit + 1)
    [:jump_if_less_than_int(a, false, _, limit)] if a == counter =>
      :count_to_int(counter, i32.of(limit.number()) else return, stride, exit + 1)
    [:size(size, list), :jump_if_less(a, b, false, _)]
      if (a, b) == (counter, size) and list != counter =>
        :count_to_size(counter, list, stride, exit + 1)
    else => return
  }

  @out.instructions[@here() - 1] = fused
}

fn Compiler.assign(edit self, name: Str, value: Expr) {
  if @scope.local(name) is some(local) {
    if not local.is_variable { fail Mistake.not_a_variable(name) }
    return @put(value, local.register)
  }

  if @is_captured(name) { fail Mistake.not_a_variable(name) }
  index = @global(name)
  if @out.global_functions[index] is not none { fail Mistake.not_a_variable(name) }
  @emit(:set_global(index, @operand(value)))
}

// The handler comes first, so that its address is known while the body is emitted.
fn Compiler.attempt(edit self, body: [Statement], error: Str, handler: [Statement]) {
  to_body = @emit_jump(:jump(0))
  catcher = Catcher { address: @here(), register: @scope.free_register() }
  @declare(error, is_variable: false)
  @emit(:may_collect(@scope.used))
  @block(handler)
  _ = @scope.locals.pop()
  @scope.used -= 1
  to_end = @emit_jump(:jump(0))

  @land(to_body)
  outer = replace(edit @scope.catcher, catcher)
  @block(body)
  @scope.catcher = outer
  @land(to_end)
}

// ---- Expressions

// Returns a register that holds the value: a local's own, or else a new one.
fn Compiler.operand(edit self, value: Expr) -> Register {
  if value is :name(name) and @scope.local(name) is some(local) { return local.register }
  @push(value)
}

// If the operand that was just compiled is a literal, takes back its `load` and returns its value.
fn Compiler.take_literal(edit self, operand: Expr) -> Value? {
  if operand is not (:nil | :bool(_) | :int(_) | :fault(_)) { return none }
  :load(_, value) = copy @out.instructions[@here() - 1] else return none
  @take_back()
  value
}

fn Compiler.push(edit self, value: Expr) -> Register {
  @put(value, @scope.free_register())
  @scope.reserve()
}

// Leaves the value in `to`. That is written last, so it may be a variable that the value reads, and
// it keeps its old value if anything throws.
fn Compiler.put(edit self, value: Expr, to: Register) {
  max_depth max_nesting

  used = @scope.used
  match value {
    :nil => @emit(:load(to, nil_value))
    :bool(truth) => @emit(:load(to, Value.bool(truth)))
    :int(number) if is_small(number) => @emit(:load(to, Value.small(number)))
    :int(number) => @emit(:load_large(to, number))
    :fault(fault) => @emit(:load(to, Value.fault(fault)))
    :text(text) => {
      @emit(:get_global(to, u32(@out.global_functions.size + @out.texts.size)))
      @out.texts.push(text)
    }
    :name(name) => @put_name(name, to)
    :arithmetic(operator, left, right) => @put_arithmetic(operator, left, right, to)
    :compare(_, _, _) | :negation(_) | :both(_, _) | :either(_, _) => @put_condition(value, to)
    :closure(function) => @move(to, @closure(function))
    :invocation(function, arguments) => @put_call(function, arguments, to)
    :concatenation(left, right) => @put_join(left, right, to)
    :record(fields) => @put_record(fields, to)
    :list(items) => @put_list(items, to)
    :field(record, field) => @emit(:get_field(to, @operand(record), @symbol(field), Hint {}))
    :element(list, index) => @emit(:get_item(to, @operand(list), @operand(index)))
    :removal(list, index) => @emit(:remove_item(to, @operand(list), @operand(index)))
    :size_of(subject) => @emit(:size(to, @operand(subject)))
    :read_only(subject) => @emit(:read_only(to, @operand(subject)))
    :is_read_only(subject) => @emit(:is_read_only(to, @operand(subject)))
    :writable(subject) => @emit(:writable(to, @operand(subject)))
  }

  @scope.used = used
}

fn Compiler.put_name(edit self, name: Str, to: Register) {
  if @scope.local(name) is some(local) { return @move(to, local.register) }
  if not @is_captured(name) { return @emit(:get_global(to, @global(name))) }
  @scope.captures.push_unique(name)
  index = @scope.captures.find_where(captured => captured == name) else panic("it was just added")
  @emit(:get_captured(to, u32(index)))
}

fn Compiler.put_join(edit self, left: Expr, right: Expr, to: Register) {
  (a, b) = (@operand(left), @operand(right))
  @clear_unwritten()
  @emit(:may_collect(@scope.used))
  @emit(:join(to, a, b))
}

// Readies the registers in use for the collector, which looks at them all.
fn Compiler.clear_unwritten(edit self) {
  for register in copy @scope.unwritten { @emit(:load(register, nil_value)) }
}

fn Compiler.put_call(edit self, function: Expr, arguments: [Expr], to: Register) {
  unwritten = @scope.unwritten.size
  window = @push(function)
  known = @known_function(function, arguments.size)
  if known is not none {
    @take_back()
    @scope.unwritten.push(window)
  }

  if known is some(index) and copy @formulas.get(index) is some(formula) {
    var registers = List<Register>()
    for argument in arguments { registers.push(@put_off_move(argument, @push(argument))) }
    @put_formula(formula, registers, to)
    return @scope.unwritten.truncate(unwritten)
  }

  var call = Call {
    result: to,
    window,
    function: @put_off_move(function, window),
    count: 0,
    arguments: [0; max_moved],
  }

  for index, argument in arguments {
    register = @push(argument)
    if index < max_moved { call.arguments[index] = @put_off_move(argument, register) }
    call.count += 1
  }

  // A call lets the collector look at every register below its window.
  @scope.unwritten.truncate(unwritten)
  @clear_unwritten()
  @emit(if known is some(index) { :call_known(call, index) } else { :call(call) })
}

// Returns the index of the definition that this names, if it takes this many arguments.
fn Compiler.known_function(self, function: Expr, count: Size) -> u32? {
  :name(name) = function else return none
  if @scope.local(name) is not none or @is_captured(name) { return none }
  index = @global(name)
  entry = try @out.global_functions[index]
  if entry.arity == count { index } else { none }
}

// If the value that was just pushed is a local, leaves it for the call to move. Returns its
// register.
fn Compiler.put_off_move(edit self, value: Expr, pushed: Register) -> Register {
  :name(name) = value else return pushed
  register = @scope.local(name)?.register else return pushed
  @take_back()
  @scope.unwritten.push(pushed)
  register
}

fn Compiler.closure(edit self, function: Function) -> Register {
  start = @here()

  // This keeps a place for `new_function`, which needs to know where the code ends.
  @emit(:jump(0))
  closure = @scope.reserve()
  @enclosing.push(replace(edit @scope, Scope {}))
  entry = @function(function)
  inner = replace(edit @scope, @enclosing.pop() else panic("it was just pushed"))
  @out.instructions[start] = :new_function(closure, entry.arity, @here(), u32(inner.captures.size))

  // If a name comes from further out, reading it here makes this function capture it too.
  for index, name in inner.captures {
    @emit(:fill(closure, @operand(:name(name)), captures_offset + index))
    @scope.used = Int(closure) + 1
  }

  closure
}

fn Compiler.put_arithmetic(edit self, operator: Operator, left: Expr, right: Expr, to: Register) {
  (a, b) = (@operand(left), @operand(right))
  if right is :int(n) and with_literal(operator, to, a, n) is some(instruction) {
    @take_back()
    @scope.used = b
    return @emit(instruction)
  }

  @emit(match operator {
    :plus => :add(to, a, b)
    :minus => :subtract(to, a, b)
    :times => :multiply(to, a, b)
    :divided_by => :divide(to, a, b)
    :remainder => :remainder(to, a, b)
  })
}

fn with_literal(operator: Operator, to: Register, a: Register, n: Int) -> Instruction? {
  claim if result is some(
    :divide_int(_, _, shift, divisor, multiplier) | :remainder_int(_, _, shift, divisor, multiplier)
  ) {
    divisor == n and division.is_reciprocal(divisor, multiplier, shift)
  }

  if not is_small(n) or not is_small(-n) { return none }
  match operator {
    :plus => :add_int(to, a, Value.small(n))
    :minus => :add_int(to, a, Value.small(-n))
    :times => :multiply_int(to, a, Value.small(n))
    :divided_by | :remainder => {
      if n <= 0 { return none }
      divisor = try u32.of(n)
      (multiplier, shift) = division.reciprocal(divisor)
      if operator == :remainder { return :remainder_int(to, a, shift, divisor, multiplier) }
      :divide_int(to, a, shift, divisor, multiplier)
    }
  }
}

// A record or a list that is being compiled. A short one is made last, from the registers in
// `sources`. Any other is made first and filled a value at a time, so that its size isn't limited
// by the registers.
type Literal { register: Register, sources: Sources? }

fn Compiler.start_literal(edit self, size: Size, blank: fn(Register) -> Instruction) -> Literal {
  if size > max_sources or @is_frugal {
    @emit(blank(@scope.free_register()))
    return Literal { register: @scope.reserve(), sources: none }
  }

  register = @scope.reserve()
  @scope.unwritten.push(register)
  Literal { register, sources: Sources {} }
}

fn Compiler.add_to_literal(edit self, edit literal: Literal, index: Size, from: Register) {
  if edit literal.sources is some(sources) { return sources.add(from) }
  @emit(:fill(literal.register, from, contents_offset + index))
  @scope.used = Int(literal.register) + 1
}

fn Compiler.end_literal(
  edit self,
  literal: Literal,
  to: Register,
  make: fn(Sources) -> Instruction,
) {
  sources = literal.sources else return @move(to, literal.register)
  @emit(make(sources))
  @scope.unwritten.pop()
}

fn Compiler.put_record(edit self, fields: [(Text, Expr)], to: Register) {
  shape = Shape(u32(@out.shapes.size))
  @out.shapes.push([])
  var literal = @start_literal(fields.size, register => :new_record(register, shape))
  var keys = Set<Symbol>()
  for index, (field, value) in fields {
    if not keys.add(@symbol(field)) { fail Mistake.defined_twice(field) }
    @add_to_literal(edit literal, index, @operand(value))
  }

  @out.shapes[u32(shape)] = keys.keys()
  @end_literal(literal, to, sources => :make_record(to, sources, shape))
}

fn Compiler.put_list(edit self, items: [Expr], to: Register) {
  var literal = @start_literal(items.size, register => :new_list(register, items.size))
  for index, item in items { @add_to_literal(edit literal, index, @operand(item)) }
  @end_literal(literal, to, sources => :make_list(to, sources))
}

fn Compiler.put_condition(edit self, condition: Expr, to: Register) {
  if_false = @jumps_if(condition, false)
  @emit(:load(to, true_value))
  to_end = @emit_jump(:jump(0))
  @land(if_false)
  @emit(:load(to, false_value))
  @land(to_end)
}

// Emits code that jumps if the condition comes out as `truth`, and returns those jumps to `land`.
fn Compiler.jumps_if(edit self, condition: Expr, truth: Bool) -> List<Address> {
  max_depth max_nesting

  used = @scope.used
  jumps = match condition {
    :compare(comparison, left, right) => @emit_jump(@comparison(comparison, left, right, truth))
    :negation(inner) => @jumps_if(inner, not truth)
    :both(left, right) | :either(left, right) => {
      // If the left side has this value, it settles the matter.
      settling = condition is :either(_, _)
      early = @jumps_if(left, settling)
      late = @jumps_if(right, truth)
      if settling == truth {
        early + late
      } else {
        @land(early)
        late
      }
    }
    else => @emit_jump(:jump_if(@operand(condition), truth, 0))
  }

  @scope.used = used
  jumps
}

fn Compiler.comparison(
  edit self,
  comparison: Comparison,
  left: Expr,
  right: Expr,
  truth: Bool,
) -> Instruction {
  (a, b) = (@operand(left), @operand(right))
  if comparison == :equal {
    if @take_literal(right) is some(value) { return :jump_if_same(a, truth, 0, value) }
    return :jump_if_equal(a, b, truth, 0)
  }

  if right is :int(n) and is_small(n) and is_small(n + 1) {
    @take_back()
    if comparison == :less { return :jump_if_less_than_int(a, truth, 0, Value.small(n)) }
    return :jump_if_less_than_int(a, not truth, 0, Value.small(n + 1))
  }

  if comparison == :less { :jump_if_less(a, b, truth, 0) } else { :jump_if_less(b, a, truth, 0) }
}

// ---- Inlining

// A definition that only gives a short expression. That has no calls, so the host can't run during
// it, and nobody can tell that it has no window of its own.
type Formula { parameters: List<Text>, result: Expr }

const max_formula_parts = 24

fn formula_of(definition: Function?) -> Formula? {
  function = try definition
  [:give(result)] = function.body else return none
  var parts_left = max_formula_parts
  if is_formula(result, edit parts_left) {
    Formula { parameters: function.parameters, result }
  } else {
    none
  }
}

fn is_formula(value: Expr, edit parts_left: Int) -> Bool {
  parts_left -= 1
  parts_left >= 0 and match value {
    :nil | :bool(_) | :int(_) | :fault(_) | :name(_) => true
    :negation(a) | :field(a, _) | :size_of(a) => is_formula(a, edit parts_left)
    :read_only(a) | :is_read_only(a) | :writable(a) => is_formula(a, edit parts_left)
    :arithmetic(_, a, b)
      | :compare(_, a, b)
      | :both(a, b)
      | :either(a, b)
      | :element(a, b)
      | :removal(a, b)
      | :concatenation(a, b) => is_formula(a, edit parts_left) and is_formula(b, edit parts_left)
    :record(fields) => fields.all(((_, field)) => is_formula(field, edit parts_left))
    :list(items) => items.all(item => is_formula(item, edit parts_left))
    // A text would be stored again for each call.
    :text(_) | :closure(_) | :invocation(_, _) => false
  }
}

// The formula sees its parameters, which are in these registers, and none of the caller's names.
fn Compiler.put_formula(edit self, formula: Formula, registers: [Register], to: Register) {
  parameters = List.filled_by(registers.size, at => Local {
    name: formula.parameters[at],
    register: registers[at],
    is_variable: false,
  })

  (locals, enclosing) = (replace(edit @scope.locals, parameters), @enclosing.take())
  @emit(:call_inline)
  @put(formula.result, to)
  (@scope.locals, @enclosing) = (locals, enclosing)
}

// ---- Names and registers

fn Scope.local(self, name: Str) -> read Local? { @locals.last_where(local => local.name == name) }

fn Scope.free_register(self) -> Register { u8.of(@used) else fail Mistake.too_many_registers }

fn Scope.reserve(edit self) -> Register {
  register = @free_register()
  @used += 1
  register
}

// Names the first free register, which has just been given its value.
fn Compiler.declare(edit self, name: Str, is_variable: Bool) {
  register = @scope.reserve()
  @scope.locals.push(Local { name, register, is_variable })
}

// Whether a name that isn't local belongs to an enclosing function. A closure keeps a copy, which
// would silently miss a variable's later values, so a variable is refused.
fn Compiler.is_captured(self, name: Str) -> Bool {
  for scope in reverse @enclosing {
    local = scope.local(name) else continue
    if local.is_variable { fail Mistake.captures_a_variable(name) }
    return true
  }

  false
}

fn Compiler.global(self, name: Str) -> u32 {
  @out.global_indexes.get(name) else fail Mistake.unknown_name(name)
}

fn Compiler.symbol(edit self, field: Str) -> Symbol {
  unused = Symbol(u32(@out.field_names.size))
  @out.field_names.get_or_insert(field, unused)
}

// ---- Emitting

fn Compiler.here(self) -> Address { u32(@out.instructions.size) }

fn Compiler.emit(edit self, instruction: Instruction) {
  @out.instructions.push(instruction)
  @out.catchers.push(@scope.catcher)
  (usage, unused) = (Usage { count: @scope.used, unwritten: @scope.unwritten }, u32(@usages.size))
  @out.usage_indexes.push(@usages.get_or_insert(usage, unused))
}

fn Compiler.take_back(edit self) {
  @out.instructions.pop()
  @out.catchers.pop()
  @out.usage_indexes.pop()
}

fn Compiler.move(edit self, to: Register, from: Register) {
  if to != from { @emit(:move(to, from)) }
}

// Emits a jump whose target is left for `land` to fill in.
fn Compiler.emit_jump(edit self, jump: Instruction) -> List<Address> {
  @emit(jump)
  [@here() - 1]
}

// Points these jumps at the next instruction.
fn Compiler.land(edit self, jumps: [Address]) {
  here = @here()
  for at in jumps {
    edit target = @out.instructions[at].target() else panic("only a jump is landed")
    target = here
  }
}
