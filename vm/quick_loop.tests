// Audits random programs, an instruction at a time. This checks that the quick loop agrees with the
// interpreter, and that both give the heap the fair values that the proofs take for granted.
import random
import ../tests/random_programs { Features, Kind, function_names, random_program }
import ./compiler

fn Machine.cell_of(self, object: Value, offset: Int) -> Value {
  Value(@heap.narrow_cells()[object.place() + offset])
}

fn Machine.expect_can_hold(self, holder: RealmId, value: Value) {
  expect value != membrane.no_value
  if not value.is_object() { return }
  expect @cell_of(value, 0).is_small() and @cell_of(value, layout.owner_offset).is_small()
  expect value.is_view() or value.is_local() == (@heap.owner(value.place()) == holder)
}

// The registers whose values an instruction gives to the heap, or to another realm.
fn shared_registers(instruction: Instruction) -> List<Int> {
  var registers = List<Int>()
  match instruction {
    :make_record(_, sources, _) | :make_list(_, sources) =>
      sources.each((_, from) => registers.push(from))
    :get_field(_, a, _, _) | :size(_, a) | :give(a) | :throw(a) => registers = [a]
    :fill(a, b, _) | :set_field(a, b, _, _) | :get_item(_, a, b) | :push(a, b) => registers = [a, b]
    :read_only(_, a) | :is_read_only(_, a) | :writable(_, a) => registers = [a]
    :remove_item(_, a, b) => registers = [a, b]
    :set_item(a, b, c) => registers = [a, b, c]
    :get_captured(_, _) => registers = [0]
    :call(call) | :call_known(call, _) => {
      if instruction is :call(_) { registers.push(call.function) }
      call.each_argument((to, from) => {
        expect not call.window <= from < call.window + to
        registers.push(from)
      })
    }
    else => {}
  }

  registers
}

fn can_take_memory(instruction: Instruction) -> Bool {
  match instruction {
    :load_large(_, _) | :add(_, _, _) | :subtract(_, _, _) | :multiply(_, _, _) => true
    :divide(_, _, _) | :remainder(_, _, _) | :add_int(_, _, _) | :multiply_int(_, _, _) => true
    :divide_int(_, _, _, _, _) | :join(_, _, _) | :new_function(_, _, _, _) => true
    :count(_, _, _, _) | :count_to_int(_, _, _, _) | :count_to_size(_, _, _, _) => true
    :make_record(_, _, _) | :make_list(_, _) | :new_record(_, _) | :new_list(_, _) => true
    :fill(_, _, _) | :set_field(_, _, _, _) | :set_item(_, _, _) | :push(_, _) => true
    :remove_item(_, _, _) => true
    else => false
  }
}

fn Machine.expect_fair_instruction(self, frame: Frame) {
  (instruction, window) = (@code.items[frame.next], @stack[frame.base..])
  App { code, globals, .. } = @apps[u32(frame.realm)]
  expect code.start <= frame.next < code.start + code.size
  for register in shared_registers(instruction) { @expect_can_hold(frame.realm, window[register]) }
  if can_take_memory(instruction) {
    Usage { count, unwritten } = @apps[u32(frame.realm)].usage(frame.next)
    for register in 0..count {
      if not unwritten.has(u8(register)) { @expect_can_hold(frame.realm, window[register]) }
    }
  }

  match instruction {
    :get_global(_, index) | :set_global(index, _) =>
      expect globals.start <= index < globals.start + globals.size
    :get_captured(_, index) =>
      expect window[0].is_local() and index < layout.capture_count(@cell_of(window[0], 0))
    :fill(object, _, offset) => expect window[object].is_local() and offset >= contents_offset
    :repeat(_, used) | :may_collect(used) => @expect_fair_roots(frame, used)
    :call(call) | :call_known(call, _) => @expect_fair_roots(frame, call.window)
    else => {}
  }
}

fn Machine.expect_fair_roots(self, frame: Frame, used: Size) {
  for Root { holder, value } in @roots(frame, used) { @expect_can_hold(holder, value) }
}

// The cells in use end where a new object would start.
fn cells_in_use(take heap: Heap) -> List<i32> {
  top = heap.blank_list(host, 0).place()
  heap.narrow_cells()[..top]
}

// Runs the quick loop in a copy, has the interpreter catch up, and expects the same state in both.
fn Machine.follow_quick_loop(edit self, edit frame: Frame) {
  var quick = copy self, end = copy frame, unwritten = List<Int>()
  quick.run_quickly(edit end)
  while (frame, @depth, @steps_left) != (end, quick.depth, quick.steps_left) {
    expect @steps_left >= quick.steps_left
    @expect_fair_instruction(frame)

    // The quick loop doesn't store the size that a loop counts to, which is only read by its test.
    if @code.items[frame.next] is :count_to_size(_, _, _, body)
        and @code.items[body - 2] is :size(register, _) {
      unwritten.push(frame.base + register)
    }

    expect @step(edit frame) is none
  }

  for at in unwritten { quick.stack[at] = @stack[at] }
  expect @stack == quick.stack and @globals.items == quick.globals.items
  expect @callers[..@depth] == quick.callers[..@depth]
  expect cells_in_use(@heap) == cells_in_use(quick.heap)
}

// Does what `call` does, for a function that calls no host function.
fn Machine.audited_call(edit self, function: Value, arguments: [Value]) {
  var frame = @begin_call(function, arguments)
  most = max(@limits.max_bytes else Int.max_value(), @heap.bytes_used())
  loop {
    if @heap.allows_shortcuts() { @follow_quick_loop(edit frame) }
    expect @heap.bytes_used() <= most
    @expect_fair_instruction(frame)
    bytes = @heap.bytes_used()
    stop = @step(edit frame) catch fault {
      if fault == :out_of_memory {
        expect can_take_memory(@code.items[frame.next - 1]) and @heap.bytes_used() == bytes
      }

      frame = @recover(frame, fault)
      continue
    }

    expect @heap.bytes_used() <= most
    if stop is not none { return @expect_can_hold(host, @stack[0]) }
  }
}

fn Machine.start_random_program(edit self, seed: Int, features: Features = Features {}) -> RealmId {
  realm = @load(compiler.compile(random_program(seed, :reused, features)))
  inner = @heap.new_record(host, [])
  values = [Value.small(3), inner, @heap.new_list(host, [inner]), @definition(realm, "<first>")]
  for kind in Kind.all {
    var hint = bytecode.Hint {}
    key = @symbol(kind.name)
    @heap.set(host, inner, key, edit hint, values[Int(kind)])
  }

  @audited_call(@definition(realm, "start"), [inner])
  realm
}

fn Machine.audit_random_calls(edit self, take realms: List<RealmId>, edit rng: random.Rng) {
  for round in 0..20 {
    if round == 12 { @heap.disconnect(realms.remove(0)) }
    titles: List<Text> = [function_names[rng.below(3)], "<record>", function_names[rng.below(3)]]
    values = titles.map(title => @definition(realms[rng.below(realms.size)], title))
    @audited_call(values[0], values[1..])
  }
}

test "a realm only runs its own code on values that it can hold, and the quick loop agrees" {
  set_time_limit(120s)

  var rng = random.new(each(0..300))
  features = each(
    Features {},
    Features { has_views: true },
    Features { has_views: true, has_removals: true },
  )
  pace = Pace { growth_percent: [u16(0), 5][rng.below(2)], min_bytes: 0 }
  var machine = Machine(Limits { max_call_depth: 5 }, pace)
  realms = List.filled_by(4, _ => machine.start_random_program(rng.below(1 << 40), features))
  machine.audit_random_calls(realms, edit rng)
}

test "no instruction takes memory past the limit, and one that is refused takes none" {
  set_time_limit(120s)

  var rng = random.new(each(300..500))
  pace = Pace { growth_percent: 5, min_bytes: [0, 1 << 40][rng.below(2)] }
  seeds = List.filled_by(4, _ => rng.below(1 << 40))
  var trial = Machine(Limits { max_call_depth: 5 }, pace)
  for seed in seeds { _ = trial.start_random_program(seed) }

  max_bytes = trial.heap.bytes_used() + rng.below([100, 3000][rng.below(2)])
  var machine = Machine(Limits { max_call_depth: 5, max_bytes }, pace)
  realms = seeds.map(seed => machine.start_random_program(seed))
  machine.audit_random_calls(realms, edit rng)
}
