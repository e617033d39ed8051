// Runs ahead of a program that reads a large list out of order, and fetches the items that it is
// about to need. Their cache misses then overlap, where each would have stalled it in turn.
//
// The scout can only read the machine, so it can't change an answer. It works on a copy of some
// registers, skips all that is costly, and guesses where it must. It has to cope with any value in
// any register, since some are stale.
import ./bytecode { Instruction, window_size }
import ./division { Shift }
import ./forecast { Forecast, large_list }
import ./habit { Habit }
import ./layout { captures_offset, contents_offset, detail_of, has_kind }
import ./machine { Caller, Frame }
import ./membrane { Place, Value, no_value }

// What the scout reads. `cells` has `unknown` for each value that is spilled.
pub data Scene {
  code: [Instruction],
  habits: [Habit],
  globals: [Value],
  cells: [i32],
  stack: [Value],
  callers: [Caller],
}

const unknown = no_value

// ---- What it keeps track of

// It copies this many registers on each side of the start of the running call's window.
const copied = 48
const register_count = 4 * window_size
const max_calls = 8

// It gives up after this many instructions with no read of a large list, or sooner once it knows
// how far apart they are. Any more would take longer than the cache misses that they saved.
const max_patience = 100

type InstructionCount = Int where 0 <= it <= max_patience

type Patience {
  left: InstructionCount = max_patience,
  allowed: InstructionCount = max_patience,
  longest_gap: InstructionCount = 0,
}

inline fn Patience.spend(edit self) -> Bool {
  if @left == 0 { return false }
  @left -= 1
  true
}

inline fn Patience.renew(edit self, reads: Size) {
  @longest_gap = max(@longest_gap, @allowed - @left)
  if reads > 3 { @allowed = min(2 * @longest_gap, max_patience) }
  @left = @allowed
}

// The last few writes, by a cell's place or by the complement of a global's index.
type Writes { keys: [Int; 16] = [Int.min_value(); 16], values: [Value; 16] = [unknown; 16] }

inline fn Writes.get(self, key: Int) -> Value? {
  if @keys[key & 15] == key { @values[key & 15] } else { none }
}

inline fn Writes.put(edit self, key: Int, value: Value) {
  (@keys[key & 15], @values[key & 15]) = (key, value)
}

// Where a call goes back to. Its base is among the scout's registers.
type Return { next: Size = 0, base: Size = 0, result: u8 = 0 }

type CallCount = Int where 0 <= it <= max_calls

// The calls that the scout has made, on top of those of the program's that it is still inside.
type Calls {
  real: [Caller],
  depth: CallCount = 0,
  returns: [Return; max_calls] = [Return {}; max_calls],
}

// Returns false if the scout is too deep to follow another call.
inline fn Calls.push(edit self, back: Return) -> Bool {
  if @depth >= max_calls { return false }
  @returns[@depth] = back
  @depth += 1
  true
}

// Returns none if the caller is the host, or its registers are below the first that was copied.
inline fn Calls.pop(edit self, first_copied: Size) -> Return? {
  if @depth > 0 {
    @depth -= 1
    return @returns[@depth]
  }

  // The host's frame is below every other.
  if @real.size <= 1 { return none }
  Caller { frame, result, .. } = @real[@real.size - 1]
  @real = @real[..@real.size - 1]
  if frame.base < first_copied { return none }
  Return { next: frame.next, base: frame.base - first_copied, result }
}

// Copies the registers around the running call's, and returns where the first is in the stack.
inline fn copy_registers(stack: [Value], base: Size, edit registers: [Value]) -> Size {
  first = max(base - copied, 0)
  registers[..2 * copied].copy_from(stack[first..first + 2 * copied])
  first
}

// ---- Running ahead

// Runs ahead from the frame, and fills an empty forecast. `scratch` is for its registers.
//
// Its one `match` has to stay whole for speed. Moving the arms that guess values to a function of
// their own, even an inline one, made the busy day run 3% more instructions.
pub simd fn look_ahead(
  scene: Scene,
  frame: Frame,
  edit forecast: Forecast,
  edit scratch: List<Value>,
) {
  require not forecast.is_full(), frame.base + 2 * copied <= scene.stack.size
  require scene.code.size <= scene.habits.size

  claim never panics

  scratch.grow_to(register_count, unknown)
  edit registers = scratch[..register_count]
  first = copy_registers(scene.stack, frame.base, edit registers)
  (code, cells) = (scene.code, scene.cells)

  var next = frame.next, base = frame.base - first, writes = Writes {}
  var calls = Calls { real: scene.callers }, patience = Patience {}
  spec var instructions_run = 0
  while 0 <= base <= register_count - 2 * window_size {
    edit window = registers[base..base + 2 * window_size]
    loop {
      // Its work goes by the reads that it foresees, however much code its guesses lead into.
      invariant instructions_run + patience.left <= 100 * (forecast.expected().size + 1)

      if not 0 <= next < code.size or not patience.spend() { return }
      (instruction, habit) = (code[next], scene.habits[next])
      next += 1
      spec instructions_run += 1
      match instruction {
        // These guess a value, or skip a write, and go on to the next instruction.
        :load(to, value) => window[to] = value
        :move(to, from) => window[to] = window[from]
        :get_global(to, index) =>
          window[to] = writes.get(~Int(index)) else scene.globals.get(index) else unknown
        :set_global(index, from) => writes.put(~Int(index), window[from])

        // Where a result would be a fault, or comes from something unknown, any guess will do.
        :add(to, a, b) => window[to] = window[a] +% window[b]
        :add_int(to, a, n) => window[to] = window[a] +% n
        :subtract(to, a, b) => window[to] = window[a] -% window[b]
        :multiply(to, a, b) => window[to] = window[a] *% window[b].number()
        :multiply_int(to, a, n) => window[to] = window[a] *% n.number()
        :divide(to, a, b) =>
          window[to] = Value.small(window[a].number() / max(window[b].number(), 1))
        :remainder(to, a, b) =>
          window[to] = Value.small(window[a].number() % max(window[b].number(), 1))
        :divide_int(to, a, shift, _, multiplier) =>
          window[to] = quotient(window[a], multiplier, shift)
        :remainder_int(to, a, shift, n, multiplier) => {
          window[to] = window[a] -% quotient(window[a], multiplier, shift) *% Int(n)
        }

        :get_field(to, record, _, hint) => {
          at = field_place(cells, window[record], hint.position)
          window[to] = writes.get(at) else peek(cells, at)
        }
        :set_field(record, from, _, hint) => if window[record].is_object() {
          writes.put(field_place(cells, window[record], hint.position), window[from])
        }
        :get_captured(to, index) =>
          window[to] = peek_into(cells, window[0], captures_offset + Int(index))
        :size(to, list) => window[to] = Value.small(detail_of(peek_into(cells, window[list], 0)))

        :read_only(to, from) => window[to] = window[from].read_only()
        :is_read_only(to, from) => window[to] = Value.bool(window[from].is_view())
        :writable(to, from) => window[to] = if window[from].is_view() {
          window[from].original()
        } else {
          window[from]
        }

        :load_large(to, _)
          | :join(to, _, _)
          | :remove_item(to, _, _)
          | :make_record(to, _, _)
          | :make_list(to, _)
          | :new_record(to, _)
          | :new_list(to, _) => window[to] = unknown
        :fill(_, _, _) | :set_item(_, _, _) | :push(_, _) | :call_inline | :may_collect(_) => {}

        // This is the read that the scout is looking for.
        :get_item(to, list, index) => match find_item(cells, window[list], window[index]) {
          :missing => window[to] = unknown
          :near(at) => window[to] = peek(cells, at)
          :far(first_item, at) => {
            window[to] = unknown
            if not foresee_read(cells, first_item, at, edit forecast) { return }
            patience.renew(forecast.expected().size)
          }
        }

        // The rest decide where to go next.
        :new_function(to, _, end, _) => (window[to], next) = (unknown, end)
        :jump(target) | :repeat(target, _) => next = target

        // Like the quick loop, these skip the `repeat` and the test when the loop ends.
        :count(counter, limit, stride, body) => {
          window[counter] = window[counter] +% Value.small(stride)
          if window[counter] < window[limit] { next = body } else { next += 1 }
        }
        :count_to_size(counter, list, stride, body) => {
          window[counter] = window[counter] +% Value.small(stride)
          size = detail_of(peek_into(cells, window[list], 0))
          if window[counter].number() < size { next = body } else { next += 1 }
        }
        :count_to_int(counter, limit, stride, body) => {
          window[counter] = window[counter] +% Value.small(stride)
          if window[counter] < Value.small(limit) { next = body } else { next += 1 }
        }

        :jump_if(a, truth, target) => {
          if habit.jumps(window[a] != Value.bool(not truth)) { next = target }
        }
        :jump_if_equal(a, b, truth, target) => {
          if habit.jumps((window[a] == window[b]) == truth) { next = target }
        }
        :jump_if_same(a, truth, target, value) => {
          if habit.jumps((window[a] == value) == truth) { next = target }
        }
        :jump_if_less(a, b, truth, target) => {
          if habit.jumps((window[a] < window[b]) == truth) { next = target }
        }
        :jump_if_less_than_int(a, truth, target, n) => {
          if habit.jumps((window[a] < n) == truth) { next = target }
        }

        :call(call) | :call_known(call, _) => {
          function = copy window[call.function]
          entry = if instruction is :call_known(_, address) {
            some(Size(address))
          } else {
            entry_of(cells, function)
          }

          if entry is some(address) and calls.push(Return { next, base, result: call.result }) {
            window[call.window] = function
            call.each_argument((to, from) => { window[call.window + to] = window[from] })
            (next, base) = (address, base + call.window)
            break
          }

          window[call.result] = unknown
        }
        :give(from) => {
          result = copy window[from]
          to = calls.pop(first) else return
          (next, base) = (to.next, to.base)
          edit register = registers.get(base + to.result) else return
          register = result
          break
        }
        :stop(:host_function_called) => window[0] = unknown
        :throw(_) | :stop(_) => return
      }
    }
  }
}

// ---- Forecasting

// An item is fetched this many reads after the cell that refers to it, which has come by then.
const lag = 6

// What was made just before or after an object is likely to be part of it.
const neighborhood = 7

// An item's cell is `far` if it is a large list's. That case has the list's first cell too.
type Item = missing | near(Place) | far(Place, Place)

inline fn find_item(cells: [i32], list: Value, index: Value) -> Item {
  header = peek_into(cells, list, 0)
  first_item = contents_place(cells, list, header)
  at = first_item + index.number()
  if not index.is_small() or not 0 <= index.number() < detail_of(header) { return :missing }
  if detail_of(header) < large_list { :near(at) } else { :far(first_item, at) }
}

// Adds a read of a large list to the forecast, and starts fetching. Says whether to look further.
inline fn foresee_read(
  cells: [i32],
  first_item: Place,
  at: Place,
  edit forecast: Forecast,
) -> Bool {
  // For a list of plain values, the scout would cost more than it saved.
  if forecast.expected().is_empty() and not peek(cells, first_item).is_object() { return false }
  cells.prefetch(at)
  forecast.add(at)
  if forecast.expected().get(forecast.expected().size - 1 - lag) is some(earlier) {
    fetch_item(cells, earlier)
  }

  not forecast.is_full()
}

// Fetches the items that `look_ahead` hadn't come to when it stopped.
pub fn fetch_last_items(cells: [i32], forecast: Forecast) {
  for at in forecast.expected().last_items(lag) { fetch_item(cells, at) }
}

inline fn fetch_item(cells: [i32], at: Place) {
  item = peek(cells, at)
  if item.is_object() {
    cells.prefetch(item.place() - neighborhood)
    cells.prefetch(item.place() + neighborhood)
  }
}

// ---- Guessing values

// It is only right for a number that isn't negative, as one that leads to an index seldom is.
inline fn quotient(value: Value, multiplier: u64, shift: Shift) -> Value {
  Value(Int.wrap(division.quotient(u64.wrap(Int(value)), multiplier, shift) <<% 1))
}

inline fn peek(cells: [i32], at: Place) -> Value { Value(cells.get(at) else return unknown) }

inline fn peek_into(cells: [i32], object: Value, offset: Int) -> Value {
  if object.is_object() { peek(cells, object.place() + offset) } else { unknown }
}

inline fn contents_place(cells: [i32], object: Value, header: Value) -> Place {
  is_grown = has_kind(header, :grown_list) or has_kind(header, :grown_record)
  (if is_grown { peek(cells, object.place() + contents_offset) } else { object }).place()
    + contents_offset
}

// It trusts the instruction's hint. The place is outside the cells if the record is unknown.
inline fn field_place(cells: [i32], record: Value, position: u32) -> Place {
  header = peek_into(cells, record, 0)
  if has_kind(header, :record) { return record.place() + contents_offset + position }
  if has_kind(header, :grown_record) {
    contents_place(cells, record, header) + 2 * Int(position) + 1
  } else {
    -1
  }
}

inline fn entry_of(cells: [i32], function: Value) -> Size? {
  if not has_kind(peek_into(cells, function, 0), :function) { return none }
  Size.of(peek(cells, function.place() + contents_offset).number())
}
