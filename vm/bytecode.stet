// The instructions of the register machine, and a compiled program.
//
// A call has a window of registers on a stack that all realms share. Register 0 holds the function,
// and its arguments come next. The compiler hands out registers like a stack, and sees that each is
// written before it is read, even by the collector. So nothing ever reads what an earlier call,
// perhaps of another realm, left in a window, and a window needn't be cleared.
import ./division { Shift }
import ./membrane { Value }

pub type Register = u8
pub const window_size = 256

// A position in a program's code. Loading changes it, and the index of each global, to a position
// among those of all the runtime's realms.
pub type Address = u32

// The number of a field's name. In a Bytecode it comes from `field_names`, and loading changes it
// to one that all of a runtime's realms share.
pub type Symbol = distinct u32

// The number of a record literal's list of keys. It comes from `shapes`, and is changed likewise.
pub type Shape = distinct u32

// The position at which an instruction last found its field. It is updated as the program runs. Any
// record with this header has the field there, and for any other the position is only a guess.
pub data Hint { header: i32 = no_header, position: u32 = 0 }

const no_header = -1

pub inline fn Hint.is_blank(self) -> Bool { @header == no_header }

pub const max_sources = 8

// The registers that hold a literal's values.
pub data Sources { count: u8 = 0, registers: [Register; max_sources] = [0; max_sources] }

pub fn Sources.add(edit self, register: Register) {
  @registers[@count] = register
  @count += 1
}

pub inline fn Sources.each<E>(self, visit: fn(Int, Register) fails E) fails E {
  for index in 0..max_sources {
    if index >= @count { break }
    visit(index, @registers[index])
  }
}

pub const max_moved = 4

// The callee's window starts at `window`. The call moves the function and its first arguments
// there, and any others are in place already.
pub data Call {
  result: Register,
  window: Register,
  function: Register,
  count: u8,
  arguments: [Register; max_moved],
}

// The caller's register that has the value for one of the callee's.
pub spec fn Call.source(self, register: Int) -> Int {
  if register == 0 {
    @function
  } else if 1 <= register <= max_moved {
    @arguments[register - 1]
  } else {
    @window + register
  }
}

// Moving one argument doesn't overwrite a later one. The compiler sees to this.
pub spec fn Call.keeps_its_sources(self) -> Bool {
  every register in 1..=Int(@count) { not @window <= @source(register) < @window + register }
}

// Visits the callee's register for each argument, and the caller's that has it now.
pub inline fn Call.each_argument(self, visit: fn(Int, Int)) {
  for index in 0..max_moved {
    if index >= @count { return }
    visit(index + 1, @arguments[index])
  }

  for register in max_moved + 1..=Int(@count) { visit(register, @window + register) }
}

// An instruction that has a result names its register first.
pub type Instruction =
  | load(Register, Value)  // Nil, a Bool, a fault or a small number.
  | load_large(Register, Int)
  | move(Register, Register)
  | get_global(Register, u32)
  | set_global(u32, Register)
  | add(Register, Register, Register)
  | add_int(Register, Register, Value)
  | subtract(Register, Register, Register)
  | multiply(Register, Register, Register)
  | divide(Register, Register, Register)
  | remainder(Register, Register, Register)
  | multiply_int(Register, Register, Value)
  // These have the divisor's shift, the divisor and its multiplier.
  | divide_int(Register, Register, Shift, u32, u64)
  | remainder_int(Register, Register, Shift, u32, u64)
  | join(Register, Register, Register)
  | make_record(Register, Sources, Shape)
  | make_list(Register, Sources)
  // These make a wider literal, and `fill` then sets each of its cells, by its offset.
  | new_record(Register, Shape)
  | new_list(Register, Size)
  | fill(Register, Register, Size)
  | get_field(Register, Register, Symbol, Hint)
  | set_field(Register, Register, Symbol, Hint)
  | get_item(Register, Register, Register)
  | set_item(Register, Register, Register)
  | push(Register, Register)
  | remove_item(Register, Register, Register)
  | size(Register, Register)
  | read_only(Register, Register)
  | is_read_only(Register, Register)
  | writable(Register, Register)
  // Makes a function of this arity, whose code is from the next instruction up to the address, and
  // goes on from there. It has room for this many captured values, which `fill` then sets.
  | new_function(Register, u8, Address, u32)
  | get_captured(Register, u32)
  | jump(Address)
  // Jumps back to a loop's start. Like a call, it counts as a step, and the collector may run
  // there. The number is of the registers in use.
  | repeat(Address, Size)
  // The collector may run here too, with this many registers in use. It comes first in a handler,
  // and before a `join`. Along with calls, returns and loops, that leaves only a stretch of one
  // function's code between two chances, whose garbage is in proportion to its length.
  | may_collect(Size)
  // These are an `add_int` to a loop's counter, just before its `repeat`. They also have the loop's
  // limit and the address of its body, so that the quick loop can go straight there.
  | count(Register, Register, i32, Address)
  | count_to_int(Register, i32, i32, Address)
  | count_to_size(Register, Register, i32, Address)
  // These jump if their test comes out as the Bool says.
  | jump_if(Register, Bool, Address)
  | jump_if_equal(Register, Register, Bool, Address)
  | jump_if_same(Register, Bool, Address, Value)  // The value is one that `load` could have.
  | jump_if_less(Register, Register, Bool, Address)
  | jump_if_less_than_int(Register, Bool, Address, Value)
  | call(Call)
  // Calls one of the program's definitions, which is known to take that many arguments. It captures
  // nothing, so its register 0 is just nil.
  | call_known(Call, Address)
  // Stands for a call whose code follows in place. It takes a step, and fails if it is too deep.
  | call_inline
  | give(Register)
  | throw(Register)
  // Hands control to the host. Only the host's own realm has this.
  | stop(Stop)

pub fn Instruction.target(self) -> edit Address? {
  match edit self {
    :new_function(_, _, target, _)
      | :jump(target)
      | :repeat(target, _)
      | :call_known(_, target)
      | :count_to_size(_, _, _, target)
      | :count(_, _, _, target)
      | :count_to_int(_, _, _, target)
      | :jump_if_same(_, _, target, _)
      | :jump_if(_, _, target)
      | :jump_if_equal(_, _, _, target)
      | :jump_if_less(_, _, _, target)
      | :jump_if_less_than_int(_, _, target, _) => target
    else => none
  }
}

pub fn Instruction.hint(self) -> edit Hint {
  (:get_field(_, _, _, hint) | :set_field(_, _, _, hint)) = edit self else panic("it has no hint")
  hint
}

pub type Stop = returned | threw | host_function_called

// Where to go on if an instruction throws, and the register that gets the error.
pub data Catcher { address: Address, register: Register }

// The registers in use as an instruction begins. They are the first `count`, and all but the
// `unwritten` hold values.
pub data Usage { count: Size, unwritten: List<Register> }

pub data Entry { address: Address, arity: u8 }

pub data Bytecode {
  instructions: List<Instruction> = [],
  catchers: List<Catcher?> = [],  // One for each instruction.
  usage_indexes: List<u32> = [],  // One for each instruction.
  usages: List<Usage> = [],
  texts: List<Text> = [],  // These are read as globals, which come after the named ones.
  field_names: Map<Text, Symbol> = Map(),
  shapes: List<List<Symbol>> = [],
  global_indexes: Map<Text, u32> = Map(),
  global_functions: List<Entry?> = [],  // By a global's index. A variable has none.
}
