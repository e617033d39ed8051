// How an object is laid out in cells. Each cell holds a value, even those of the header, so the
// collector can move cells without knowing what they are part of.
import ./membrane { Value }

// An object starts with its header, which is a small number made of its kind and a detail. Then
// come its owner's id, also as a small number, and its contents.
pub const owner_offset = 1
pub const contents_offset = 2

// A list or a record that outgrows its cells keeps its contents in a store, which is a list that
// nothing else refers to. The part of a store that isn't in use is all zeros.
pub type Kind =
  | list          // The detail is its size, and the contents are its items.
  | grown_list    // The detail is its size, and it holds a store of items.
  | record        // The detail is its shape, and the contents are its fields' values.
  | grown_record  // It holds a store of keys and values, and the detail counts both.
  | function      // See `function_detail`. It holds its code's address, and what it captured.

pub const captures_offset = contents_offset + 1

pub inline fn header(kind: Kind, detail: Size) -> Value {
  claim result.is_small() and Int(result) >= 0 and detail_of(result) == detail
  claim every other: Kind { has_kind(result, other) == (other == kind) }

  Value.small(detail * 8 + Int(kind))
}

pub inline fn has_kind(header: Value, kind: Kind) -> Bool { Int(header) & 15 == Int(kind) * 2 }
pub inline fn detail_of(header: Value) -> Int { Int(header) >> 4 }

pub inline fn is_any_list(header: Value) -> Bool {
  claim result == (has_kind(header, :list) or has_kind(header, :grown_list))

  Int(header) & 13 == 0
}

pub inline fn with_one_more(header: Value) -> Value { header + 16 }

pub inline fn function_detail(arity: u8, captures: u32) -> Size { Int(captures) * 256 + arity }
pub inline fn arity_of(header: Value) -> u8 { u8(detail_of(header) & 255) }
pub inline fn capture_count(header: Value) -> Int { detail_of(header) >> 8 }

pub inline fn is_function_of(found: Value, arity: u8) -> Bool {
  found & 0xfff == header(:function, function_detail(arity, 0))
}

// The cells of an object with this many values. Even an empty one has a cell for a store.
pub inline fn cells_for(count: Size) -> Size { contents_offset + max(count, 1) }

expect Kind.all.filter(kind => is_any_list(header(kind, 5))) == [:list, :grown_list]
