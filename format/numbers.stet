// Packs the numbers of a tile into bits, lowest bit first.
//
// A number is written as a Huffman code for its width in bits, and then its bits below the leading
// one. Each field has its own codes in each tile, so a field that's always 0 there takes no bits.
// The codes come first, and for each field they are:
//
//   7 bits        the smallest width that occurs
//   7 bits        the largest
//   3 bits each   the length of each of those widths' codes, or 0 if it has none. They're left out
//                 if only one width occurs
//
// Codes are assigned from their lengths as in DEFLATE.

import cursor/low_bits
import ./damage { Damaged }

pub type Field =
  | id_gap
  | id_falls
  | grid
  | turn
  | move_u
  | move_v
  | source
  | mirror
  | courtyard_count
  | courtyard_offset
  | square_corners
  | free_corners
  | wall
  | free_wall

const field_count = Field.all.size
const width_count = 65
const longest_code = 7

type Width = u8 where it < width_count
type CodeLength = u8 where it <= longest_code
type CodeLengths = [CodeLength; width_count]

// An item with no field is a single bit.
data Item { field: Field?, value: u64 }

// The codes depend on all the numbers, so those are kept until `finish`.
pub type Writer { items: List<Item> = [] }

pub fn Writer.new() -> Writer { Writer {} }

pub fn Writer.put(edit self, field: Field, value: u64) { @items.push(Item { field, value }) }

pub fn Writer.put_bit(edit self, bit: Bool) {
  @items.push(Item { field: none, value: u64(Int(bit)) })
}

// Writes a number's size, and then its sign unless it's 0.
pub fn Writer.put_signed(edit self, field: Field, value: Int) {
  @put(field, u64(value.abs()))
  if value != 0 { @put_bit(value < 0) }
}

// Returns `start` followed by the codes and the numbers, padded with zeros to a whole byte.
pub fn Writer.finish(self, take start: List<u8>) -> List<u8> {
  var counts = [[0; width_count]; field_count]
  for item in @items {
    if item.field is some(field) { counts[Int(field)][item.value.bit_width()] += 1 }
  }

  var bits = low_bits.Writer.append_to(start)
  var lengths: [CodeLengths; field_count] = [[0; width_count]; field_count]
  var codes = [[u8(0); width_count]; field_count]
  for field in 0..field_count {
    lengths[field] = put_code_lengths(edit bits, counts[field])
    codes[field] = assign_codes(lengths[field])
  }

  for item in @items {
    field = item.field else {
      bits.put(Int(item.value), 1)
      continue
    }

    width = item.value.bit_width()
    bits.put(codes[Int(field)][width], lengths[Int(field)][width])
    rest = max(width - 1, 0)
    bits.put(u32.wrap(item.value), min(rest, 32))
    if rest > 32 { bits.put(Int(item.value >> 32), rest - 32) }
  }

  bits.finish()
}

fn put_code_lengths(edit bits: low_bits.Writer, counts: [Int; width_count]) -> CodeLengths {
  // A field that's never used is written as if it were always 0.
  first = counts.find_where(count => count > 0) else 0
  last = counts.find_last_where(count => count > 0) else 0
  lengths = code_lengths(counts)
  bits.put(first, 7)
  bits.put(last, 7)
  if first < last {
    for length in lengths[first..=last] { bits.put(length, 3) }
  }

  lengths
}

// A subtree of a Huffman tree. Its members have a bit for each width that's in it.
data Subtree { count: Int, members: i128 }

// Builds a Huffman code, and evens out the counts until no code is too long.
fn code_lengths(counts: [Int; width_count]) -> CodeLengths {
  for shift in 0..63 {
    var trees = List<Subtree>(), depths = [0; width_count]
    for width, count in counts {
      if count > 0 {
        trees.push(Subtree { count: ((count - 1) >> shift) + 1, members: i128(1) << width })
      }
    }

    while trees.size > 1 {
      (a, b) = (take_rarest(edit trees), take_rarest(edit trees))
      members = a.members | b.members
      for width in 0..width_count { depths[width] += Int((members >> width) & 1) }
      trees.push(Subtree { count: a.count + b.count, members })
    }

    if depths.any(depth => depth > longest_code) { continue }
    var lengths: CodeLengths = [0; width_count]
    for width, depth in depths { lengths[width] = CodeLength(depth) }
    return lengths
  }

  panic("65 equal counts need codes of only 7 bits")
}

fn take_rarest(edit trees: List<Subtree>) -> Subtree {
  trees.swap_remove(trees.find_min_by(tree => tree.count) else panic("a subtree is left"))
}

// Returns each width's code, with its first bit lowest.
fn assign_codes(lengths: CodeLengths) -> [u8; width_count] {
  // These count in 256ths of the space of codes, so a code is the top bits of its start.
  var starts = [u8(0); longest_code + 1], codes = [u8(0); width_count]
  for length in lengths {
    if length == 0 { continue }
    for longer in length + 1..=longest_code { starts[longer] = starts[longer] +% share(length) }
  }

  for width, length in lengths {
    if length == 0 { continue }
    codes[width] = starts[length].reverse_bits()
    starts[length] = starts[length] +% share(length)
  }

  codes
}

fn share(length: CodeLength) -> u8 {
  require length > 0

  u8(256 >> length)
}

data Entry { width: Width, length: CodeLength }

// Says which code the next seven bits begin with.
type Lookup = [Entry; 1 << longest_code]

pub type Reader { bits: low_bits.Reader, lookups: [Lookup; field_count] }

// The format has no signed number, count or length that's larger than this.
pub const largest = 1 << 34

pub type Amount = Int where 0 <= it <= largest
pub type Offset = Int where -largest <= it <= largest

pub fn Reader.new(bytes: [u8]) -> Reader fails Damaged {
  var bits = low_bits.reader(bytes)
  var lookups = [[Entry { width: 0, length: 0 }; 1 << longest_code]; field_count]
  for edit lookup in lookups { read_lookup(edit bits, edit lookup) }
  Reader { bits, lookups }
}

fn read_lookup(edit bits: low_bits.Reader, edit lookup: Lookup) fails Damaged {
  (first, last) = (read_bits(edit bits, 7), read_bits(edit bits, 7))
  if first > last or last >= width_count { fail :malformed }
  if first == last {
    lookup.fill(Entry { width: Width(first), length: 0 })
    return
  }

  var lengths: CodeLengths = [0; width_count]
  for width in first..=last { lengths[width] = CodeLength(read_bits(edit bits, 3)) }

  // Every run of bits has to begin with exactly one code.
  if lengths.sum(length => if length > 0 { Int(share(length)) } else { 0 }) != 256 {
    fail :malformed
  }

  codes = assign_codes(lengths)
  for width in first..=last {
    length = lengths[width]
    if length == 0 { continue }
    for slot in Int(codes[width])..lookup.size by 1 << length {
      lookup[slot] = Entry { width: Width(width), length }
    }
  }
}

inline fn read_bits(edit bits: low_bits.Reader, count: Int) -> Int fails Damaged {
  require 0 <= count <= 57

  bits.unsigned(count) catch _ { fail :malformed }
}

// Reads a number of any size.
pub fn Reader.wide(edit self, field: Field) -> u64 fails Damaged {
  entry = @lookups[Int(field)][@bits.peek() % (1 << longest_code)]
  _ = read_bits(edit @bits, entry.length)
  if entry.width == 0 { return 0 }
  rest = Int(entry.width) - 1
  low = u64(read_bits(edit @bits, min(rest, 32)))
  high = u64(read_bits(edit @bits, max(rest - 32, 0)))
  (u64(1) << rest) | (high << 32) | low
}

// Reads a number that can't be over `largest`, from a single load.
pub inline fn Reader.amount(edit self, field: Field) -> Amount fails Damaged {
  word = @bits.peek()
  entry = @lookups[Int(field)][word % (1 << longest_code)]
  leading_one = (u64(1) << min(entry.width, 63)) >> 1
  value = leading_one | ((word >> entry.length) & leading_one.saturating_sub(1))
  @bits.skip(entry.length + max(Int(entry.width) - 1, 0)) catch _ { fail :malformed }
  if value > largest { fail :malformed }
  Int(value)
}

pub inline fn Reader.bit(edit self) -> Bool fails Damaged { read_bits(edit @bits, 1) == 1 }

pub inline fn Reader.signed(edit self, field: Field) -> Offset fails Damaged {
  size = @amount(field)
  if size > 0 and @bit() { -size } else { size }
}

// Fails unless all that's left is the padding of the last byte.
pub fn Reader.finish(self) fails Damaged {
  if @bits.remaining() >= 8 or @bits.peek() != 0 { fail :malformed }
}
