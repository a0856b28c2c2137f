type Number = wide(Field, u64) | amount(Field, Amount) | signed(Field, Offset) | bit(Bool)

fn written(numbers: [Number]) -> List<u8> {
  var writer = Writer()
  for number in numbers {
    match number {
      :wide(field, value) => writer.put(field, value)
      :amount(field, value) => writer.put(field, u64(value))
      :signed(field, value) => writer.put_signed(field, value)
      :bit(bit) => writer.put_bit(bit)
    }
  }

  writer.finish([])
}

fn expect_read(bytes: [u8], numbers: [Number]) {
  var reader = Reader(bytes)
  for number in numbers {
    found: Number = match number {
      :wide(field, _) => :wide(field, reader.wide(field))
      :amount(field, _) => :amount(field, reader.amount(field))
      :signed(field, _) => :signed(field, reader.signed(field))
      :bit(_) => :bit(reader.bit())
    }

    expect found == number
  }

  reader.finish()
}

test "numbers read back as they were written" (numbers: List<Number>) {
  expect_read(written(numbers), numbers)
}

test "every width reads back, even if its Huffman code would be too long" {
  var numbers = List<Number>()
  for width in 0..=64 {
    value = if width == 0 { u64(0) } else { u64.max_value() >> (64 - width) }
    numbers.grow_by(1 << max(12 - width, 0), :wide(:id_gap, value))
  }

  expect_read(written(numbers), numbers)
}

test "a field that's always 0 takes no bits, and a common width takes one" {
  empty = written([]).size
  expect written(List.filled(800, Number.amount(:grid, 0))).size == empty
  mostly_zero = List.filled(799, Number.amount(:grid, 0)) + [Number.amount(:grid, 1)]
  expect written(mostly_zero).size == empty + 101
}

test "codes are assigned as in the example of RFC 1951" {
  var lengths: CodeLengths = [0; width_count]
  lengths[..8].copy_from([3, 3, 3, 3, 3, 2, 4, 4])
  expect assign_codes(lengths)[..8] == [0b010, 0b110, 0b001, 0b101, 0b011, 0b00, 0b0111, 0b1111]
}

test "missing bytes, extra bytes and an amount that's too large are refused" {
  numbers = [Number.amount(:wall, 1000), :amount(:wall, 3), :signed(:move_u, -77)]
  bytes = written(numbers)
  for size in 0..bytes.size { expect expect_read(bytes[..size], numbers) fails :malformed }
  expect expect_read(bytes + [0], numbers) fails :malformed

  var reader = Reader(written([:wide(:wall, each(u64(largest + 1), u64.max_value()))]))
  expect reader.amount(:wall) fails :malformed
}

test "a zero byte is one too many, wherever in a byte the numbers end" {
  numbers = List.filled(each(0..8), Number.bit(true))
  expect expect_read(written(numbers), numbers) succeeds
  expect expect_read(written(numbers) + [0], numbers) fails :malformed
}
