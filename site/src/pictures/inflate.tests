// Undoes the compression in a PNG, which RFC 1951 describes, so that tests can read a picture.
import codec

data Reader { bytes: [u8], bit: Int = 0 }

fn Reader.next_bit(edit self) -> Int {
  @bit += 1
  (Int(@bytes[(@bit - 1) / 8]) >> ((@bit - 1) % 8)) & 1
}

fn Reader.number(edit self, bits: Int) -> Int {
  var value = 0
  for place in 0..bits { value |= @next_bit() << place }
  value
}

// A Huffman code has, for each length of code word, the symbols whose words are that long.
type Code = List<List<Int>>

fn code_of(lengths: [Int]) -> Code {
  var code = List.filled(16, List<Int>())
  for symbol, length in lengths { code[length].push(symbol) }
  code
}

fn Reader.symbol(edit self, code: Code) -> Int {
  var word = 0
  for symbols in code[1..] {
    word = 2 * word + @next_bit()
    if word < symbols.size { return symbols[word] }
    word -= symbols.size
  }

  panic("no symbol has this code word")
}

// Reads a block's code for bytes and lengths, and its code for distances.
fn Reader.codes(edit self) -> (Code, Code) {
  symbol_count = 257 + @number(5)
  distance_count = 1 + @number(5)
  listed = 4 + @number(4)
  var first_lengths = List.filled(19, 0), lengths = List<Int>()
  for symbol in [16, 17, 18, 0, 8, 7, 9, 6, 10, 5, 11, 4, 12, 3, 13, 2, 14, 1, 15][..listed] {
    first_lengths[symbol] = @number(3)
  }

  length_code = code_of(first_lengths)
  while lengths.size < symbol_count + distance_count {
    match @symbol(length_code) {
      16 => lengths.grow_by(3 + @number(2), lengths[lengths.size - 1])
      17 => lengths.grow_by(3 + @number(3), 0)
      18 => lengths.grow_by(11 + @number(7), 0)
      length => lengths.push(length)
    }
  }

  (code_of(lengths[..symbol_count]), code_of(lengths[symbol_count..]))
}

fn fixed_codes() -> (Code, Code) {
  lengths = List.filled(144, 8) + List.filled(112, 9) + List.filled(24, 7) + List.filled(8, 8)
  (code_of(lengths), code_of(List.filled(30, 5)))
}

// Lengths and distances are coded in groups, each with one more extra bit than the last.
fn Reader.span(edit self, symbol: Int, group_size: Int) -> Int {
  if symbol < group_size { return symbol }
  extra_bits = symbol / group_size - 1
  ((group_size + symbol % group_size) << extra_bits) + @number(extra_bits)
}

fn Reader.expand_block(edit self, codes: (Code, Code), edit out: List<u8>) {
  loop {
    symbol = @symbol(codes.0)
    if symbol == 256 { return }
    if symbol < 256 {
      out.push(u8(symbol))
      continue
    }

    length = if symbol == 285 { 258 } else { 3 + @span(symbol - 257, 4) }
    distance_symbol = @symbol(codes.1)
    distance = 1 + @span(distance_symbol, 2)
    for _ in 0..length { out.push(out[out.size - distance]) }
  }
}

fn Reader.copy_block(edit self, edit out: List<u8>) {
  @bit = @bit.round_up(8)
  length = @number(32) & 0xffff
  for _ in 0..length { out.push(u8(@number(8))) }
}

pub fn expand(bytes: [u8]) -> List<u8> {
  var reader = Reader { bytes }, out = List<u8>()
  loop {
    is_last = reader.next_bit() == 1
    kind = reader.number(2)
    if kind == 0 {
      reader.copy_block(edit out)
    } else {
      codes = if kind == 1 { fixed_codes() } else { reader.codes() }
      reader.expand_block(codes, edit out)
    }

    if is_last { return out }
  }
}

// Python's zlib made these, with one of each kind of block.
test "a stored block, a fixed code and a code of the block's own are all read" {
  (packed, text): (Str, Text) = each(
    ("AQUA+v9yaWRnZQ==", "ridge"),
    ("K8pMSU8tVshNzE5VKMosSy0q1gHSo2KjYpSJAQA=", "ridges make rivers, ".repeat(30)),
    ("BcEHAQAgEAChrJzv6J9AQAghhBBCCKE1+9z3AQ==", "aaab".repeat(12) + "cdefgh"),
  )
  expect expand(codec.from_base64(packed) else panic("not base64")) == text.bytes
}
