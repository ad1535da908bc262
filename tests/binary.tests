import anywidth { BadBinary, Instruction, Program, decode, encode }
import random
import ./helpers/generator
import ./helpers/sample_program { sample }

test "a random program reads back the same" (seed: u32) {
  var rng = random.new(seed)
  program = generator.any_program(edit rng, 200)
  expect decode(encode(program)).instructions == program.instructions
}

test "any instruction reads back the same" (instruction: Instruction) {
  if Program.from_instructions([instruction]) is some(program) {
    expect decode(encode(program)).instructions == [instruction]
  } else {
    expect instruction is :branch(_, _, _, target) and target > 1
  }
}

test "a binary that's cut short, or has bytes left over, is refused" {
  bytes = encode(sample())
  for size in 0..5 { expect decode(bytes[..size]) fails :wrong_signature }
  for size in 5..bytes.size { expect decode(bytes[..size]) fails :cut_short }
  expect decode(bytes + [0]) fails :bad_byte(50)
}

fn damaged(offset: Int, value: u8) -> List<u8> {
  var bytes = encode(sample())
  bytes[offset] = value
  bytes
}

expect decode(damaged(12, 0xff)) fails :cut_short
expect decode(damaged(13, 13)) fails :bad_byte(13)
expect decode(damaged(14, 32)) fails :bad_byte(14)
expect decode(damaged(42, 5)) fails :branch_out_of_range
expect decode(damaged(49, 0xff)) fails :branch_out_of_range

test "a binary with any byte changed is refused, or is exactly another program's" {
  for offset in 0..encode(sample()).size {
    for value in 0..256 {
      bytes = damaged(offset, u8(value))
      program = decode(bytes) catch _ { continue }
      expect encode(program) == bytes
    }
  }
}

test "a random binary with a byte changed is refused, or is exactly another program's" (seed: u32) {
  var rng = random.new(seed)
  saved = encode(generator.any_program(edit rng, 20))
  for offset in 0..saved.size {
    var bytes = copy saved
    bytes[offset] = u8(rng.below(generator.pick(edit rng, [34, 256])))
    program = decode(bytes) catch _ { continue }
    expect encode(program) == bytes
  }
}

fn message(problem: BadBinary) -> Text { "{problem}" }

test message {
  :wrong_signature     => "the binary doesn't start with ANYW1"
  :cut_short           => "the binary is cut short"
  :bad_byte(14)        => "the binary has an unexpected byte at offset 14"
  :branch_out_of_range => "the binary has a branch that leads outside the program"
}
