// A program as bytes. Nothing in them depends on a machine's length.
//
// A binary is the signature, the number of instructions, and then the instructions. Each of those
// is an opcode and its operands, in the order that isa.stet gives. A count, a constant or a
// branch's target takes eight bytes, lowest first. Anything else takes one: a register's number, or
// the position of a case in its type. So add new cases to those types only at the end.

part binary_spec

import ./isa { Address, Instruction, LaneOp, Mask, Program, RegisterNumber, Scalar, Vector }
import ./lane_set { MaskOp }
import ./word { BinaryOp, Condition, UnaryOp }

// Its last character is the version of the format.
const signature = "ANYW1"

// `:bad_byte` holds the offset of a byte that has no meaning where it is.
pub type BadBinary = wrong_signature | cut_short | bad_byte(Size) | branch_out_of_range

pub BadBinary is Shown {
  fn text(self) -> Text {
    match self {
      :wrong_signature => "the binary doesn't start with {signature}"
      :cut_short => "the binary is cut short"
      :bad_byte(offset) => "the binary has an unexpected byte at offset {offset}"
      :branch_out_of_range => "the binary has a branch that leads outside the program"
    }
  }
}

pub fn encode(program: Program) -> List<u8> {
  claim result == program_bytes(program)

  var out = copy signature.bytes
  put_word(edit out, program.instructions.size)
  spec header = out
  for at, instruction in program.instructions {
    invariant out == header + program.instructions[..at].flat_map(instruction_bytes)

    put_instruction(edit out, instruction)
  }

  out
}

fn put_instruction(edit out: List<u8>, instruction: Instruction) {
  claim out == old out + instruction_bytes(instruction)

  match instruction {
    :set(to, value) => put_with_word(edit out, [0, to.number], value)
    :scalar(op, to, a, b) => out.extend([1, u8(op), to.number, a.number, b.number])
    :scalar_constant(op, to, a, b) => put_with_word(edit out, [2, u8(op), to.number, a.number], b)
    :scalar_unary(op, to, a) => out.extend([3, u8(op), to.number, a.number])
    :load_scalar(to, base, offset) => put_with_word(edit out, [4, to.number, base.number], offset)
    :store_scalar(from, base, offset) =>
      put_with_word(edit out, [5, from.number, base.number], offset)
    :branch(condition, a, b, target) =>
      put_with_word(edit out, [6, u8(condition), a.number, b.number], target)
    :fit(to, wanted) => out.extend([7, to.number, wanted.number])
    :mask_first(to, count) => out.extend([8, to.number, count.number])
    :mask_all(to) => out.extend([9, to.number])
    :combine_masks(op, to, a, b) => out.extend([10, u8(op), to.number, a.number, b.number])
    :count_active(to, mask) => out.extend([11, to.number, mask.number])
    :masked(operation, mask) => {
      out.push(12)
      put_lane_op(edit out, operation)
      out.push(mask.number)
    }
  }
}

fn put_lane_op(edit out: List<u8>, operation: LaneOp) {
  claim out == old out + lane_op_bytes(operation)

  match operation {
    :broadcast(to, from) => out.extend([0, to.number, from.number])
    :sequence(to, start) => out.extend([1, to.number, start.number])
    :binary(op, to, a, b) => out.extend([2, u8(op), to.number, a.number, b.number])
    :unary(op, to, a) => out.extend([3, u8(op), to.number, a.number])
    :reduce(op, total, from) => out.extend([4, u8(op), total.number, from.number])
    :keep_where(condition, a, b) => out.extend([5, u8(condition), a.number, b.number])
    :keep_while(condition, a, b) => out.extend([6, u8(condition), a.number, b.number])
    :load(to, from) => put_with_address(edit out, [7, to.number], from)
    :load_tentative(to, count, from) =>
      put_with_address(edit out, [8, to.number, count.number], from)
    :store(from, to) => put_with_address(edit out, [9, from.number], to)
    :accumulate(op, from, to) => put_with_address(edit out, [10, u8(op), from.number], to)
  }
}

fn put_with_address(edit out: List<u8>, start: [u8], address: Address) {
  claim out == old out + start + address_bytes(address)

  out.extend(start)
  match address {
    :consecutive(base, index) => out.extend([0, base.number, index.number])
    :strided(base, stride) => out.extend([1, base.number, stride.number])
    :indexed(base, indexes) => out.extend([2, base.number, indexes.number])
  }
}

fn put_with_word(edit out: List<u8>, start: [u8], value: Int) {
  out.extend(start)
  put_word(edit out, value)
}

fn put_word(edit out: List<u8>, value: Int) {
  claim out == old out + word_bytes(value)

  out.put_le64(u64.wrap(value))
}

pub fn decode(bytes: [u8]) -> Program fails BadBinary {
  claim never panics
  claim every saved: Program {
    if bytes == program_bytes(saved) { succeeds and result == saved }
  }

  if not bytes.starts_with(signature) { fail :wrong_signature }
  var reader = Reader { bytes, offset: signature.size }

  // Every instruction takes at least a byte.
  count = u64.wrap(reader.word())
  if count > bytes.size { fail :cut_short }

  var instructions = List<Instruction>()
  for at in 0..Int(count) {
    invariant every saved: Program {
      if bytes == program_bytes(saved) {
        count == saved.instructions.size
          and instructions == saved.instructions[..at]
          and reader.offset <= bytes.size
          and bytes[reader.offset..] == saved.instructions[at..].flat_map(instruction_bytes)
      }
    }

    instructions.push(reader.instruction())
  }

  if reader.offset < bytes.size { fail :bad_byte(reader.offset) }
  Program.from_instructions(instructions) else fail :branch_out_of_range
}

type Reader { bytes: [u8], offset: Size }

fn Reader.instruction(edit self) -> Instruction fails BadBinary {
  claim every next: Instruction {
    if (old self).is_before(instruction_bytes(next)) {
      succeeds and result == next and @offset == old @offset + instruction_bytes(next).size
    }
  }

  start = @offset
  match @byte() {
    0 => :set(@scalar(), @word())
    1 => :scalar(@one_of(BinaryOp.all), @scalar(), @scalar(), @scalar())
    2 => :scalar_constant(@one_of(BinaryOp.all), @scalar(), @scalar(), @word())
    3 => :scalar_unary(@one_of(UnaryOp.all), @scalar(), @scalar())
    4 => :load_scalar(@scalar(), @scalar(), @word())
    5 => :store_scalar(@scalar(), @scalar(), @word())
    6 => :branch(@one_of(Condition.all), @scalar(), @scalar(), @target())
    7 => :fit(@scalar(), @scalar())
    8 => :mask_first(@mask(), @scalar())
    9 => :mask_all(@mask())
    10 => :combine_masks(@one_of(MaskOp.all), @mask(), @mask(), @mask())
    11 => :count_active(@scalar(), @mask())
    12 => :masked(@lane_op(), @mask())
    else => fail :bad_byte(start)
  }
}

fn Reader.lane_op(edit self) -> LaneOp fails BadBinary {
  claim every next: LaneOp {
    if (old self).is_before(lane_op_bytes(next)) {
      succeeds and result == next and @offset == old @offset + lane_op_bytes(next).size
    }
  }

  start = @offset
  match @byte() {
    0 => :broadcast(@vector(), @scalar())
    1 => :sequence(@vector(), @scalar())
    2 => :binary(@one_of(BinaryOp.all), @vector(), @vector(), @vector())
    3 => :unary(@one_of(UnaryOp.all), @vector(), @vector())
    4 => :reduce(@one_of(BinaryOp.all), @scalar(), @vector())
    5 => :keep_where(@one_of(Condition.all), @vector(), @vector())
    6 => :keep_while(@one_of(Condition.all), @vector(), @vector())
    7 => :load(@vector(), @address())
    8 => :load_tentative(@vector(), @scalar(), @address())
    9 => :store(@vector(), @address())
    10 => :accumulate(@one_of(BinaryOp.all), @vector(), @address())
    else => fail :bad_byte(start)
  }
}

fn Reader.address(edit self) -> Address fails BadBinary {
  claim every next: Address {
    if (old self).is_before(address_bytes(next)) {
      succeeds and result == next and @offset == old @offset + address_bytes(next).size
    }
  }

  start = @offset
  match @byte() {
    0 => :consecutive(@scalar(), @scalar())
    1 => :strided(@scalar(), @scalar())
    2 => :indexed(@scalar(), @vector())
    else => fail :bad_byte(start)
  }
}

fn Reader.scalar(edit self) -> Scalar { Scalar { number: @register_number() } }
fn Reader.vector(edit self) -> Vector { Vector { number: @register_number() } }
fn Reader.mask(edit self) -> Mask { Mask { number: @register_number() } }

fn Reader.register_number(edit self) -> RegisterNumber {
  start = @offset
  RegisterNumber.of(@byte()) else fail BadBinary.bad_byte(start)
}

fn Reader.one_of<T: Copy>(edit self, cases: [T]) -> T {
  start = @offset
  cases.get(@byte()) else fail BadBinary.bad_byte(start)
}

fn Reader.target(edit self) -> Size { Size.of(@word()) else fail BadBinary.branch_out_of_range }

fn Reader.word(edit self) -> Int {
  claim every next: Int {
    if (old self).is_before(word_bytes(next)) {
      succeeds and result == next and @offset == old @offset + word_bytes(next).size
    }
  }

  bits = @bytes.le64(@offset) else fail BadBinary.cut_short
  @offset += 8
  Int.wrap(bits)
}

fn Reader.byte(edit self) -> u8 {
  value = @bytes.get(@offset) else fail BadBinary.cut_short
  @offset += 1
  value
}
