// The bytes of each part of a binary. A part's writer claims to append them. Its reader claims that
// if they come next, it returns that part and moves past them.

part of binary

pub proof fn reads_back(program: Program) { claim decode(encode(program)) == program }

spec fn program_bytes(program: Program) -> List<u8> {
  claim result.size >= program.instructions.size by { each_takes_a_byte(program.instructions) }

  signature.bytes
    + word_bytes(program.instructions.size)
    + program.instructions.flat_map(instruction_bytes)
}

proof fn each_takes_a_byte(instructions: [Instruction]) {
  claim instructions.flat_map(instruction_bytes).size >= instructions.size
}

spec fn instruction_bytes(instruction: Instruction) -> List<u8> {
  opaque

  claim result.size >= 1

  match instruction {
    :set(to, value) => [0, to.number] + word_bytes(value)
    :scalar(op, to, a, b) => [1, u8(op), to.number, a.number, b.number]
    :scalar_constant(op, to, a, b) => [2, u8(op), to.number, a.number] + word_bytes(b)
    :scalar_unary(op, to, a) => [3, u8(op), to.number, a.number]
    :load_scalar(to, base, offset) => [4, to.number, base.number] + word_bytes(offset)
    :store_scalar(from, base, offset) => [5, from.number, base.number] + word_bytes(offset)
    :branch(condition, a, b, target) => [6, u8(condition), a.number, b.number] + word_bytes(target)
    :fit(to, wanted) => [7, to.number, wanted.number]
    :mask_first(to, count) => [8, to.number, count.number]
    :mask_all(to) => [9, to.number]
    :combine_masks(op, to, a, b) => [10, u8(op), to.number, a.number, b.number]
    :count_active(to, mask) => [11, to.number, mask.number]
    :masked(operation, mask) => [12] + lane_op_bytes(operation) + [mask.number]
  }
}

spec fn lane_op_bytes(operation: LaneOp) -> List<u8> {
  match operation {
    :broadcast(to, from) => [0, to.number, from.number]
    :sequence(to, start) => [1, to.number, start.number]
    :binary(op, to, a, b) => [2, u8(op), to.number, a.number, b.number]
    :unary(op, to, a) => [3, u8(op), to.number, a.number]
    :reduce(op, total, from) => [4, u8(op), total.number, from.number]
    :keep_where(condition, a, b) => [5, u8(condition), a.number, b.number]
    :keep_while(condition, a, b) => [6, u8(condition), a.number, b.number]
    :load(to, from) => [7, to.number] + address_bytes(from)
    :load_tentative(to, count, from) => [8, to.number, count.number] + address_bytes(from)
    :store(from, to) => [9, from.number] + address_bytes(to)
    :accumulate(op, from, to) => [10, u8(op), from.number] + address_bytes(to)
  }
}

spec fn address_bytes(address: Address) -> List<u8> {
  match address {
    :consecutive(base, index) => [0, base.number, index.number]
    :strided(base, stride) => [1, base.number, stride.number]
    :indexed(base, indexes) => [2, base.number, indexes.number]
  }
}

spec fn word_bytes(value: Int) -> List<u8> { u64.wrap(value).le_bytes() }

spec fn Reader.is_before(self, part: [u8]) -> Bool { appears_at(@bytes, part, @offset) }
