// The instruction set. Builder has a call for each instruction, whose comment says what it does.

import ./lane_set { MaskOp }
import ./word { BinaryOp, Condition, UnaryOp }

// There are this many registers of each kind.
pub const register_count = 32

pub type RegisterNumber = u8 where it < register_count

// A register that holds one word.
pub data Scalar { number: RegisterNumber }

// A register that holds a word in each lane.
pub data Vector { number: RegisterNumber }

// A register that says which lanes are active.
pub data Mask { number: RegisterNumber }

// The length of a machine's vector registers. It needn't be a power of two.
pub type Lanes = Size where it >= 1

pub type Instruction =
  | set(to: Scalar, value: Int)
  | scalar(op: BinaryOp, to: Scalar, a: Scalar, b: Scalar)
  | scalar_constant(op: BinaryOp, to: Scalar, a: Scalar, b: Int)
  | scalar_unary(op: UnaryOp, to: Scalar, a: Scalar)
  | load_scalar(to: Scalar, base: Scalar, offset: Int)
  | store_scalar(from: Scalar, base: Scalar, offset: Int)
  | branch(condition: Condition, a: Scalar, b: Scalar, target: Size)
  | fit(to: Scalar, wanted: Scalar)
  | mask_first(to: Mask, count: Scalar)
  | mask_all(to: Mask)
  | combine_masks(op: MaskOp, to: Mask, a: Mask, b: Mask)
  | count_active(to: Scalar, mask: Mask)
  | masked(operation: LaneOp, mask: Mask)

// What a vector instruction does in each active lane. There's no way to run one without a mask.
pub type LaneOp =
  | broadcast(to: Vector, from: Scalar)
  | sequence(to: Vector, start: Scalar)
  | binary(op: BinaryOp, to: Vector, a: Vector, b: Vector)
  | unary(op: UnaryOp, to: Vector, a: Vector)
  | reduce(op: BinaryOp, total: Scalar, from: Vector)
  | keep_where(condition: Condition, a: Vector, b: Vector)
  | keep_while(condition: Condition, a: Vector, b: Vector)
  | load(to: Vector, from: Address)
  | load_tentative(to: Vector, count: Scalar, from: Address)
  | store(from: Vector, to: Address)
  | accumulate(op: BinaryOp, from: Vector, to: Address)

// How a vector instruction finds the address for lane n.
pub type Address =
  | consecutive(base: Scalar, index: Scalar)  // base + index + n
  | strided(base: Scalar, stride: Scalar)     // base + n * stride
  | indexed(base: Scalar, indexes: Vector)    // base + indexes[n], for a gather or a scatter

// The one scalar that an instruction may change, if any.
internal fn Instruction.scalar_written(self) -> Scalar? {
  match self {
    :set(to, _) | :scalar(_, to, _, _) | :scalar_constant(_, to, _, _) => to
    :scalar_unary(_, to, _) | :load_scalar(to, _, _) | :fit(to, _) | :count_active(to, _) => to
    :masked(:reduce(_, to, _), _) | :masked(:load_tentative(_, to, _), _) => to
    else => none
  }
}

// A program halts when it runs past its last instruction, or branches to there.
pub type Program { pub readonly instructions: List<Instruction> }
  claim every each in @instructions {
    if each is :branch(_, _, _, target) { target <= @instructions.size }
  }

// Returns none if a branch leads outside the program.
pub fn Program.from_instructions(take instructions: List<Instruction>) -> Program? {
  end = instructions.size
  if instructions.any(each => each is :branch(_, _, _, target) and target > end) { return none }
  Program { instructions }
}
