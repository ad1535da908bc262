// Runs a program on one model of the processor.

part machine_proofs

import ./core { Core }
import ./isa { Lanes, Mask, Program, Scalar, Vector }
import ./memory { Format, Memory }
import ./usage { Tally, Usage }
import ./word { Fault }

// A program and its input. Each argument sets a register, and the other registers start at 0.
// `result_scalars` lists the scalars that hold its results, each marked as an integer or a float.
// One that's listed twice counts once, as it was first listed.
pub data Job {
  program: Program,
  memory: Memory,
  arguments: List<(Scalar, Int)> = [],
  result_scalars: List<(Scalar, Format)> = [],
}

// `at` is the position of the instruction that faulted, counting from 0.
pub data Trap { at: Size, fault: Fault }

pub type Ending = halted | trapped(Trap) | out_of_steps

pub type Machine { program: Program, core: Core, next: Size = 0, pub readonly usage: Usage }
  claim @usage.lanes == @core.lanes
  claim @next <= @program.instructions.size

pub const no_step_limit = Int.max_value()

pub fn Machine.new(take job: Job, lanes: Lanes) -> Machine {
  claim result.core.lanes == lanes
  claim result.program == job.program and result.next == 0 and result.usage.steps == 0
  claim result.memory() == job.memory
  claim every register: Scalar {
    result.scalar(register) == start_value(job.arguments, register)
  }

  claim every register: Vector { result.vector(register) == List.filled(lanes, 0) }
  claim every register: Mask { result.mask(register) == List.filled(lanes, false) }

  var start = Core.new(lanes, job.memory)
  for (register, value) in job.arguments { start.scalars[register.number] = value }

  by_instruction = List.filled(job.program.instructions.size, Tally {})
  Machine { program: job.program, core: start, usage: Usage { lanes, steps: 0, by_instruction } }
}

// The last argument that's given for a scalar, or else 0.
spec fn start_value(arguments: [(Scalar, Int)], register: Scalar) -> Int {
  (named, value) = arguments.last() else return 0
  if named == register { value } else { start_value(arguments[..arguments.size - 1], register) }
}

// Runs until the program halts or traps, or `max_steps` more instructions have been carried out.
// Another call goes on from there, so `run(1)` takes a single step, and a trap happens again.
pub fn Machine.run(edit self, max_steps: Int = no_step_limit) -> Ending {
  require max_steps >= 0

  claim @core.lanes == old @core.lanes and @program == old @program
  claim @core.memory.has_layout_of(old @core.memory)
  claim (result is :halted) == (@next == @program.instructions.size)
  claim if result is :trapped(trap) { trap.at == @next }
  claim @usage.steps <= old @usage.steps + max_steps
  claim if result is :out_of_steps { @usage.steps == old @usage.steps + max_steps }

  for _ in 0..max_steps {
    at = @next
    instruction = @program.instructions.get(at) else break
    target = @core.execute(instruction, edit @usage.by_instruction[at]) catch fault {
      return :trapped(Trap { at, fault })
    }

    @next = target else (at + 1)
    @usage.steps += 1
  }

  if @next == @program.instructions.size { :halted } else { :out_of_steps }
}

pub fn Machine.memory(self) -> read Memory { @core.memory }

pub fn Machine.into_memory(take self) -> Memory { @core.memory }

pub fn Machine.scalar(self, register: Scalar) -> Int { @core.scalars[register.number] }

pub fn Machine.vector(self, register: Vector) -> [Int] { @core.vectors[register.number] }

pub fn Machine.mask(self, register: Mask) -> [Bool] { @core.masks[register.number].is_active }
