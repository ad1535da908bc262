// An emulator for a vector processor whose programs never know its register length.
// README.md describes the processor, and demo/ has programs for it.

pub module

import ./src/assessment
import ./src/binary
import ./src/builder
import ./src/cell_range
import ./src/finding
import ./src/isa
import ./src/lane_set
import ./src/machine
import ./src/memory
import ./src/report as reporting
import ./src/subject
import ./src/survey
import ./src/tolerance
import ./src/usage
import ./src/word

pub type Builder = builder.Builder
pub type Strip = builder.Strip
pub type Label = builder.Label
pub type UnplacedLabel = builder.UnplacedLabel

pub type Program = isa.Program
pub type BadBinary = binary.BadBinary
pub type Instruction = isa.Instruction
pub type LaneOp = isa.LaneOp
pub type Address = isa.Address
pub type RegisterNumber = isa.RegisterNumber
pub type Scalar = isa.Scalar
pub type Vector = isa.Vector
pub type Mask = isa.Mask
pub type Lanes = isa.Lanes

pub type MaskOp = lane_set.MaskOp
pub type BinaryOp = word.BinaryOp
pub type UnaryOp = word.UnaryOp
pub type Condition = word.Condition
pub type Fault = word.Fault

pub type Memory = memory.Memory
pub type Array = memory.Array
pub type Access = memory.Access
pub type Format = memory.Format
pub type NameTaken = memory.NameTaken

pub type Machine = machine.Machine
pub type Job = machine.Job
pub type Ending = machine.Ending
pub type Trap = machine.Trap
pub type Usage = usage.Usage
pub type Tally = usage.Tally

pub type Survey = survey.Survey
pub type Run = survey.Run
pub type Verdict = survey.Verdict
pub type Difference = survey.Difference
pub type Place = survey.Place

pub type Subject = subject.Subject
pub type Tolerance = tolerance.Tolerance
pub type Allowance = tolerance.Allowance
pub type BadTolerance = tolerance.BadTolerance
pub type Refusal = tolerance.Refusal

pub type Assessment = assessment.Assessment
pub type Outcome = assessment.Outcome
pub type Finding = finding.Finding
pub type Standing = finding.Standing
pub type CellRange = cell_range.CellRange
pub type Reading = cell_range.Reading
pub type Spread = cell_range.Spread

// These name the registers, as in x(0) or m(31).
pub fn x(number: RegisterNumber) -> Scalar { Scalar { number } }
pub fn v(number: RegisterNumber) -> Vector { Vector { number } }
pub fn m(number: RegisterNumber) -> Mask { Mask { number } }

// Registers hold 64-bit words. These two convert a float to and from the word with its bits.
pub fn word_from_float(number: F64) -> Int { word.from_float(number) }
pub fn float_from_word(bits: Int) -> F64 { word.to_float(bits) }

// These two convert a program to and from its binary, which runs at every length.
pub fn encode(program: Program) -> List<u8> { binary.encode(program) }
pub fn decode(bytes: [u8]) -> Program fails BadBinary { binary.decode(bytes) }

// A table of a survey's runs, with their lane usage, and then its verdict and differences.
pub fn report(results: Survey) -> Text { reporting.survey_text(results) }

// The same table for the survey that was assessed, and then the outcome and the findings.
pub fn report_assessment(results: Assessment) -> Text { reporting.assessment_text(results) }
