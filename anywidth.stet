// An emulator for a vector processor whose programs never know its register length.
// README.md describes the processor, and demo/ has programs for it.

pub module

import ./src/memory
import ./src/word

pub type BinaryOp = word.BinaryOp
pub type UnaryOp = word.UnaryOp
pub type Condition = word.Condition
pub type Fault = word.Fault

pub type Memory = memory.Memory
pub type Array = memory.Array
pub type Access = memory.Access
pub type Format = memory.Format
pub type NameTaken = memory.NameTaken

// Registers hold 64-bit words. These two convert a float to and from the word with its bits.
pub fn word_from_float(number: F64) -> Int { word.from_float(number) }
pub fn float_from_word(bits: Int) -> F64 { word.to_float(bits) }
