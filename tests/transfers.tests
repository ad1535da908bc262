import anywidth { Builder, Ending, Job, Machine, Memory, Trap, m, v, x }
import ./helpers/running { run }

const lanes = 4
const cells = x(0)
const locked = x(1)
const zero = x(9)

// Starts a program for four lanes, with the indexes in v0, -1 throughout v1, and the mask in m0.
fn with_lanes(indexes: [Int; 4], mask: Str) -> Builder {
  var code = Builder.new()
  for lane, index in reverse indexes {
    code.set(x(2), lane + 1)
    code.mask_first(m(0), x(2))
    for (register, value) in [(v(0), index), (v(1), -1), (v(2), Int(mask[lane] == '#'))] {
      code.set(x(2), value)
      code.broadcast(register, x(2), m(0))
    }
  }

  code.mask_all(m(0))
  code.keep_where(:not_equal, v(2), v(3), m(0))
  code
}

fn with_arrays(code: Builder) -> Job {
  var memory = Memory.new()
  arguments: List<(anywidth.Scalar, Int)> = [
    (cells, memory.add_ints("cells", [10, 11, 12])),
    (locked, memory.add_ints("locked", [20, 21, 22, 23], :read_only)),
  ]

  Job { program: code.finish(), memory, arguments }
}

// If a run trapped on an unmapped address, returns that as an index into `cells`.
fn unmapped_index(ending: Ending, machine: Machine) -> Int? {
  :trapped(Trap { fault: :unmapped(address), .. }) = ending else return none
  address - machine.scalar(cells)
}

test "a masked-off lane can hang over the end of an array" {
  var code = with_lanes([0; 4], "###.")
  code.load(v(1), :consecutive(cells, zero), m(0))
  code.store(v(0), :consecutive(cells, zero), m(0))
  (ending, machine) = run(with_arrays(code), lanes)
  expect ending == :halted and machine.vector(v(1)) == [10, 11, 12, -1]
  expect machine.memory().ints("cells") == [0, 0, 0]
}

test "an active lane past the end traps, and nothing is loaded or stored" {
  var code = with_lanes([0; 4], "####")
  if each(true, false) {
    code.load(v(1), :consecutive(cells, zero), m(0))
  } else {
    code.store(v(1), :consecutive(cells, zero), m(0))
  }

  (ending, machine) = run(with_arrays(code), lanes)
  expect unmapped_index(ending, machine) == 3
  expect machine.vector(v(1)) == [-1; 4] and machine.memory().ints("cells") == [10, 11, 12]
}

test "a gather ignores the wild index in a masked-off lane" {
  var code = with_lanes([2, Int.min_value(), 0, 2], "#.##")
  code.load(v(1), :indexed(cells, v(0)), m(0))
  (ending, machine) = run(with_arrays(code), lanes)
  expect ending == :halted and machine.vector(v(1)) == [12, -1, 10, 12]
}

test "a stride can go backward" {
  var code = with_lanes([0; 4], "##..")
  code.scalar_constant(:add, x(2), cells, 2)
  code.set(x(3), -2)
  code.load(v(1), :strided(x(2), x(3)), m(0))
  expect run(with_arrays(code), lanes).1.vector(v(1)) == [12, 10, -1, -1]
}

test "when a scatter's lanes collide, the last active one wins" {
  var code = with_lanes([1, 99, 1, 1], "#.#.")
  code.sequence(v(1), zero, m(0))
  code.store(v(1), :indexed(cells, v(0)), m(0))
  expect run(with_arrays(code), lanes).1.memory().ints("cells") == [10, 2, 12]
}

test "a store to a read-only array traps, unless every lane is masked off" {
  mask = each("####", ".#..", "....")
  var code = with_lanes([0; 4], mask)
  code.store(v(1), :consecutive(locked, zero), m(0))
  (ending, machine) = run(with_arrays(code), lanes)
  expect machine.memory().ints("locked") == [20, 21, 22, 23]
  if mask.find('#') is some(lane) {
    expect ending is :trapped(trap) and trap.fault == :read_only(machine.scalar(locked) + lane)
  } else {
    expect ending == :halted
  }
}

// Gathers tentatively from `cells`, and describes the count, the mask and the vector, or the trap.
fn tentative(indexes: [Int; 4], mask: Str) -> Text {
  var code = with_lanes(indexes, mask)
  code.set(x(2), 77)
  code.load_tentative(v(1), x(2), :indexed(cells, v(0)), m(0))
  (ending, machine) = run(with_arrays(code), lanes)
  left = machine.mask(m(0)).map(active => if active { "#" } else { "." }).join("")
  state = "{machine.scalar(x(2))} {left} {machine.vector(v(1))}"
  if unmapped_index(ending, machine) is some(index) { "trap on {index}: {state}" } else { state }
}

test tentative {
  [0, 1, 2, 0], "####" => "4 #### [10, 11, 12, 10]"
  [0, 1, 2, 3], "####" => "3 ###. [10, 11, 12, -1]"
  [0, 9, 1, 2], "####" => "1 #... [10, -1, -1, -1]"  // Good lanes after a fault aren't loaded.
  [0, 9, 1, 2], "#.##" => "3 #.## [10, -1, 11, 12]"  // A masked-off lane doesn't stop it.
  [9, 9, 1, 9], "..##" => "1 ..#. [-1, -1, 11, -1]"  // It counts lanes, and not positions.
  [9, 9, 9, 9], "...." => "0 .... [-1, -1, -1, -1]"
  [9, 0, 1, 2], "####" => "trap on 9: 77 #### [-1, -1, -1, -1]"
  [8, 0, 9, 2], "..##" => "trap on 9: 77 ..## [-1, -1, -1, -1]"
}

test "a tentative load of consecutive cells stops at the end of the array" {
  start = each(0..3)
  var code = with_lanes([0; 4], "####")
  code.set(x(2), start)
  code.load_tentative(v(1), x(2), :consecutive(cells, x(2)), m(0))
  (ending, machine) = run(with_arrays(code), lanes)
  expect ending == :halted and machine.scalar(x(2)) == 3 - start
  expect machine.vector(v(1)) == [10, 11, 12, -1, -1, -1][start..start + 4]
}

// Divides the cells at some indexes by those same indexes, and describes the trap, if any, and
// what's left in `cells`.
fn dividing(base: anywidth.Scalar, indexes: [Int; 4], mask: Str) -> Text {
  var code = with_lanes(indexes, mask)
  code.accumulate(:divide, v(0), :indexed(base, v(0)), m(0))
  (ending, machine) = run(with_arrays(code), lanes)
  expect machine.vector(v(0)) == indexes and machine.memory().ints("locked") == [20, 21, 22, 23]

  left = machine.memory().ints("cells") else panic("there's such an array")
  :trapped(trap) = ending else return "{left}"
  match trap.fault {
    :unmapped(address) => "unmapped {machine.memory().describe(address)}: {left}"
    :read_only(address) => "read_only {machine.memory().describe(address)}: {left}"
    else => "{trap.fault}: {left}"
  }
}

test dividing {
  cells, [2, 1, 2, 1], "####"  => "[10, 11, 3]"
  cells, [2, 0, 9, 2], "#..#"  => "[10, 11, 3]"  // A masked-off lane doesn't fault.
  cells, [2, 2, 2, 2], ".#.."  => "[10, 11, 6]"
  cells, [2, 0, 9, 2], "####"  => "division_by_zero: [10, 11, 12]"
  cells, [2, 9, 0, 8], "####"  => "unmapped cells[9]: [10, 11, 12]"
  locked, [0, 9, 1, 2], "####" => "read_only locked[0]: [10, 11, 12]"
  locked, [0, 9, 1, 2], "...." => "[10, 11, 12]"
}
