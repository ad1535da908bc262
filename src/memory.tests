test "an array's cells are at consecutive addresses, with nothing on either side" {
  var memory = Memory.new()
  first = memory.add_ints("first", [10, 11])
  empty = memory.add_ints("empty", [])
  last = memory.add_floats("last", [0.5])

  expect memory.get(first) == 10 and memory.get(first + 1) == 11
  expect memory.get(last) == word.from_float(0.5)

  outside = each(0, -1, first - 1, first + 2, empty, last + 1, Int.min_value(), Int.max_value())
  expect memory.get(outside) is none
  expect memory.store_fault(outside) == :unmapped(outside)
}

test "a store changes one cell, unless it's read-only or unmapped" {
  var memory = Memory.new()
  open = memory.add_ints("open", [1, 2, 3])
  locked = memory.add_floats("locked", [4.0], :read_only)

  memory.store(open + 1, 9)
  expect memory.store(locked, 9) fails :read_only(_)
  expect memory.store(open + 3, 9) fails :unmapped(_)
  expect memory.ints("open") == [1, 9, 3] and memory.floats("locked") == [4.0]
}

test "a name belongs to one array" {
  var memory = Memory.new()
  _ = memory.add_ints("rain", [1])
  expect memory.add_floats("rain", [2.0]) fails NameTaken { name: "rain" }
  expect NameTaken { name: "rain" }.text() == "there's already an array named rain"
  expect memory.ints("rain") == [1] and memory.ints("snow") is none
}

test "two names with the same hash are different arrays" {
  (one, other) = ("8yn0iYCKYHlIj4-BwPqk", "GReLUrM4wMqfg9yzV3KQ")
  expect hash(one) == hash(other)

  var memory = Memory.new()
  _ = memory.add_ints(one, [1])
  _ = memory.add_ints("between", [2])
  expect memory.ints(other) is none

  _ = memory.add_ints(other, [3])
  expect memory.add_ints(each(one, other), [4]) fails NameTaken { .. }
  expect memory.ints(one) == [1] and memory.ints(other) == [3]
}

test "an address is named by the nearest array" {
  var memory = Memory.new()
  (rain, snow) = (memory.add_ints("rain", [1]), memory.add_ints("snow", [2]))
  expect memory.describe(rain + 5) == "rain[5]" and memory.describe(snow - 1) == "snow[-1]"

  far = each(0, -1, Int.min_value(), Int.max_value())
  expect memory.describe(far) == "address {far}"
}

test "arrays are 2^40 cells apart" {
  var memory = Memory.new()
  expect memory.add_ints("rain", [1]) == 1 << 40
  expect memory.add_floats("snow", [2.0]) == 2 << 40
}
