import anywidth { Access, Memory }

fn grid_and_out(grid_access: Access) -> Memory {
  var memory = Memory.new()
  _ = memory.add_ints("grid", [1, 2, 3], grid_access)
  _ = memory.add_floats("out", [0.5])
  memory
}

test "a caller can read an array's name, format, access and cells" {
  memory = grid_and_out(:read_only)
  (grid, out) = (try memory.named("grid"), try memory.named("out"))
  expect grid.name == "grid" and grid.format == :ints
  expect grid.access() == :read_only and grid.cells() == [1, 2, 3]
  expect out.name == "out" and out.format == :floats
  expect out.access() == :writable and out.cells() == [4602678819172646912]
  expect memory.named("snow") is none
}

test "memories that are built alike are equal, unless an array's access differs" {
  expect grid_and_out(:read_only) == grid_and_out(:read_only)
  expect grid_and_out(:read_only) != grid_and_out(:writable)
}
