// A slow, plain model of the processor. It shares the package's types, and none of its code.

import anywidth { Address, BinaryOp, Condition, Fault, Instruction, LaneOp, UnaryOp }

pub data Cell { value: Int, is_writable: Bool }

pub data Model {
  lanes: Int,
  cells: Map<Int, Cell>,
  scalars: List<Int>,
  vectors: List<List<Int>>,
  masks: List<List<Int>>,  // Each lists its active lanes, in order.
  next: Int = 0,
  used_lanes: Int = 0,
}

fn lanes_below(end: Int) -> List<Int> { List.filled_by(end, lane => Int(lane)) }

// Returns the state after an instruction. That's a copy, so a fault can't change anything.
pub fn Model.after(self, instruction: Instruction) -> Model {
  var model = Model { ..self, next: @next + 1 }
  all = lanes_below(@lanes)
  x = @scalars
  match instruction {
    :set(to, value) => model.scalars[to.number] = value
    :scalar(op, to, a, b) => model.scalars[to.number] = binary(op, x[a.number], x[b.number])
    :scalar_constant(op, to, a, b) => model.scalars[to.number] = binary(op, x[a.number], b)
    :scalar_unary(op, to, a) => model.scalars[to.number] = unary(op, x[a.number])
    :load_scalar(to, base, offset) => model.scalars[to.number] = @load(x[base.number] +% offset)
    :store_scalar(from, base, offset) => model.store(x[base.number] +% offset, x[from.number])
    :branch(condition, a, b, target) => if holds(condition, x[a.number], x[b.number]) {
      model.next = target
    }
    :fit(to, wanted) => model.scalars[to.number] = all.count(lane => lane < x[wanted.number])
    :mask_first(to, count) => model.masks[to.number] = all.filter(lane => lane < x[count.number])
    :mask_all(to) => model.masks[to.number] = all
    :combine_masks(op, to, a, b) => model.masks[to.number] = all.filter(lane => {
      (in_a, in_b) = (@masks[a.number].has(lane), @masks[b.number].has(lane))
      match op {
        :both => in_a and in_b
        :either => in_a or in_b
        :only_first => in_a and not in_b
      }
    })
    :count_active(to, mask) => model.scalars[to.number] = @masks[mask.number].size
    :masked(operation, mask) => {
      kept = model.run_lanes(operation, @masks[mask.number])
      model.masks[mask.number] = kept
      if operation is :load_tentative(_, count, _) {
        model.scalars[count.number] = kept.size
        model.used_lanes += kept.size
      } else {
        model.used_lanes += @masks[mask.number].size
      }
    }
  }

  model
}

// Runs one active lane after another, and returns those that stay active.
fn Model.run_lanes(edit self, operation: LaneOp, active: [Int]) -> List<Int> {
  var kept = List<Int>()
  for lane in active {
    v = @vectors.map(vector => vector[lane])
    match operation {
      :broadcast(to, from) => @vectors[to.number][lane] = @scalars[from.number]
      :sequence(to, start) => @vectors[to.number][lane] = @scalars[start.number] +% lane
      :binary(op, to, a, b) => @vectors[to.number][lane] = binary(op, v[a.number], v[b.number])
      :unary(op, to, a) => @vectors[to.number][lane] = unary(op, v[a.number])
      :reduce(op, to, a) => @scalars[to.number] = binary(op, @scalars[to.number], v[a.number])
      :keep_where(condition, a, b) => if not holds(condition, v[a.number], v[b.number]) { continue }
      :keep_while(condition, a, b) => if not holds(condition, v[a.number], v[b.number]) { break }
      :load(to, from) => @vectors[to.number][lane] = @load(@address(from, lane))
      :load_tentative(to, _, from) => {
        if lane != active[0] and not @cells.has(@address(from, lane)) { break }
        @vectors[to.number][lane] = @load(@address(from, lane))
      }
      :store(from, to) => @store(@address(to, lane), v[from.number])
      :accumulate(op, from, to) => {
        address = @address(to, lane)
        @store(address, @load(address))  // A store's fault comes before the operation's.
        @store(address, binary(op, @load(address), v[from.number]))
      }
    }

    kept.push(lane)
  }

  kept
}

fn Model.address(self, address: Address, lane: Int) -> Int {
  match address {
    :consecutive(base, index) => @scalars[base.number] +% @scalars[index.number] +% lane
    :strided(base, stride) => @scalars[base.number] +% lane *% @scalars[stride.number]
    :indexed(base, indexes) => @scalars[base.number] +% @vectors[indexes.number][lane]
  }
}

fn Model.load(self, address: Int) -> Int {
  cell = @cells.get(address) else fail Fault.unmapped(address)
  cell.value
}

fn Model.store(edit self, address: Int, value: Int) {
  edit cell = @cells.get(address) else fail Fault.unmapped(address)
  if not cell.is_writable { fail Fault.read_only(address) }
  cell.value = value
}

fn float(bits: Int) -> F64 { F64.from_bits(u64.wrap(bits)) }

fn word(number: F64) -> Int { Int.wrap(number.bits()) }

fn binary(op: BinaryOp, a: Int, b: Int) -> Int {
  if b == 0 and op is :divide | :remainder { fail Fault.division_by_zero }
  match op {
    :add => Int.wrap(i128(a) + b)
    :subtract => Int.wrap(i128(a) - b)
    :multiply => Int.wrap(i128(a) * b)
    :divide => Int.wrap(i128(a) / b)
    :remainder => Int(i128(a) % b)
    :min => if a < b { a } else { b }
    :max => if a > b { a } else { b }
    :and_bits => a & b
    :or_bits => a | b
    :xor_bits => a ^ b
    :shift_left => Int.wrap(i128(a) * (i128(1) << b.floor_mod(64)))
    :shift_right => a >> b.floor_mod(64)
    :add_float => word(float(a) + float(b))
    :subtract_float => word(float(a) - float(b))
    :multiply_float => word(float(a) * float(b))
    :divide_float => word(float(a) / float(b))
    :min_float => word(min(float(a), float(b)))
    :max_float => word(max(float(a), float(b)))
  }
}

fn unary(op: UnaryOp, a: Int) -> Int {
  match op {
    :move => a
    :negate_float => word(-float(a))
    :abs_float => word(float(a).abs())
    :sqrt_float => word(float(a).sqrt())
    :floor_float => word(float(a).floor())
    :float_from_int => word(F64(a))
    :int_from_float => {
      limit = F64(2).powi(63)
      if -limit <= float(a) < limit { Int(float(a)) } else { fail Fault.float_out_of_range }
    }
  }
}

fn holds(condition: Condition, a: Int, b: Int) -> Bool {
  (less, equal, greater) = if condition.name.ends_with("_float") {
    (float(a) < float(b), float(a) == float(b), float(a) > float(b))
  } else {
    (a < b, a == b, a > b)
  }

  match condition {
    :equal | :equal_float => equal
    :not_equal | :not_equal_float => not equal
    :less | :less_float => less
    :at_most | :at_most_float => less or equal
    :greater | :greater_float => greater
    :at_least | :at_least_float => greater or equal
  }
}
