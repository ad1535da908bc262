const lanes = 5

type Lane = u8 where it <= lanes
type Pattern = [Bool; lanes]
type Change = set_first(Lane) | cut_at(Lane) | retain(Pattern) | combine(MaskOp, Pattern, Pattern)

fn mask_of(pattern: Pattern) -> LaneSet {
  var mask = LaneSet.empty(lanes)
  mask.set_first(lanes)
  mask.retain(lane => pattern[lane])
  mask
}

test "a mask agrees with a plain list of its active lanes" (changes: List<Change>) {
  every_lane = List.filled_by(lanes, lane => Int(lane))
  var mask = LaneSet.empty(lanes), model = List<Int>()
  for change in changes {
    match change {
      :set_first(count) => {
        mask.set_first(count)
        model = every_lane.filter(lane => lane < count)
      }
      :cut_at(cut) => {
        mask.cut_at(min(Int(cut), mask.end))
        model.retain(lane => lane < cut)
      }
      :retain(passes) => {
        mask.retain(lane => passes[lane])
        model.retain(lane => passes[lane])
      }
      :combine(op, a, b) => {
        mask.set_combined(op, mask_of(a), mask_of(b))
        model = every_lane.filter(lane => match op {
          :both => a[lane] and b[lane]
          :either => a[lane] or b[lane]
          :only_first => a[lane] and not b[lane]
        })
      }
    }

    expect every_lane.filter(lane => mask.is_active[lane]) == model
    expect mask.count == model.size and mask.end == (model.last() else -1) + 1
    expect mask.find(lane => lane >= 2) == model.filter(lane => lane >= 2).min()
  }
}
