// Why one layout does for a whole frame: a block that never changes shows what it did at first.
part of frames

proof fn phases_stay(lanes: [Lane], from: Int, time: Int) {
  require 0 <= from <= time < Int.max_value() and has_no_change(lanes, from, time + 1)
  claim every lane in lanes { lane.phase_at(time) == lane.phase_at(from) }
  decreases time - from

  if from < time { phases_stay(lanes, from, time - 1) }
}
