// What the library's tests share.
import ./facts { Context }
import ./sequence { Sequence }

// A sequence with an observation for each pair of (earlier, later).
pub fn observed(pairs: [(Context, Context)]) -> Sequence {
  var sequence = Sequence.new()
  for (earlier, later) in pairs { sequence.observe(earlier, later) }
  sequence
}
