// The positions that each marker of a layout may take, from the last marker to the first.
//
// Away from any zone, a marker's positions are those of the next, a pitch nearer the start. Such a
// run of markers shares one set, so a wire with 70,000 markers needs only a few sets.
import ./positions { Positions, Span, covers, is_as_near }
import ./wire { Distance, max_distance }

pub type Choices { pitch: Distance, runs: List<Run> = [], pub readonly count: Count = 0 }
  claim every run in @runs { run.markers_after < @count }

type Count = Int where 0 <= it <= max_distance

// `spans` are the positions for the marker that has `markers_after` others after it.
type Run { markers_after: Count, spans: Positions }

// Whether the marker that has `markers_after` others after it may be at this position.
pub spec fn Choices.allows(self, markers_after: Int, at: Int) -> Bool {
  opaque

  @runs.last_where(run => run.markers_after <= markers_after) is some(run)
    and covers(run.spans, at + (markers_after - run.markers_after) * @pitch)
}

pub fn Choices.new(pitch: Distance) -> Choices { Choices { pitch } }

// Adds the positions for one more marker, before all the others.
pub fn Choices.push(edit self, spans: [Span]) {
  require @count < max_distance

  claim @count == old @count + 1
  claim every at: Int { @allows(old @count, at) == covers(spans, at) }
  claim every earlier in 0..old @count {
    every at: Int { @allows(earlier, at) == (old self).allows(earlier, at) }
  }

  continues_run = @runs.last() is some(run)
    and is_shifted(run.spans, spans, (@count - run.markers_after) * @pitch)

  if not continues_run { @runs.push(Run { markers_after: @count, spans }) }
  @count += 1
}

fn is_shifted(later: [Span], earlier: [Span], distance: Int) -> Bool {
  claim if result {
    every at: Int { covers(earlier, at) == covers(later, at + distance) }
  }

  if later.size != earlier.size { return false }
  for i, span in later {
    if span.low - earlier[i].low != distance or span.high - earlier[i].high != distance {
      return false
    }
  }

  true
}

// Of one marker's positions from `low` to `high`, returns the one that's nearest to `aim`, or the
// lower of two that tie.
pub fn Choices.nearest(self, markers_after: Int, low: Int, high: Int, aim: Int) -> Int? {
  require 0 <= markers_after < @count
  require 0 <= low <= 2 * max_distance, 0 <= high <= 2 * max_distance, 0 <= aim <= max_distance

  claim if result is some(best) { @allows(markers_after, best) and low <= best <= high }
  claim every at in low..=high {
    if @allows(markers_after, at) { result is some(best) and is_as_near(best, at, aim) }
  }

  run = try @runs.last_where(run => run.markers_after <= markers_after)
  shift = (markers_after - run.markers_after) * @pitch
  allowed = positions.within(run.spans, low + shift, high + shift)
  (try positions.nearest(allowed, aim + shift)) - shift
}
