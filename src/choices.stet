// The positions that each marker of a layout may take, from the last marker to the first.
//
// Away from any zone, a marker's positions are those of the next, a pitch nearer the start. Such a
// run of markers shares one set, so a wire with 70,000 markers needs only a few sets.
import ./layout { Distance }
import ./positions { Positions, Span }

pub type Choices { pitch: Distance, runs: List<Run> = [], pub readonly count: Size = 0 }

// `spans` are the positions for the marker that has `markers_after` others after it.
type Run { markers_after: Size, spans: Positions }

pub fn Choices.new(pitch: Distance) -> Choices { Choices { pitch } }

// Adds the positions for one more marker, before all the others.
pub fn Choices.push(edit self, spans: [Span]) {
  continues_run = @runs.last() is some(run)
    and is_shifted(run.spans, spans, (@count - run.markers_after) * @pitch)

  if not continues_run { @runs.push(Run { markers_after: @count, spans }) }
  @count += 1
}

fn is_shifted(later: [Span], earlier: [Span], distance: Int) -> Bool {
  if later.size != earlier.size { return false }
  for i, span in later {
    if span.low - earlier[i].low != distance or span.high - earlier[i].high != distance {
      return false
    }
  }

  true
}

// Of one marker's positions from `low` to `high`, returns the one that's nearest to `aim`, or the
// lower of two that tie.
pub fn Choices.nearest(self, markers_after: Int, low: Int, high: Int, aim: Int) -> Int? {
  require 0 <= markers_after < @count

  run = try @runs.last_where(run => run.markers_after <= markers_after)
  shift = (markers_after - run.markers_after) * @pitch
  allowed = positions.within(run.spans, low + shift, high + shift)
  (try positions.nearest(allowed, aim + shift)) - shift
}
