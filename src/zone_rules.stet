// What README.md says of a layout with zones, in tenths of a millimeter. Only claims use this.
//
// It spells out the 75 mm, as `wanted_bare` does the 25 mm, so that a slip in a constant can't
// change it too.
import ./layout { Layout, wanted_bare }
import ./positions { is_as_near }
import ./wire { Wire }

// A marker here lies wholly on the wire, and none of it is inside any zone.
pub spec fn is_clear(wire: Wire, center: Int) -> Bool {
  (left, right) = (center - wire.width / 2, center + wire.width / 2)
  0 <= left
    and right <= wire.length
    and every zone in wire.zones { right <= zone.from or zone.to <= left }
}

// The second marker doesn't overlap the first, and is no farther from it than the pitch.
pub spec fn can_follow(wire: Wire, center: Int, next: Int) -> Bool {
  wire.width <= next - center <= wire.pitch
}

pub spec fn is_valid(wire: Wire, centers: [u32]) -> Bool {
  centers.size >= 2
    and (every i in 0..centers.size { is_clear(wire, centers[i]) })
    and (every i in 1..centers.size { can_follow(wire, centers[i - 1], centers[i]) })
    and centers[0] + wire.width / 2 <= 750
    and centers[centers.size - 1] - wire.width / 2 >= wire.length - 750
}

pub spec fn is_start_bare(wire: Wire, centers: [u32]) -> Bool {
  centers.size >= 1 and centers[0] - wire.width / 2 >= wanted_bare(wire.width)
}

pub spec fn is_end_bare(wire: Wire, centers: [u32]) -> Bool {
  centers.size >= 1
    and centers[centers.size - 1] + wire.width / 2 <= wire.length - wanted_bare(wire.width)
}

// One of `count` centers that are spread evenly from the plain layout's first center to its last,
// with the longer steps first.
pub spec fn aim(plain: Layout, count: Int, index: Int) -> Int {
  require plain.count >= 1, count >= 2

  span = plain.center(plain.count - 1) - plain.center(0)
  plain.center(0) + index * (span / (count - 1)) + min(index, span % (count - 1))
}

// At the first marker where two layouts differ, ours is nearer its aim, or ties and is nearer the
// start.
pub spec fn is_nearest(plain: Layout, ours: [u32], other: [u32]) -> Bool {
  require plain.count >= 1, ours.size >= 2, other.size == ours.size

  every i in 0..ours.size {
    if every earlier in 0..i { ours[earlier] == other[earlier] } {
      is_as_near(ours[i], other[i], aim(plain, ours.size, i))
    }
  }
}

// Of two valid layouts, the order of preference doesn't put the other before ours.
pub spec fn is_preferred(wire: Wire, plain: Layout, ours: [u32], other: [u32]) -> Bool {
  require plain.count >= 1, ours.size >= 2

  if ours.size != other.size { return ours.size < other.size }
  if is_start_bare(wire, ours) != is_start_bare(wire, other) { return is_start_bare(wire, ours) }
  if is_end_bare(wire, ours) != is_end_bare(wire, other) { return is_end_bare(wire, ours) }
  is_nearest(plain, ours, other)
}
