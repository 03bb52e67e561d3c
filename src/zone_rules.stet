// What README.md says of a layout with zones, in tenths of a millimeter. Only claims use this.
//
// It spells out the 75 mm and the 25 mm, so that a slip in a constant can't change it too.
import ./search { Wire }

// A marker here lies wholly on the wire, and none of it is inside any zone.
pub spec fn is_clear(wire: Wire, center: Int) -> Bool {
  (left, right) = (center - wire.width / 2, center + wire.width / 2)
  0 <= left
    and right <= wire.length
    and every zone in wire.zones { right <= zone.from or zone.to <= left }
}

// The second marker doesn't overlap the first, and is no farther from it than the pitch.
pub spec fn can_follow(wire: Wire, center: Int, next: Int) -> Bool {
  wire.width <= next - center <= wire.pitch
}

pub spec fn is_valid(wire: Wire, centers: [u32]) -> Bool {
  centers.size >= 2
    and (every i in 0..centers.size { is_clear(wire, centers[i]) })
    and (every i in 1..centers.size { can_follow(wire, centers[i - 1], centers[i]) })
    and centers[0] + wire.width / 2 <= 750
    and centers[centers.size - 1] - wire.width / 2 >= wire.length - 750
}
