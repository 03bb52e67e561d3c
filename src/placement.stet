// Decides where the markers go on a wire that may have zones, or refuses it.
import ./layout { Layout, Refusal }
import ./search { Wire, Zone }

// The plain layout, or the centers of markers that had to give way to zones.
pub type Placement = plain(Layout) | moved(List<u32>)

pub fn Placement.count(self) -> Int {
  match self {
    :plain(even) => even.count
    :moved(centers) => centers.size
  }
}

// Returns the distance from the start of the wire to the center of a marker.
pub fn Placement.center(self, index: Int) -> Int {
  require 0 <= index < @count()

  match self {
    :plain(even) => even.center(index)
    :moved(centers) => centers[index]
  }
}

pub fn place(wire: Wire) -> Placement {
  plain = layout.lay_out(wire.length, wire.pitch, wire.width)
  if not wire.zones.any(zone => has_marker_in(plain, wire.width, zone)) { return :plain(plain) }

  // A short wire's one marker has to be centered.
  if plain.count == 1 { fail Refusal.no_room }

  :moved(search.best_centers(wire, plain) else fail Refusal.no_room)
}

fn has_marker_in(plain: Layout, width: layout.Width, zone: Zone) -> Bool {
  for index in 0..plain.count {
    if zone.from - width / 2 < plain.center(index) < zone.to + width / 2 { return true }
  }

  false
}
