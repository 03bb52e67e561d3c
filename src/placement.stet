// Decides where the markers go on a wire that may have zones, or refuses it.
import ./layout { Layout, Refusal, is_too_short_for_two }
import ./marker { Width }
import ./search
import ./wire { Wire, Zone }
import ./zone_rules { is_clear, is_preferred, is_valid }

// The plain layout, or the centers of markers that had to give way to zones.
pub type Placement = plain(Layout) | moved(List<u32>)

pub fn Placement.count(self) -> Int {
  match self {
    :plain(even) => even.count
    :moved(centers) => centers.size
  }
}

// Returns the distance from the start of the wire to the center of a marker.
pub fn Placement.center(self, index: Int) -> Int {
  require 0 <= index < @count()

  match self {
    :plain(even) => even.center(index)
    :moved(centers) => centers[index]
  }
}

// What a reply reads from a placement is the layout that was chosen.
pub proof fn reads_as_chosen(places: Placement, index: Int) {
  require 0 <= index < places.count()

  claim if places is :plain(even) {
    places.count() == even.count and places.center(index) == even.center(index)
  }

  claim if places is :moved(centers) {
    places.count() == centers.size and places.center(index) == centers[index]
  }
}

pub fn place(wire: Wire) -> Placement {
  spec half = wire.width / 2
  spec is_short = is_too_short_for_two(wire.length, wire.width)

  // No part of a marker is inside a zone.
  claim if succeeds {
    every i in 0..result.count() {
      every zone in wire.zones {
        result.center(i) + half <= zone.from or zone.to <= result.center(i) - half
      }
    }
  }

  // A wire that's too short for two markers gets exactly one, centered. Any other gets more.
  claim if succeeds {
    if is_short {
      result.count() == 1 and 2 * result.center(0) == wire.length
    } else {
      result.count() >= 2
    }
  }

  // A whole marker lies within 75 mm of each end, and the next is never farther than the pitch.
  claim if succeeds { result.center(0) + half <= 750 }
  claim if succeeds {
    result.center(result.count() - 1) - half >= wire.length - 750
  }

  claim if succeeds {
    every i in 1..result.count() { result.center(i) - result.center(i - 1) <= wire.pitch }
  }

  // No marker hangs off the wire, or is printed over an earlier one.
  claim if succeeds {
    every i in 0..result.count() { half <= result.center(i) <= wire.length - half }
  }

  claim if succeeds {
    every i in 0..result.count() {
      every earlier in 0..i { result.center(earlier) + wire.width <= result.center(i) }
    }
  }

  // A wire that can be marked is never refused.
  claim if is_short and is_clear(wire, wire.length / 2) { succeeds }
  claim if not is_short {
    every centers: List<u32> {
      if is_valid(wire, centers) { succeeds }
    }
  }

  // The plain layout stands if it's clear, and so does a plain refusal. Any other refusal is
  // no_room.
  claim if layout.lay_out(wire.length, wire.pitch, wire.width) returns even {
    if every i in 0..even.count { is_clear(wire, even.center(i)) } {
      succeeds and result == :plain(even)
    } else {
      fails :no_room or (succeeds and result is :moved(_))
    }
  }

  claim if layout.lay_out(wire.length, wire.pitch, wire.width) fails refusal { fails refusal }

  // Markers that move take the valid layout that comes first in the order of preference.
  claim if succeeds and result is :moved(centers) {
    is_valid(wire, centers) and every other: List<u32> {
      if is_valid(wire, other) {
        is_preferred(wire, layout.lay_out(wire.length, wire.pitch, wire.width), centers, other)
      }
    }
  }

  claim never panics
  claim terminates

  // A wire that has a valid layout has a plain one too.
  prove every centers: List<u32> {
    if is_valid(wire, centers) {
      layout.can_span(wire.length, wire.pitch, wire.width, centers.size)
    }
  } by {
    steps_add_up(wire, centers, centers.size - 1)
  }

  plain = layout.lay_out(wire.length, wire.pitch, wire.width)
  if not wire.zones.any(zone => has_marker_in(plain, wire.width, zone)) { return :plain(plain) }

  // A short wire's one marker has to be centered.
  if plain.count == 1 { fail Refusal.no_room }

  :moved(search.best_centers(wire, plain) else fail Refusal.no_room)
}

proof fn steps_add_up(wire: Wire, centers: [u32], steps: Int) {
  require is_valid(wire, centers), 0 <= steps < centers.size
  decreases steps

  claim steps * wire.width <= centers[steps] - centers[0] <= steps * wire.pitch

  if steps > 0 { steps_add_up(wire, centers, steps - 1) }
}

fn has_marker_in(plain: Layout, width: Width, zone: Zone) -> Bool {
  for index in 0..plain.count {
    if zone.from - width / 2 < plain.center(index) < zone.to + width / 2 { return true }
  }

  false
}
