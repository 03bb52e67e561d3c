// A wire to be marked. Every measurement is in tenths of a millimeter.
import ./marker { Width }

pub const tenths_per_mm = 10
pub const max_distance_mm = 1_000_000
pub const max_distance = max_distance_mm * tenths_per_mm

// A wire's length, or a pitch.
pub type Distance = Int where 0 < it <= max_distance and it % 2 == 0

// A stretch of the wire that no marker may cover, though one may touch it.
pub data Zone { from: Int, to: Int } where 0 <= from < to <= max_distance

// `width` is that of the wire's marker.
pub data Wire { length: Distance, pitch: Distance, width: Width, zones: List<Zone> }
