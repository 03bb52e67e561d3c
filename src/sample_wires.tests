// Builds wires for the tests of the layout.
import ./marker { Width }
import ./wire { Wire, Zone }

// Takes millimeters, and a marker that's 18 mm wide unless `width` gives tenths.
pub fn wire_from_mm(length: Int, pitch: Int, zones: [(Int, Int)], width: Width = 180) -> Wire {
  Wire {
    length: 10 * length,
    pitch: 10 * pitch,
    width,
    zones: zones.map(((from, to)) => Zone { from: 10 * from, to: 10 * to }),
  }
}
