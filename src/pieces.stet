// Sends a wire's markers in pieces, so that a machine which reads slowly holds little memory.
import server/listener
import ./marker { Marker }
import ./outgoing { Sent, send }
import ./placement { Placement }
import ./protocol
import ./reply_spec

// A piece is sent as soon as it has this many bytes.
const piece_size = 16 << 10

pub fn send_markers(
  edit connection: listener.Connection,
  places: Placement,
  printed: Marker,
  edit sent: Sent,
) {
  // However the reply is cut into pieces, it has every position once, in order.
  claim if succeeds {
    sent.bytes == old sent.bytes + reply_spec.markers(places, printed, places.count())
  }

  var piece = protocol.header_line(places.count(), printed)
  for index in 0..places.count() {
    invariant sent.bytes + piece.bytes
      == old sent.bytes + reply_spec.markers(places, printed, index)

    if piece.size >= piece_size {
      send(edit connection, piece, edit sent)
      piece.clear()
    }

    piece.add(protocol.marker_line(places.center(index), printed))
  }

  send(edit connection, piece, edit sent)
}
