// Handles one connection: it reads each request, and sends the reply.
import net
import tasks
import server/listener
import ./check_code { ShopKey }
import ./layout { Layout }
import ./marker { Marker }
import ./protocol { Request }

const max_line_size = 1024

// A long reply is sent in pieces of about this size, so a client that reads slowly holds little.
const piece_size = 16 << 10

pub const options: listener.Options = listener.Options {
  shutdown_timeout: 4s,
  limits: tasks.Limits { cpu: :per_slice(10s), memory: 1 << 20 },
  files_per_connection: 0,
  memory_per_connection: 256 << 10,
}

pub fn handle_connection(edit connection: listener.Connection, key: ShopKey) {
  loop {
    connection.mark_idle()  // A shutdown doesn't wait for a connection that is between requests.
    line = connection.read_line(max_line_size)
    request = protocol.parse_request(line) catch problem {
      connection.send(protocol.bad_request_line(problem))

      // The client may be speaking some other protocol.
      if problem is :unknown_command { return }
      continue
    }

    answer(edit connection, request, key)
  }
}

fn answer(edit connection: listener.Connection, request: Request, key: ShopKey) {
  printed = Marker(request.label, key)
  places = layout.lay_out(request.length, request.pitch, printed.width) catch refusal {
    return connection.send(protocol.refusal_line(refusal, printed))
  }

  send_markers(edit connection, places, printed)
}

fn send_markers(edit connection: listener.Connection, places: Layout, printed: Marker) {
  var piece = protocol.header_line(places.count, printed)
  for index in 0..places.count {
    if piece.size >= piece_size {
      connection.send(piece)
      piece.clear()
    }

    piece.add(protocol.marker_line(places.center(index), printed))
  }

  connection.send(piece)
}

// The listener calls this whenever a connection ends, unless handle_connection returned normally.
pub fn send_goodbye(socket: net.Conn, reason: listener.EndReason) {
  line = match reason {
    :full => protocol.error_line("busy", "the server is full, so try again later")
    :too_long => protocol.error_line("line_too_long", "a line is at most {max_line_size} bytes")
    :draining | :idle | :stopped(_) | :closed | :aborted => return
  }

  _ = Net.write(socket, line)
}
