// Handles one connection: it reads each request, and sends the reply.
import cores
import net
import tasks
import server/listener
import ./check_code { ShopKey }
import ./delivery
import ./layout
import ./marker { Marker }
import ./outgoing { Sent, max_backlog_size, send }
import ./placement { Placement }
import ./protocol { Request, max_line_size }
import ./reply_spec
import ./search

// A long reply is sent in pieces of about this size, so a client that reads slowly holds little.
const piece_size = 16 << 10

// Searching a wire that's this many pitches long takes about a millisecond.
const max_quick_pitches = 1000

// How soon a search is dropped after its machine has reset the connection.
const reset_check_interval = 250ms

// How long a machine may be silent, or leave a reply unread, such as for a change of reel.
const max_pause = 1h

pub const options: listener.Options = listener.Options {
  idle_timeout: max_pause,
  write_timeout: max_pause,
  shutdown_timeout: 4s,
  // A backlog takes up to three times its size while it grows.
  limits: tasks.Limits { cpu: :per_slice(10s), memory: 3 * max_backlog_size + (1 << 20) },
  // Otherwise a new machine would wait in line behind the long searches of other new ones.
  queues_new_callers: false,
  files_per_connection: 0,
  // The listener admits machines by this, and if they hold more, some are reset in mid-job. It's
  // for the moved centers of the longest wire (286 KB, at 4 bytes a marker), a piece of the reply,
  // the tasks' stacks, and 128 KB of backlog. README.md says what a larger backlog needs.
  memory_per_connection: 576 << 10,
}

type Next = read_on | close

// Answers a machine's requests, and then sees that the last replies reach it.
pub fn serve_machine(edit connection: listener.Connection, key: ShopKey) {
  handle_connection(edit connection, key) catch reason {
    if last_line_error(edit connection, reason) is some(error) {
      var sent = Sent.new()
      send(edit connection, error, edit sent)
      connection.mark_idle()
    }

    if reason is :closed | :idle | :too_long { delivery.finish(connection.socket, max_pause) }
    fail reason
  }

  connection.mark_idle()
  delivery.finish(connection.socket, max_pause)
}

// The error for a line that couldn't be read whole, if that's how the connection ended.
fn last_line_error(edit connection: listener.Connection, reason: listener.EndReason) -> Text? {
  too_long = protocol.closing_line(:line_too_long)
  if reason is :too_long { return too_long }
  if reason is not :closed { return none }

  // This fails if no line was begun, or if the listener closed a connection that began as HTTP.
  line = connection.read_some(max_line_size + "\r\n".size) catch _ { return none }
  if protocol.request_text(line) is none { return none }

  // The listener doesn't refuse a line that's one byte too long until it has seen the next byte.
  if (line.strip_suffix("\r") else line).size > max_line_size { return too_long }

  protocol.closing_line(:no_newline)
}

fn handle_connection(edit connection: listener.Connection, key: ShopKey) {
  // Each line is answered once, before the next is read.
  claim before respond(_, line, _, _) {
    respond.calls.size + 1 == listener.Connection.read_line.calls.size
      and last listener.Connection.read_line returned read
      and read == line
  }

  claim before listener.Connection.read_line(_, _) {
    respond.calls.size == listener.Connection.read_line.calls.size
      and respond never failed
      and respond never returned :close
  }

  // It goes on until a reply calls for closing, or the connection fails.
  claim if succeeds {
    last respond returned :close and respond.calls.size == listener.Connection.read_line.calls.size
  }

  claim if fails { listener.Connection.read_line failed _ or respond failed _ }

  // Nothing else is read, skipped or sent.
  claim never uses network except [listener.Connection.read_line, respond]
  claim never uses listener.Connection.skip except [listener.Connection.read_line]

  loop {
    connection.mark_idle()  // A shutdown doesn't wait for a connection that is between requests.
    line = connection.read_line(max_line_size)
    var sent = Sent.new()
    if respond(edit connection, line, key, edit sent) is :close { return }
  }
}

fn respond(
  edit connection: listener.Connection,
  line: [u8],
  key: ShopKey,
  edit sent: Sent,
) -> Next {
  // What's sent is the reply to this line, all of it and nothing more, unless a send fails
  // or the connection is given up during a long search.
  claim if succeeds { sent.bytes == old sent.bytes + reply_spec.reply(line, key) }

  // The rest of a job is given up only at a line whose first word isn't MARK.
  claim if succeeds {
    (result is :close)
      == (reply_spec.content(line).word_list().first() is some(word) and word != "MARK".bytes)
  }

  claim fails == (send failed _ or place_off_core_if_slow failed listener.EndReason(_))
  claim never uses network except [send, Net.peek]

  // Nothing is sent off the record.
  claim Sent.new never called

  text = protocol.request_text(line) else return :read_on
  request = protocol.parse_request(text) catch problem {
    send(edit connection, protocol.bad_request_line(problem), edit sent)

    // The client may be speaking some other protocol.
    return if problem is :unknown_command { :close } else { :read_on }
  }

  answer(edit connection, request, key, edit sent)
  :read_on
}

fn answer(edit connection: listener.Connection, request: Request, key: ShopKey, edit sent: Sent) {
  claim if succeeds {
    sent.bytes == old sent.bytes + reply_spec.answer(request, key)
  }

  printed = Marker(request.label, key)
  wire = request.wire(printed)
  places = place_off_core_if_slow(wire, connection.socket) catch layout.Refusal(refusal) {
    return send(edit connection, protocol.refusal_line(refusal, printed), edit sent)
  }

  send_markers(edit connection, places, printed, edit sent)
}

// A long search runs on a helper thread, so that it doesn't hold up other machines. Any other wire
// is placed here, so that it doesn't wait in line behind those.
fn place_off_core_if_slow(wire: search.Wire, socket: net.Conn) -> Placement {
  claim if succeeds { placement.place(wire) returns places and result == places }
  claim if fails layout.Refusal(refusal) { placement.place(wire) fails refusal }
  claim if fails listener.EndReason(_) { wire.zones.size > 0 and wire.length > 1000 * wire.pitch }

  is_quick = wire.zones.is_empty() or wire.length <= max_quick_pitches * wire.pitch
  if is_quick { return placement.place(wire) }

  // There's no result if the machine has gone, or if a shutdown runs out of time.
  tasks.cancel_when(() => cores.compute(() => placement.place(wire)), () => wait_for_reset(socket))
    else fail listener.EndReason.aborted
}

// Returns once the connection is broken, or this task is canceled. It has to look again and again,
// since the waits for a close also end when a machine has only closed its sending side.
fn wait_for_reset(socket: net.Conn) {
  while Net.peek(socket) is not :broken and tasks.sleep(reset_check_interval) is :woke {}
}

fn send_markers(
  edit connection: listener.Connection,
  places: Placement,
  printed: Marker,
  edit sent: Sent,
) {
  // However the reply is cut into pieces, it has every position once, in order.
  claim if succeeds {
    sent.bytes == old sent.bytes + reply_spec.markers(places, printed, places.count())
  }

  var piece = protocol.header_line(places.count(), printed)
  for index in 0..places.count() {
    invariant sent.bytes + piece.bytes
      == old sent.bytes + reply_spec.markers(places, printed, index)

    if piece.size >= piece_size {
      send(edit connection, piece, edit sent)
      piece.clear()
    }

    piece.add(protocol.marker_line(places.center(index), printed))
  }

  send(edit connection, piece, edit sent)
}

// The listener calls this whenever a connection ends, unless serve_machine returned normally.
pub fn send_goodbye(socket: net.Conn, reason: listener.EndReason) {
  line = match reason {
    :full => protocol.closing_line(:busy)
    :too_long | :draining | :idle | :stopped(_) | :closed | :aborted => return
  }

  _ = Net.write(socket, line)
}
