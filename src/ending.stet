// Ends a connection: it sends any last error, and sees that the last replies reach the machine.
import net
import server/listener
import ./delivery
import ./listening { max_pause }
import ./outgoing { Sent, send }
import ./protocol { ClosingError, max_line_size }

// `failure` is why no more requests could be answered, or none if a reply called for closing.
pub fn finish(edit connection: listener.Connection, failure: listener.EndReason?) {
  if failure is some(reason) {
    if not is_worth_waiting(reason) { return }

    if last_line_error(edit connection, reason) is some(error) {
      var sent = Sent.new()
      send(edit connection, protocol.closing_line(error), edit sent)
    }
  }

  connection.mark_idle()  // The replies are complete, so the listener has no cause to reset.
  delivery.finish(connection.socket, max_pause)
}

// Whether the machine may still read its last replies, and the server can stay for that.
table is_worth_waiting(reason: listener.EndReason) -> Bool {
  :closed or :idle or :too_long                 => true
  :full or :draining or :stopped(_) or :aborted => false
}

// The error for a line that couldn't be read whole, if that's how the connection ended.
fn last_line_error(
  edit connection: listener.Connection,
  reason: listener.EndReason,
) -> ClosingError? {
  cut_off_size = if reason is :closed { read_cut_off_line(edit connection).size } else { 0 }

  // The listener doesn't refuse a line that's one byte too long until it has seen the next byte.
  if reason is :too_long or cut_off_size > max_line_size { return :line_too_long }
  if cut_off_size > 0 { :no_newline } else { none }
}

// Returns the line that a machine was in when it closed its sending side, without any final CR.
// It's empty if that line is blank.
fn read_cut_off_line(edit connection: listener.Connection) -> List<u8> {
  // This fails if no line was begun, or if the listener closed a connection that began as HTTP.
  line = connection.read_some(max_line_size + "\r\n".size) catch _ { return [] }
  if protocol.request_text(line) is none { return [] }

  line.strip_suffix("\r") else line
}

// The listener calls this last, unless `talk.serve_machine` returned normally. It's the only way to
// reach a machine that wasn't let in.
pub fn send_goodbye(socket: net.Conn, reason: listener.EndReason) {
  match reason {
    :full => _ = Net.write(socket, protocol.closing_line(:busy))
    :too_long | :draining | :idle | :stopped(_) | :closed | :aborted => {}
  }
}
