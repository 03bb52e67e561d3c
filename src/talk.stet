// Handles one connection: it reads each request, and sends the reply.
import server/listener
import ./check_code { ShopKey }
import ./ending
import ./layout
import ./long_search { place_unless_machine_goes }
import ./marker { Marker }
import ./outgoing { Sent, send }
import ./pieces
import ./protocol { Request, max_line_size }
import ./reply_spec

type Next = read_on | close

// Answers a machine's requests, and then ends its connection.
pub fn serve_machine(edit connection: listener.Connection, key: ShopKey) {
  var failure: listener.EndReason? = none
  answer_requests(edit connection, key) catch reason { failure = reason }
  ending.finish(edit connection, failure)

  if failure is some(reason) { fail reason }
}

// Returns when a reply calls for closing the connection, and fails if it ends in any other way.
fn answer_requests(edit connection: listener.Connection, key: ShopKey) {
  // Each line is answered once, before the next is read.
  claim before respond(_, line, _, _) {
    respond.calls.size + 1 == listener.Connection.read_line.calls.size
      and last listener.Connection.read_line returned read
      and read == line
  }

  claim before listener.Connection.read_line(_, _) {
    respond.calls.size == listener.Connection.read_line.calls.size
      and respond never failed
      and respond never returned :close
  }

  // It goes on until a reply calls for closing, or the connection fails.
  claim if succeeds {
    last respond returned :close and respond.calls.size == listener.Connection.read_line.calls.size
  }

  claim if fails { listener.Connection.read_line failed _ or respond failed _ }

  // Nothing else is read, skipped or sent.
  claim never uses network except [listener.Connection.read_line, respond]
  claim never uses listener.Connection.skip except [listener.Connection.read_line]

  loop {
    connection.mark_idle()  // A shutdown doesn't wait for a connection that is between requests.
    line = connection.read_line(max_line_size)
    var sent = Sent.new()
    if respond(edit connection, line, key, edit sent) is :close { return }
  }
}

fn respond(
  edit connection: listener.Connection,
  line: [u8],
  key: ShopKey,
  edit sent: Sent,
) -> Next {
  // What's sent is the reply to this line, all of it and nothing more, unless a send fails
  // or the connection is given up during a long search.
  claim if succeeds { sent.bytes == old sent.bytes + reply_spec.reply(line, key) }

  // The rest of a job is given up only at a line whose first word isn't MARK.
  claim if succeeds {
    (result is :close)
      == (reply_spec.content(line).word_list().first() is some(word) and word != "MARK".bytes)
  }

  claim fails == (send failed _ or place_unless_machine_goes failed listener.EndReason(_))
  claim never uses network except [send, Net.peek]

  // Nothing is sent off the record.
  claim Sent.new never called

  text = protocol.request_text(line) else return :read_on
  request = protocol.parse_request(text) catch problem {
    send(edit connection, protocol.bad_request_line(problem), edit sent)

    // The client may be speaking some other protocol.
    return if problem is :unknown_command { :close } else { :read_on }
  }

  answer(edit connection, request, key, edit sent)
  :read_on
}

fn answer(edit connection: listener.Connection, request: Request, key: ShopKey, edit sent: Sent) {
  claim if succeeds {
    sent.bytes == old sent.bytes + reply_spec.answer(request, key)
  }

  printed = Marker(request.label, key)
  wire = request.wire(printed)
  places = place_unless_machine_goes(wire, connection.socket) catch layout.Refusal(refusal) {
    return send(edit connection, protocol.refusal_line(refusal, printed), edit sent)
  }

  pieces.send_markers(edit connection, places, printed, edit sent)
}
