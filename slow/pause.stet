// Tries machines that pause for eight minutes, on real sockets. That's longer than Linux goes on
// delivering after a close, which no simulated test can show.
//
//     stet build && PROGRAM=tmp/main PORT=9100 stet run slow/pause.stet
import net
import tasks
import ../test/built_server
import ../test/client
import ../test/samples {
  meter_reply, meter_request, no_newline_line, too_long_line, unknown_command_line,
}

const overlong_line = "x".repeat(2000)

// How a job ends. A machine closes its sending side unless the error closes the connection anyway.
table Ending      | last_bytes: Str | stops_sending: Bool | error: Str {
  whole_job       | ""              | true                | ""
  cut_off         | "MARK"          | true                | no_newline_line
  unknown_command | "HELLO\n"       | false               | unknown_command_line
  too_long        | overlong_line   | false               | too_long_line
}

fn try_a_pause(port: net.Port, wire_count: Int, ending: Ending) {
  cutter = client.connect(port)
  client.write(cutter, meter_request.repeat(wire_count) + ending.last_bytes)
  if ending.stops_sending { Net.shutdown(cutter) }

  if tasks.sleep(8m) is not :woke { panic("the pause was cut short") }

  received = client.read_to_end(cutter)
  if received != meter_reply.repeat(wire_count) + ending.error {
    panic("a job of {wire_count} wires got only {received.size} bytes, or wrong ones")
  }
}

fn main() {
  server = built_server.start()

  // The replies wait in the machine's system, in the server's system too, and in the server itself.
  _ = tasks.map([100, 3000, 100_000], wire_count => {
    _ = tasks.map(Ending.all, ending => try_a_pause(server.port, wire_count, ending))
  })

  server.stop()
  Console.print("every machine got all of its replies")
}
