// Tries machines that pause for eight minutes, on real sockets. That's longer than Linux goes on
// delivering after a close, which no simulated test can show.
//
//     stet build && PROGRAM=tmp/main PORT=9100 stet run slow/pause.stet
import net
import tasks
import ../test/built_server

const request = "MARK W101 1000 400\n"
const reply = "OK 4 18.0\n34.0 W101 F8D19\n344.7 W101 F8D19\n655.4 W101 F8D19\n966.0 W101 F8D19\n"

// What follows a job's requests, and the error that it gets. A machine closes its sending side
// unless that error closes the connection anyway.
const endings: List<(Text, Text)> = [
  ("", ""),
  ("MARK", "ERR no_newline the last line has no newline\n"),
  ("HELLO\n", "ERR unknown_command expected MARK LABEL LENGTH PITCH\n"),
  ("x".repeat(2000), "ERR line_too_long a line is at most 1024 bytes\n"),
]

fn try_a_pause(port: net.Port, wire_count: Int, ending: Str, error: Str) {
  cutter = net.connect("127.0.0.1", port)
  if Net.write(cutter, request.repeat(wire_count) + ending) is not :sent { panic("couldn't ask") }
  if ending is "" | "MARK" { Net.shutdown(cutter) }

  if tasks.sleep(8m) is not :woke { panic("the pause was cut short") }

  var received = List<u8>()
  while Net.read(cutter, edit received, 1 << 20) is :ok(_) {}
  if received.utf8_lossy() != reply.repeat(wire_count) + error {
    panic("a job of {wire_count} wires got only {received.size} bytes, or wrong ones")
  }
}

fn main() {
  server = built_server.start()
  port = server.port

  // The replies wait in the machine's system, in the server's system too, and in the server itself.
  _ = tasks.map([100, 3000, 100_000], wire_count => {
    _ = tasks.map(endings, ((ending, error)) => try_a_pause(port, wire_count, ending, error))
  })

  server.stop()
  Console.print("every machine got all of its replies")
}
