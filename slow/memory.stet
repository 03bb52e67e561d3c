// Tries 200 machines that each ask for four of the longest wires with zones, and 200 machines with
// a planner, in as much memory as README.md says is enough.
//
//     stet build && PROGRAM=tmp/main PORT=9100 stet run slow/memory.stet
import net
import tasks
import ../test/built_server
import ../test/machines { try_200_machines, try_a_planner }
import ../test/samples { longest_search_request, most_memory_request }

// The planner begins once the machines' replies are waiting.
fn try_200_machines_and_a_planner(port: net.Port) {
  (served, _) = tasks.all(
    () => try_200_machines(port, most_memory_request, 8s),
    () => {
      _ = tasks.sleep(5s)
      try_a_planner(port)
    },
  )
  if served < 200 { panic("256 MB wasn't enough") }
}

fn main() {
  server = built_server.start(memory: "256M")
  long_searches = longest_search_request.repeat(4)
  if try_200_machines(server.port, long_searches, 10s) < 200 { panic("256 MB wasn't enough") }
  try_200_machines_and_a_planner(server.port)
  server.stop()

  Console.print("every machine got all of its replies")
}
