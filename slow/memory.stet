// Tries 200 machines that each ask for four of the longest wires with zones, and 200 machines with
// a planner, in as much memory as README.md says is enough.
//
//     stet build && PROGRAM=tmp/main PORT=9100 stet run slow/memory.stet
import net
import tasks
import ../test/built_server
import ../test/machines { largest_reel, reel, try_200_machines, try_a_planner }

// The planner begins once the machines' replies are waiting.
fn try_200_machines_and_a_planner(port: net.Port) {
  (served, _) = tasks.all(
    () => try_200_machines(port, largest_reel, 8s),
    () => {
      _ = tasks.sleep(5s)
      try_a_planner(port)
    },
  )
  if served < 200 { panic("256 MB wasn't enough") }
}

fn main() {
  server = built_server.start(memory: "256M")
  if try_200_machines(server.port, reel.repeat(4), 10s) < 200 { panic("256 MB wasn't enough") }
  try_200_machines_and_a_planner(server.port)
  server.stop()

  Console.print("every machine got all of its replies")
}
