// Tries 200 machines that each ask for four of the longest wires with zones, with as much memory as
// README.md says is enough.
//
//     stet build && PROGRAM=tmp/main PORT=9100 stet run slow/memory.stet
import ../test/machines { reel, try_200_machines, with_server }

fn main() {
  with_server("256M", port => {
    if try_200_machines(port, reel.repeat(4), 10s) < 200 { panic("256 MB wasn't enough") }
  })

  Console.print("every machine got all of its replies")
}
