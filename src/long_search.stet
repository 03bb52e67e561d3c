// Keeps a long search from holding up other machines, and drops it if its own machine has gone.
import cores
import net
import tasks
import server/listener
import ./layout
import ./placement { Placement }
import ./wire { Wire }

// Searching a wire that's this many pitches long takes about a millisecond.
const max_quick_pitches = 1000

// How soon a search is dropped after its machine has reset the connection.
const reset_check_interval = 250ms

// A long search runs on a helper thread, and fails with `:aborted` if its machine resets the
// connection meanwhile. Any other wire is placed at once, so that it doesn't wait behind those.
pub fn place_unless_machine_goes(wire: Wire, socket: net.Conn) -> Placement {
  claim if succeeds { placement.place(wire) returns places and result == places }
  claim if fails layout.Refusal(refusal) { placement.place(wire) fails refusal }
  claim if fails listener.EndReason(_) { wire.zones.size > 0 and wire.length > 1000 * wire.pitch }

  is_quick = wire.zones.is_empty() or wire.length <= max_quick_pitches * wire.pitch
  if is_quick { return placement.place(wire) }

  // There's no result if the machine has gone, or if a shutdown runs out of time.
  tasks.cancel_when(() => cores.compute(() => placement.place(wire)), () => wait_for_reset(socket))
    else fail listener.EndReason.aborted
}

// Returns once the connection is broken, or this task is canceled. It has to look again and again,
// since the waits for a close also end when a machine has only closed its sending side.
fn wait_for_reset(socket: net.Conn) {
  while Net.peek(socket) is not :broken and tasks.sleep(reset_check_interval) is :woke {}
}
