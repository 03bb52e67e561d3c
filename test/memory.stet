// Tries the built server with more machines than its memory has room for, and with as much memory
// as README.md says is enough. A simulated server has no memory limit, so only this can show that
// no machine is reset in mid-job.
import net
import tasks
import ./machines { is_served, largest_reel, reel, replies_alone, try_200_machines, with_server }

const short_request = "MARK W101 35 400".pad_end(127) + "\n"
const short_reply = "OK 1 18.0\n17.5 W101 F8D19\n"

// The short wires pile up in the server, behind the largest reply.
fn job_of(wire_count: Int) -> Text { largest_reel + short_request.repeat(wire_count) }

// However many are let in, they all fit when each holds the most that it can at the same time.
fn try_a_full_server(port: net.Port) {
  for job in [job_of(0), job_of((128 << 10) / short_request.size) + largest_reel] {
    if try_200_machines(port, job, 2s) == 0 { panic("no machine was served") }
  }
}

fn try_a_planner(port: net.Port) {
  wire_count = (8 << 20) / short_request.size - 1
  replies = concat([replies_alone(port, largest_reel), short_reply.repeat(wire_count)])
  if not is_served(port, job_of(wire_count), 0s, replies) { panic("a planner was turned away") }
}

// The planner begins once the machines' replies are waiting.
fn try_200_machines_and_a_planner(port: net.Port) {
  (served, _) = tasks.all(
    () => try_200_machines(port, largest_reel, 8s),
    () => {
      _ = tasks.sleep(5s)
      try_a_planner(port)
    },
  )
  if served < 200 { panic("256 MB wasn't enough") }
}

fn main() {
  with_server("16M", port => try_a_full_server(port))
  with_server("64M", port => {
    try_a_full_server(port)
    if try_200_machines(port, reel.repeat(4), 10s) == 0 { panic("no machine was served") }
    try_a_planner(port)
  })

  with_server("256M", port => try_200_machines_and_a_planner(port))
}
