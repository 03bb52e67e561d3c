// Tries the built server with more machines than its memory has room for, and with a planner. A
// simulated server has no memory limit, so only this can show that no machine is reset in mid-job.
import net
import ./machines { job_of_size, largest_reel, reel, try_200_machines, try_a_planner, with_server }

// However many are let in, they all fit when each holds the most that it can at the same time.
fn try_a_full_server(port: net.Port) {
  for job in [job_of_size(0), job_of_size(128 << 10) + largest_reel] {
    if try_200_machines(port, job, 2s) == 0 { panic("no machine was served") }
  }
}

fn main() {
  with_server("16M", port => try_a_full_server(port))
  with_server("64M", port => {
    try_a_full_server(port)
    if try_200_machines(port, reel.repeat(4), 10s) == 0 { panic("no machine was served") }
    try_a_planner(port)
  })
}
