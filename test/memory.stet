// Tries the built server with more machines than its memory has room for, and with a planner. A
// simulated server has no memory limit, so only this can show that no machine is reset in mid-job.
import net
import ./built_server
import ./machines { job_of_size, try_200_machines, try_a_planner }
import ./samples { longest_search_request, most_memory_request }

// However many are let in, they all fit when each holds the most that it can at the same time.
fn try_a_full_server(port: net.Port) {
  for job in [job_of_size(0), job_of_size(128 << 10) + most_memory_request] {
    if try_200_machines(port, job, 2s) == 0 { panic("no machine was served") }
  }
}

fn main() {
  smallest = built_server.start(memory: "16M")
  try_a_full_server(smallest.port)
  smallest.stop()

  server = built_server.start(memory: "64M")
  try_a_full_server(server.port)
  long_searches = longest_search_request.repeat(4)
  if try_200_machines(server.port, long_searches, 10s) == 0 { panic("no machine was served") }
  try_a_planner(server.port)
  server.stop()
}
