// Runs machines against the built server, for the scripts that try its memory.
import net
import tasks
import ./client
import ./samples { busy_line, most_memory_request, short_reply, short_request }

const padded_request = short_request.trim_end().pad_end(127) + "\n"

// Up to that many bytes of short wires, which pile up in the server behind the largest reply.
pub fn job_of_size(size: Int) -> Text {
  most_memory_request + padded_request.repeat(size / padded_request.size)
}

// Writes a job, pauses, and then reads to the end.
fn run_job(port: net.Port, job: Str, pause: Duration, on_piece: fn([u8])) {
  machine = client.connect(port)
  _ = Net.write(machine, job)  // A busy server may not take it all. The replies show which it was.
  Net.shutdown(machine)
  if tasks.sleep(pause) is not :woke { panic("a pause was cut short") }

  client.read_pieces(machine, on_piece)
}

// What a job gets while the server has nothing else to do.
fn replies_alone(port: net.Port, job: Str) -> List<u8> {
  var replies = List<u8>()
  run_job(port, job, 0s, piece => replies.extend(piece))
  if not replies.starts_with("OK ") { panic("a job was refused by an idle server") }
  replies
}

// Returns true if the machine gets all of its replies, and false if it's only told `busy`.
fn is_served(port: net.Port, job: Str, pause: Duration, replies: [u8]) -> Bool {
  var size = 0, is_served_so_far = true, is_busy_so_far = true
  run_job(port, job, pause, piece => {
    if replies.slice(size, size + piece.size) != piece { is_served_so_far = false }
    if busy_line.bytes.slice(size, size + piece.size) != piece { is_busy_so_far = false }
    size += piece.size
  })

  if is_busy_so_far and size == busy_line.size { return false }
  if not is_served_so_far { panic("a machine got a wrong reply") }
  if size < replies.size { panic("a machine was cut off in mid-job") }

  true
}

// Has 200 machines send the same job at once, and returns how many are served.
pub fn try_200_machines(port: net.Port, job: Str, pause: Duration) -> Int {
  replies = replies_alone(port, job)
  tasks.map_index(200, _ => is_served(port, job, pause, replies)).count(served => served)
}

// Writes 8 MiB of requests, and only then reads their replies.
pub fn try_a_planner(port: net.Port) {
  job = job_of_size((8 << 20) - most_memory_request.size)
  short_replies = short_reply.repeat(job.count(padded_request))
  replies = concat([replies_alone(port, most_memory_request), short_replies])
  if not is_served(port, job, 0s, replies) { panic("a planner was turned away") }
}
