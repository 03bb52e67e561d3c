// Runs machines against the built server, for the scripts that try its memory.
import net
import tasks

const busy_line = "ERR busy the server is full, so try again later\n"
const zones = List.filled_by(16, i => "{1000 * (i + 1)}-{1000 * (i + 1) + 1}").join(" ")
pub const reel = "MARK A 1000000 15 AVOID {zones}\n"

// This has the most markers of any wire whose markers move, so the server holds the most for it.
pub const largest_reel = "MARK A 1000000 14 AVOID 0-61\n"

const short_request = "MARK W101 35 400".pad_end(127) + "\n"
const short_reply = "OK 1 18.0\n17.5 W101 F8D19\n"

// Up to that many bytes of short wires, which pile up in the server behind the largest reply.
pub fn job_of_size(size: Int) -> Text {
  largest_reel + short_request.repeat(size / short_request.size)
}

// Writes a job, pauses, and then reads to the end.
fn run_job(port: net.Port, job: Str, pause: Duration, on_piece: fn([u8])) {
  machine = net.connect("127.0.0.1", port)
  _ = Net.write(machine, job)  // A busy server may not take it all. The replies show which it was.
  Net.shutdown(machine)
  if tasks.sleep(pause) is not :woke { panic("a pause was cut short") }

  var piece = List<u8>()
  while Net.read(machine, edit piece, 1 << 20) is :ok(_) {
    on_piece(piece)
    piece.clear()
  }
}

// What a job gets while the server has nothing else to do.
fn replies_alone(port: net.Port, job: Str) -> List<u8> {
  var replies = List<u8>()
  run_job(port, job, 0s, piece => replies.extend(piece))
  if not replies.starts_with("OK ") { panic("a job was refused by an idle server") }
  replies
}

// Returns true if the machine gets all of its replies, and false if it's only told `busy`.
fn is_served(port: net.Port, job: Str, pause: Duration, replies: [u8]) -> Bool {
  var size = 0, is_served_so_far = true, is_busy_so_far = true
  run_job(port, job, pause, piece => {
    if replies.slice(size, size + piece.size) != piece { is_served_so_far = false }
    if busy_line.bytes.slice(size, size + piece.size) != piece { is_busy_so_far = false }
    size += piece.size
  })

  if is_busy_so_far and size == busy_line.size { return false }
  if not is_served_so_far { panic("a machine got a wrong reply") }
  if size < replies.size { panic("a machine was cut off in mid-job") }

  true
}

// Has 200 machines send the same job at once, and returns how many are served.
pub fn try_200_machines(port: net.Port, job: Str, pause: Duration) -> Int {
  replies = replies_alone(port, job)
  tasks.map_index(200, _ => is_served(port, job, pause, replies)).count(served => served)
}

// Writes 8 MiB of requests, and only then reads their replies.
pub fn try_a_planner(port: net.Port) {
  job = job_of_size((8 << 20) - largest_reel.size)
  short_replies = short_reply.repeat(job.count(short_request))
  replies = concat([replies_alone(port, largest_reel), short_replies])
  if not is_served(port, job, 0s, replies) { panic("a planner was turned away") }
}
