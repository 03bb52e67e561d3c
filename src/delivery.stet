// Keeps a finished connection open until its machine has received all that was sent.
//
// A send returns once the system has the bytes, and it may hold hundreds of replies. After a close,
// it gives up on them within minutes, so a machine that paused then would lose the end of its job.
import net
import tasks
import server/listener

// Nothing signals that bytes were received, so this looks again, soon at first and then less often.
const first_interval = 1ms
const longest_interval = 1s

// Tells the machine that nothing more is coming, and waits until it has received the rest. Gives up
// if it receives nothing for `max_pause`, if the connection breaks, or if the server shuts down.
pub fn finish(socket: net.Conn, max_pause: Duration) {
  var undelivered = Net.unacked_bytes(socket)
  if undelivered == 0 { return }

  Net.shutdown(socket)
  var deadline = Clock.monotonic() + max_pause, interval = first_interval
  while undelivered > 0 and Clock.monotonic() < deadline and not listener.is_draining() {
    if not discard_input(socket, interval) { return }

    left = Net.unacked_bytes(socket)
    if left < undelivered { deadline = Clock.monotonic() + max_pause }
    undelivered = left
    interval = min(interval * 2, longest_interval)
  }
}

// Waits for up to `time`, and drops any input, since a machine may write the rest of its job before
// it reads. Returns false if the connection broke or this task was canceled.
fn discard_input(socket: net.Conn, time: Duration) -> Bool {
  var input = List<u8>()
  match tasks.limit_waits(time, () => Net.read(socket, edit input, 64 << 10)) {
    :ok(_) | :timed_out => true
    :closed => tasks.sleep(time) is :woke and Net.peek(socket) is not :broken
    else => false
  }
}
