// Runs clients against the real listener, on a simulated network and clock. The other files in this
// folder use it to cover the path from the socket to the proved layout and back.
//
// Use `write_then_read` if only the bytes of one job matter. Use `run_machines` if timing matters,
// or there are several machines.
import net
import tasks
import test_peers { Client, Step, with_peers }
import server/fakes { FakeSignal }
import server/listener
import /test/samples { sample_key }
import ../check_code { ShopKey }
import ../ending
import ../listening
import ../talk

const port = 8090

// Without this, a test's server gets SIGTERM after 100 s.
pub const no_shutdown = FakeSignal { at_ms: 24h.ms() }

// Serves as main does.
fn serve(options: listener.Options) -> Bool {
  key = ShopKey.from_hex(sample_key) else panic("the sample key isn't valid")
  listener.serve(
    "127.0.0.1",
    port,
    options,
    _ => {},
    connection => talk.serve_machine(edit connection, key),
    ending.send_goodbye,
  )
}

// The plainest kind of client, which writes all of its job, closes its sending side, and only then
// reads. Returns what it receives.
pub fn write_then_read(job: [u8]) -> Text {
  tasks.cancel_when(
    () => {
      _ = tasks.sleep(10ms)
      planner = net.connect("127.0.0.1", port)
      expect Net.write(planner, job) is :sent
      Net.shutdown(planner)

      var received = List<u8>()
      while Net.read(planner, edit received, 64 << 10) is :ok(_) {}
      received.utf8_lossy()
    },
    () => { _ = serve(listening.options) },
  )
}

// A client that connects, and then takes these steps.
pub fn machine(name: Str, steps: [Step], connects_at_ms: Int = 10) -> Client {
  Client { name, steps: [Step { after_ms: connects_at_ms, action: :dial(port) }] + steps }
}

pub const stop_reading = Step { action: :limit_reads(0, 1000) }

// A machine that sends a job at once, and reads nothing until a pause is over.
pub fn pausing_machine(name: Str, job: Str, pause: Duration) -> Client {
  machine(name, [
    stop_reading,
    test_peers.send(0, job),
    Step { after_ms: pause.ms(), action: :limit_reads(1 << 20, 1) },
  ])
}

// All that one machine received, and how the server ended its connection, if it did.
pub data Outcome { text: Text = "", end: test_peers.EventKind? = none }

// Runs the machines together for a time, and returns each one's outcome under its name. They have
// to take all of their steps, unless faults may stop them.
pub fn run_machines(
  machines: [Client],
  time: Duration = 10s,
  options: listener.Options = listening.options,
  has_faults: Bool = false,
) -> Map<Text, Outcome> {
  var outcomes = Map<Text, Outcome>()
  run = with_peers(
    time,
    [],
    machines,
    (event, bytes) => {
      edit outcome = outcomes.get_or_insert(event.peer, Outcome {})
      outcome.text.add(bytes.utf8_lossy())
      bytes.clear()
      if event.kind is :ended | :reset and outcome.end is none { outcome.end = event.kind }

      []
    },
    () => serve(options),
  )
  expect has_faults or run.unfinished_steps.is_empty()
  outcomes
}

// The options of a server that's full with this many machines.
pub fn room_for(count: Int) -> listener.Options {
  listener.Options { ..listening.options, max_connections: count }
}

// Expects that the connection was reset, and that any text before that was the start of the reply.
pub fn expect_cut_off(outcome: Outcome, whole_reply: Str) {
  expect outcome.end == :reset
  expect whole_reply.starts_with(outcome.text) and outcome.text.size < whole_reply.size
}
