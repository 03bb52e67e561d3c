// The listener's settings: how long a machine may pause, and what each connection may use.
import tasks
import server/listener
import ./outgoing { max_backlog_size }

// How long a machine may be silent, or leave a reply unread, such as for a change of reel.
pub const max_pause = 1h

pub const options: listener.Options = listener.Options {
  idle_timeout: max_pause,
  write_timeout: max_pause,
  shutdown_timeout: 4s,
  // A backlog takes up to three times its size while it grows.
  limits: tasks.Limits { cpu: :per_slice(10s), memory: 3 * max_backlog_size + (1 << 20) },
  // Otherwise a new machine would wait in line behind the long searches of other new ones.
  queues_new_callers: false,
  files_per_connection: 0,
  // The listener admits machines by this, and if they hold more, some are reset in mid-job. It's
  // for the moved centers of the longest wire (286 KB, at 4 bytes a marker), a piece of the reply,
  // the tasks' stacks, and 128 KB of backlog. README.md says what a larger backlog needs.
  memory_per_connection: 576 << 10,
}
