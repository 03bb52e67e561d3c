// What a script does on a real connection to the built server.
import net

pub fn connect(port: net.Port) -> net.Conn { net.connect("127.0.0.1", port) }

pub fn write(machine: net.Conn, job: Str) {
  if Net.write(machine, job) is not :sent { panic("couldn't write a job") }
}

// Connects, writes the whole job and closes the sending side, without reading.
pub fn send_job(port: net.Port, job: Str) -> net.Conn {
  machine = connect(port)
  write(machine, job)
  Net.shutdown(machine)
  machine
}

// Reads `size` bytes, or fewer if the connection ends first.
pub fn read_start(machine: net.Conn, size: Int) -> Text {
  var start = List<u8>()
  while start.size < size and Net.read(machine, edit start, size - start.size) is :ok(_) {}
  start.utf8_lossy()
}

// Reads until the connection ends, without keeping what it has read.
pub fn read_pieces(machine: net.Conn, on_piece: fn([u8])) {
  var piece = List<u8>()
  while Net.read(machine, edit piece, 1 << 20) is :ok(_) {
    on_piece(piece)
    piece.clear()
  }
}

pub fn read_to_end(machine: net.Conn) -> Text {
  var received = List<u8>()
  read_pieces(machine, piece => received.extend(piece))
  received.utf8_lossy()
}
