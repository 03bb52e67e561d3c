// Sends replies, and keeps the record of them that the claims on replies are about.
//
// It's a module of its own so that only a real send can add to that record.
import server/listener

// A client may write this much before it reads any reply. Unless its requests are taken in while a
// reply waits to be sent, each side would wait for the other.
pub const max_backlog_size = 8 << 20

// What has been sent in reply to one line. Only proofs keep the bytes. It can't be copied, so a
// send can't be recorded in a copy.
pub unique type Sent { pub readonly bytes: ProofOnly<List<u8>> }

pub fn Sent.new() -> Sent { Sent { bytes: proof_only([]) } }

// Every reply goes through here, so that `sent` is what the connection was really given.
pub fn send(edit connection: listener.Connection, bytes: [u8], edit sent: Sent) {
  claim sent.bytes == old sent.bytes + bytes
  claim before listener.Connection.send_while_reading(_, given, _) { given == bytes }
  claim listener.Connection.send_while_reading.calls.size == 1
  claim fails == (listener.Connection.send_while_reading failed _)
  claim never uses network except [listener.Connection.send_while_reading]

  sent.bytes = proof_only(sent.bytes + bytes)
  connection.send_while_reading(bytes, max_backlog_size)
}
