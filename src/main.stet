// SHOP_KEY=HEX wire-markers --listen HOST:PORT
//
// Tells cutting machines and planners where to print the markers on each wire.

must only panic explicitly

import cli
import net
import settings
import tasks
import server/listener
import ./check_code { ShopKey }
import ./talk

// Every check code is made under the key that SHOP_KEY spells.
claim before ShopKey.code_for(key, _) {
  any settings.secret(name) returned some(secret) {
    name == "SHOP_KEY" and key.is_spelled_by(secret.expose())
  }
}

data Options is cli.Cli {
  listen: net.Address,  // where clients connect
}

// There's no default, since codes made under any other key wouldn't scan.
fn read_shop_key() -> ShopKey {
  secret = settings.secret("SHOP_KEY") else fail settings.invalid("SHOP_KEY", "isn't set")
  ShopKey.from_hex(secret.expose()) else fail settings.invalid("SHOP_KEY", "must be 32 hex digits")
}

// The exit code is 2 for a bad option or key, and 1 for any other failure.
fn main() {
  Options { listen: address } = cli.read<Options>("wire-markers")
  key = read_shop_key()
  has_listened = listener.serve(
    address.host,
    address.port,
    talk.options,
    port => Console.line("listening on {address.line_with_port(port)}"),
    connection => talk.serve_machine(edit connection, key),
    talk.send_goodbye,
  )
  if not has_listened { tasks.quit(1) }
}
