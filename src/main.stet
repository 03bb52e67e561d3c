// SHOP_KEY=HEX [KNOWN_MARKER="LABEL CODE"] wire-markers --listen HOST:PORT
//
// Tells cutting machines and planners where to print the markers on each wire.

must only panic explicitly

import cli
import net
import settings
import tasks
import server/listener
import ./check_code { ShopKey }
import ./ending
import ./listening
import ./marker
import ./talk

// Every check code is made under the key that SHOP_KEY spells.
claim before ShopKey.code_for(key, _) {
  any settings.secret(name) returned some(secret) {
    name == "SHOP_KEY" and key.is_spelled_by(secret.expose())
  }
}

// If there's a known marker, no machine is served under a key that wouldn't print it.
claim before talk.serve_machine(_, key) {
  any Env.get(name) returned known {
    name == "KNOWN_MARKER" and if known is some(text) { marker.is_marker_text(text, key) }
  }
}

data Options is cli.Cli {
  listen: net.Address,  // where clients connect
}

// There's no default, since codes made under any other key wouldn't scan.
fn read_shop_key() -> ShopKey {
  secret = settings.secret("SHOP_KEY") else fail settings.invalid("SHOP_KEY", "isn't set")
  ShopKey.from_hex(secret.expose()) else fail settings.invalid("SHOP_KEY", "must be 32 hex digits")
}

// The message is always the same, so that it can't give away the key or a code. It leaves out the
// setting's value too, in case the key was put there by mistake.
fn check_known_marker(key: ShopKey) {
  if Env.get("KNOWN_MARKER") is some(text) and not marker.is_marker_text(text, key) {
    fail settings.invalid(
      "KNOWN_MARKER",
      "isn't a label, one space and the code that SHOP_KEY gives it, so one of them is mistyped",
    )
  }
}

// The exit code is 2 for a bad option or setting, and 1 for any other failure.
fn main() {
  Options { listen: address } = cli.read<Options>("wire-markers")
  key = read_shop_key()
  check_known_marker(key)
  has_listened = listener.serve(
    address.host,
    address.port,
    listening.options,
    port => Console.line("listening on {address.line_with_port(port)}"),
    connection => talk.serve_machine(edit connection, key),
    ending.send_goodbye,
  )
  if not has_listened { tasks.quit(1) }
}
