# Notes

## Open questions about the spec
There are none.

## Rules that must always hold
1. I find a whole marker within 75 mm of each end of every wire.
2. Along a wire, the next marker is never farther away than the pitch that I asked for,
   from center to center.
3. A wire that's too short for two markers, as README.md defines that, gets exactly one, in its
   middle. Any other gets two or more.
4. I can read every marker: it has my whole label at the full size, it doesn't hang off the wire,
   and it isn't printed over another.
5. No part of a marker is ever printed inside a zone that I named. It may touch a zone's edge.
6. A wire is refused exactly when it can't be marked by these rules. It's never marked in a way that
   breaks one.
7. A check code is made from the whole label. Under the same key, a label always has the same one,
   so old wires still scan.
8. All that a reply tells me about the shop's key is the check code of the label that I asked for.
9. If I give a known marker, the server never runs with a key that gives its label another code.
10. Blank lines and byte order marks never change the markers that my wires get.
11. My machine gets the reply to each of its own lines that isn't blank, in order, up to any error
    that closes the connection. No wire goes missing in silence, whatever other machines do, even if
    mine pauses for less than an hour or closes its sending side. README.md's table of memory is the
    limit: planners aren't turned away, so with more of them than it allows, any connection may be
    reset.

## Other rules
- Labels are case-sensitive, so `W101` and `w101` have different check codes.
- A cut-off last line of over 1024 bytes, not counting a final CR, gets `line_too_long` rather than
  `no_newline`. A blank one gets no error at up to 1025 bytes in all, and `line_too_long` from 1026.
- A connection that begins as HTTP is closed with no message. That takes a whole request line, so
  one that's cut off before its CR or LF gets `no_newline`.
- A connection that has paused for too long is closed with no message.
- A blank line breaks a silence, but reading doesn't. A silence starts once the last reply is on its
  way, when the network may still hold about 400 KB of replies.
- The server sees reading only in steps of up to about 360 KB. With more than that waiting, a
  machine that reads under 100 bytes a second may be cut off as if it read nothing.
- A pause needs the machine to stay on the network. An idle one that's switched off or unplugged is
  dropped within about 200 s.
- A connection that ends by silence, by an error that closes it, or because the machine closed its
  sending side, still gets the replies that are on their way. It keeps its place until they've
  arrived, or for a further hour in which none of them does.
- On a full server, a connection that hasn't yet sent a whole line may be told `ERR busy` and
  closed, to make room for a new one. One that has, even a blank one, keeps its place while it
  pauses, even in the middle of its next line.
- A machine that resets its connection gives up its turn among the long wires with zones within
  0.25 s. One that closes it in the ordinary way keeps its turn for one wire, since until it's sent
  something it looks the same as one that has only closed its sending side.
- A shutdown answers the requests that have fully arrived, and takes at most 4 s. A machine that
  hasn't read its replies by then has its connection reset, maybe in the middle of a line.
- Without a valid `SHOP_KEY`, the server doesn't start, and exits with 2. That's reported before any
  fault in `KNOWN_MARKER`. If the server can't listen, it exits with 1.
- A `KNOWN_MARKER` that's set but empty stops the server too, since that's most likely a slip in a
  script, which would otherwise turn the check off unnoticed.
