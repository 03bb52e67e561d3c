# Notes

## Open questions about the spec
- **How wide is a marker?** The spec gives no size, and a request has none. We take 1.6 mm for each
  character, and 1 mm of clear space on each side. Check that against the shop's printers.
- **Which part of a marker has to be within 75 mm of an end?** We take the strictest reading, all of
  it. That can be met on every wire only if a marker is at most 50 mm wide, so a label has at most
  24 characters.
- **How is the pitch measured?** We take center to center, which is stricter than edge to edge.
- **When is a wire too short for two markers?** We take it to be when two don't fit side by side.
  So `MARK W101 36 400` gets two that run to the very ends, where stripping will cut into both,
  while 35 mm gets one. The alternative is a single marker until two fit with some of each end bare.
- **What if no layout meets the rules?** A wire that's shorter than its marker is refused. So is a
  pitch that's less than the marker's width, unless the wire gets only one marker.
- **May a wire with room for two markers get just one?** We take it that it may not. So
  `MARK W101 100 10` is refused for its pitch, though one centered marker would be within 75 mm of
  both ends. The alternative is to print that one.
- **How long may a machine pause?** The spec doesn't say, and we allow 60 s. That drops a machine
  that's idle during a change of reel. It also cut off one that sent 500 wires and read their replies
  at 1 KB a second. A longer limit would suit both, but a dead machine would hold its place longer.
- **Who may ask for markers?** The spec has no sign-in, so anyone who can reach the port can get the
  check code of any label. One machine there can also hold every connection, so that the others are
  told `ERR busy`. Listen only on the shop's own network.

## Rules that must always hold
1. I find a marker within 75 mm of each end of every wire.
2. Along a wire, the next marker is never farther away than the pitch that I asked for.
3. A wire that's too short for two markers gets exactly one, in its middle. Any other gets two or more.
4. I can read every marker: none hangs off the wire, and none is printed over another.
5. A wire that can be marked by these rules is never refused.
6. Under the same key, a label always has the same check code, so old wires still scan.
7. My machine gets the markers for its own wires, in the order that it asked, whatever other
   machines do.
8. All that a reply tells me about the shop's key is the check code of the label that I asked for.

## Other rules
- Markers are evenly spaced, to within 0.1 mm, and both ends of the wire are left equally bare.
- On a wire with two markers or more, each end has 25 mm bare, for stripping and for a terminal. It
  has more if the pitch requires that, since no marker is added just to keep the 25 mm. It has less,
  or none, if the markers would otherwise overlap.
- Labels are case-sensitive, so `W101` and `w101` have different check codes.
- A last request that has no newline isn't answered, since it may have been cut off.
- A connection that's silent for 60 s is closed with no message, so a machine that pauses between
  jobs has to connect again. So is one that reads none of a reply for 60 s. The server sees reading
  only in steps of up to about 360 KB, so with more than that waiting, a machine that reads under
  6 KB a second may be cut off too.
- A shutdown answers the requests that have fully arrived, and takes at most 4 s. A machine that
  hasn't read its replies by then has its connection reset, maybe in the middle of a line.
- On a full server, a connection that hasn't yet sent a request may be told `ERR busy` and closed,
  to make room for a new one.
- While hundreds of machines take very long replies, a new connection may wait seconds for its first.
- A connection that begins as HTTP is closed with no message.
- Without a valid `SHOP_KEY`, the server doesn't start, and exits with 2. If it can't listen, it
  exits with 1.
