# Notes

## Rules that must always hold
These hold with zones too.
1. I find a whole marker within 75 mm of each end of every wire.
2. Along a wire, the next marker is never farther away than the pitch that I asked for,
   from center to center.
3. A wire that's too short for two markers gets exactly one, in its middle. Any other gets two or more.
   It's too short when two side by side would leave less than 25 mm bare at each end, and one
   centered marker lies wholly within 75 mm of both ends.
4. I can read every marker: none hangs off the wire, and none is printed over another.
5. A wire that can be marked by these rules is never refused.
6. Under the same key, a label always has the same check code, so old wires still scan.
7. My machine gets the markers for its own wires, in the order that it asked, whatever other
   machines do.
8. All that a reply tells me about the shop's key is the check code of the label that I asked for.
9. A machine that pauses for less than an hour carries on where it left off, and loses no reply.
10. No part of a marker is ever printed inside a zone that I named. It may touch a zone's edge.
11. My whole label, of up to 32 characters, is printed at the full size, and its check code is made
    from all of it.
12. A wire that can't be marked by these rules is refused. It's never marked in a way that breaks one.
13. If I give a known marker, the server never runs with a key that gives its label another code.
14. Blank lines and byte order marks never change the markers that my wires get.
15. When I send a job and close my sending side, no wire goes missing in silence: each line that isn't
    blank gets its reply, in order, up to any error that closes the connection. This and rule 9 hold
    within README.md's table of memory, which is the limit on how many planners may write at once.

## Other rules
- A wire that gets two markers or more is refused if the pitch is less than a marker's width, even
  if one centered marker would be within 75 mm of both ends. So `MARK W101 100 10` is refused, since
  that pitch is most likely a slip.
- Unless a zone is in the way, markers are evenly spaced, to within 0.1 mm, and both ends of the wire
  are left equally bare.
- Unless a zone is in the way, a wire with two markers or more has 25 mm bare at each end, for
  stripping and for a terminal. It has more if the pitch requires that, since no marker is added just
  to keep the 25 mm. It has less only if the markers would otherwise overlap.
- With or without zones, those 25 mm are 1.6 mm less for each character of the label past 24, down to
  12.2 mm at 32.
- Labels are case-sensitive, so `W101` and `w101` have different check codes.
- A cut-off last line of over 1024 bytes, not counting a final CR, gets `line_too_long` rather than
  `no_newline`. A blank one gets no error at up to 1025 bytes in all, and `line_too_long` from 1026.
- A connection that's silent for an hour is closed with no message. So is one that reads none of a
  waiting reply for an hour. The server sees reading only in steps of up to about 360 KB, so with
  more than that waiting, a machine that reads under 100 bytes a second may be cut off too.
- A blank line breaks a silence, but reading doesn't. The hour starts once the last reply is on its
  way, when the network may still hold about 400 KB of replies.
- A connection that ends by an hour's silence, by an error that closes it, or because the machine
  closed its sending side, still gets the replies that are on their way. It keeps its place until
  they've arrived, or for a further hour in which none of them does.
- A pause needs the machine to stay on the network. An idle one that's switched off or unplugged is
  dropped within about 200 s.
- A shutdown answers the requests that have fully arrived, and takes at most 4 s. A machine that
  hasn't read its replies by then has its connection reset, maybe in the middle of a line.
- There's no sign-in, so anyone who can reach the port can get the check code of any label, or hold
  every connection. Listen only on the shop's own network.
- On a full server, a connection that hasn't yet sent a whole line may be told `ERR busy` and closed,
  to make room for a new one. One that has, even a blank one, keeps its place while it pauses, for up
  to the hour, even in the middle of its next line.
- The longest wire, with any 16 zones, is answered within 2 s, and doesn't hold up other machines.
- Wires with zones that are over 1,000 pitches long take turns with each other. So if a hundred
  of the longest are asked for at once, on four cores, the last may take over 2 s. No other wire waits
  for them.
- A machine that resets its connection gives up its turn within 0.25 s. One that closes it in the
  ordinary way keeps its turn for one wire, since until it's sent something it looks the same as one
  that has only closed its sending side.
- A connection that begins as HTTP is closed with no message. That takes a whole request line, so
  one that's cut off before its CR or LF gets `no_newline`.
- Without a valid `SHOP_KEY`, the server doesn't start, and exits with 2. If it can't listen, it
  exits with 1.
- A `KNOWN_MARKER` that's set but empty stops the server too, since that's most likely a slip in a
  script, which would otherwise turn the check off unnoticed.
