# Wire marker print server

Tells cutting machines and planners, over TCP, where to print the identification markers on a cut
wire, and what each one says.

## Running it
    stet build
    SHOP_KEY=000102030405060708090a0b0c0d0e0f tmp/main --listen 127.0.0.1:9100

`SHOP_KEY` is the shop's secret, as 32 hex digits. The one above is only a sample, so make your own,
once, with `od -An -N16 -tx1 /dev/urandom | tr -d ' '`. Keep it safe: another key gives every label
another check code. The server saves nothing, and stops on SIGTERM.

**Set `KNOWN_MARKER` too,** or a mistyped key goes unnoticed until a wire fails to scan. It's the
text of a marker that you've printed: the label, one space and the check code. Under the sample key,
that could be `KNOWN_MARKER="W101 F8D19"`. The server then starts only if the key gives exactly that
text for that label. Otherwise it exits with 2 before it listens, and shows neither the key nor the
code that the key gives.

## Memory
The server may use all the memory of its machine or container, or as much as `STET_MEMORY` says, as
in `STET_MEMORY=256M`. A container's limit also counts the system's buffers for sockets, so there,
set `STET_MEMORY` to a size from this table, and make the container half as large again.

| For | This is enough |
|-|-|
| 200 machines | 256 MB |
| A planner that writes 8 MiB before it reads, by itself | 64 MB |
| 200 machines and such a planner, at the same time | 256 MB |
| Each further such planner | 64 MB more |

It lets in at most one machine for each 1.125 MB, which is 56 with 64 MB and 227 with 256 MB. Any
others get `busy` before any reply. Each one that's let in has room for the longest wire with zones,
and for 128 KB of requests that are waiting for their replies.

Count a client that gets further ahead than that as a planner. Planners aren't turned away for the
size of their jobs. With more of them than the table allows, their writes may stall, and any
connection may be reset.

## The protocol
A request is one line, ending in LF or CR LF:

    MARK LABEL LENGTH PITCH
    MARK LABEL LENGTH PITCH AVOID FROM-TO FROM-TO ...

The label is 1 to 32 printable ASCII characters, with no spaces. The length and the pitch are whole
millimeters, from 1 to 1000000, written in digits alone, and leading zeros are allowed. Any run of
spaces, tabs, CRs or form feeds separates two words, and is ignored at either end of the line.
`AVOID` names stretches to keep the markers off, as [Zones](#zones) describes.

A blank line, which is one with no words, gets no reply. One byte order mark (the bytes EF BB BF) is
ignored at the very start of any line, though it counts toward the line's 1024 bytes.

A client may send many requests without waiting, and the replies come in the same order. It may write
8 MiB of requests, which is over 150,000 wires without zones, before it reads any reply. With a larger
job, or a server that's short of [memory](#memory), it has to read while it writes.

A machine may pause, and may read its replies as it cuts. Its connection is closed when it has been
silent for an hour, or has read none of a waiting reply for an hour. It may also close its
sending side at the end of a job, and still take that long over the replies.

The reply is `OK COUNT WIDTH`, and then `COUNT` lines of `CENTER TEXT`. `WIDTH` is how much of the
wire each marker covers, and `CENTER` is the distance from the start of the wire to the marker's
middle. Both are in millimeters, with one decimal place. `TEXT` is the label, a space and the check
code. If the connection ends before all the lines have come, each with its LF, ask again.

    > MARK W101 1000 400
    < OK 4 18.0
    < 34.0 W101 F8D19
    < 344.7 W101 F8D19
    < 655.4 W101 F8D19
    < 966.0 W101 F8D19
    > MARK W101 35 400
    < OK 1 18.0
    < 17.5 W101 F8D19
    > MARK W101 17 400
    < ERR wire_too_short the marker is 18.0 mm wide

An error is one line, `ERR CODE MESSAGE`.

| Code | Meaning | The connection |
|-|-|-|
| `wire_too_short` | The wire is shorter than one marker | stays open |
| `pitch_too_small` | Markers at this pitch would overlap | stays open |
| `no_room` | The zones, or a [long label](#long-labels), leave no way to mark the wire | stays open |
| `bad_label`, `bad_length`, `bad_pitch` | That field isn't as described above | stays open |
| `bad_zone` | `AVOID` is followed by no zone, by over 16, or by a bad one | stays open |
| `bad_fields` | `MARK` isn't followed by exactly three fields, or by three and then `AVOID` | stays open |
| `unknown_command` | The line's first word isn't `MARK` | closes |
| `line_too_long` | The line is over 1024 bytes | closes |
| `no_newline` | The machine closed its sending side in the middle of a line that isn't blank. That line may have been cut off, so it gets no markers | closes |
| `busy` | The server has no room for another client | closes |

A line with several problems gets the first of `bad_fields`, `bad_label`, `bad_length`, `bad_pitch`,
`bad_zone`, `wire_too_short`, `pitch_too_small` and `no_room`.

## Short wires
A wire is too short for two markers, and gets exactly one, centered, whatever the pitch, when both of
these are true:
- Two markers side by side would leave less than 25 mm bare at each end.
- One centered marker lies wholly within 75 mm of both ends.

So `W101` gets one marker up to 85 mm, and two from 86 mm. The 75 mm comes first, so a long label on
a wire of just over 100 mm still gets two markers with little bare. With 24 characters, a wire of
101 mm has only 0.5 mm bare at each end.

## Long labels
A label of over 24 characters is printed whole, at the full size, and its extra width comes out of
the bare ends. Wherever this page says 25 mm bare, such a label has 1.6 mm less for each character
past 24. That's 23.4 mm at 25 characters, and 12.2 mm at 32.

Its marker is over 50 mm wide, so some wires can't be marked at all: the markers that it takes to be
within 75 mm of both ends, at that pitch, don't fit on the wire. Those get `no_room`, even without
zones. At any pitch, that's wires of 99 to 103 mm with 25 characters, 91 to 119 mm with 30, and 88 to
125 mm with 32. At a pitch of 100 mm or less it can be longer wires too, and a longer pitch cures
those.

    > MARK =A1+CAB2-X12:14/=A1+CAB3-K3:A1 200 400
    < OK 2 59.6
    < 45.2 =A1+CAB2-X12:14/=A1+CAB3-K3:A1 N0BVQ
    < 154.8 =A1+CAB2-X12:14/=A1+CAB3-K3:A1 N0BVQ
    > MARK =A1+CAB2-X12:14/=A1+CAB3-K3:A1 100 400
    < ERR no_room the marker is 59.6 mm wide

## Zones
A marker is lost on a stretch that's later stripped or covered, so a request may end in `AVOID` and
1 to 16 zones. A zone is `FROM-TO`, in whole millimeters from the start of the wire, with
0 ≤ FROM < TO ≤ LENGTH. The numbers are digits alone, and leading zeros are allowed. Zones may come in
any order, and may overlap. A marker may touch a zone's edge.

This is the first wire above, with a splice from 330 to 360 mm, and then with too long a one:

    > MARK W101 1000 400 AVOID 330-360
    < OK 4 18.0
    < 34.0 W101 F8D19
    < 321.0 W101 F8D19
    < 655.4 W101 F8D19
    < 966.0 W101 F8D19
    > MARK W101 1000 400 AVOID 300-683
    < ERR no_room the marker is 18.0 mm wide

The plain reply is the one that the request gets without `AVOID`. It stands if it's a refusal, or if
none of its markers is in a zone. Otherwise a wire that's too short for two markers gets `no_room`,
since its one marker has to be centered. Any other wire gets a valid layout, or `no_room` if there's
none.

A valid layout has two markers or more, with centers on whole tenths of a millimeter. Each is wholly
on the wire and in no zone, none overlaps another, a whole marker lies within 75 mm of each end, and
no step is longer than the pitch. Of those layouts, the server keeps in turn:
1. Those with the fewest markers.
2. Those that leave at least 25 mm bare at the start, if any do.
3. Those that leave at least 25 mm bare at the end, if any do.
4. Those whose first marker is nearest its aim, then those whose second is, and so on. A tie goes
   toward the start.

The aims are that many centers, spread evenly from the plain reply's first center to its last, with
the longer steps first.

So the 75 mm, the pitch and the rule for short wires all hold with zones, and no marker hangs off the
wire or overlaps another. Even spacing, equally bare ends and the 25 mm give way to zones.

## The check code
A scanner that has the key can work out the code. Take the SipHash-2-4 of the label's bytes under the
key's 16 bytes, as a 64-bit number. Write its low 25 bits as five digits of Crockford's base 32
(`0123456789ABCDEFGHJKMNPQRSTVWXYZ`), most significant first. Under the sample key, `W101` hashes to
0xf7b00e1c20f43429, which gives `F8D19`. A mistyped or foreign label passes about once in 33 million.

## What's proved
**The layout, with or without zones,** for every length, pitch and marker width that the server
accepts:
- No part of a marker is inside a zone.
- The whole first marker is within 75 mm of the start, and the whole last one within 75 mm of the end.
- The centers of consecutive markers are never farther apart than the pitch.
- A wire that's too short for two markers, as defined above, gets exactly one, centered. Any other
  gets at least two, and no more than these rules need.
- Every marker lies wholly on the wire, and none overlaps another.
- A wire that can be marked by these rules is never refused.

**The plain layout,** which a wire gets unless one of its markers would be in a zone:
- Markers are evenly spaced, to within 0.1 mm, and both ends are equally bare.
- With two markers or more, each end has 25 mm bare, or [less for a long label](#long-labels). It has
  more than that only if the markers are already a full pitch apart, and less only if they already
  touch.
- If one centered marker would leave that much bare, and be within 75 mm of both ends, the wire gets
  at least that much bare.
- A wire is refused in just these cases, with the first error that applies, whatever its zones:
  - `wire_too_short`: it's shorter than a marker.
  - `pitch_too_small`: it needs two markers or more, and the pitch is less than a marker's width.
  - `no_room`: the markers that it needs don't fit on it. That takes a label of over 24 characters.

**Markers that give way to zones:**
- They take the valid layout that the four steps under [Zones](#zones) choose. That may leave
  nothing bare at an end.
- If there's no valid layout, or the wire is too short for two markers, the error is `no_room`.
- The search for that layout always ends.

**The marker and the key:**
- A marker's text is the whole label, a space and that label's check code. Its width is 1.6 mm for
  each character, plus 2 mm.
- The 25 mm that a layout tries to leave bare is 1.6 mm less for each character of the label past 24.
- The check code is exactly the function of the key's bytes and the label that's described above.
- A key is accepted exactly when it's 32 hex digits, and every code is made under the 16 bytes that
  `SHOP_KEY` spells.
- If `KNOWN_MARKER` is set, no machine is served unless it's a label, one space and the code that
  the key gives that label.
- The reply to a line depends on the key only through the check code of the label that it asks for,
  and an error in reply to a line doesn't depend on the key at all. That says nothing of timing.

**From the request to the reply,** for every line that a connection reads:
- Putting a byte order mark before a line that has none doesn't change its reply.
- A blank line gets no reply. Any other is accepted exactly when it's a request as described above.
  Otherwise the error names its first problem.
- The label, length, pitch and zones that are laid out are those in the line.
- The reply has the count, the width, and each position once, in order and to the right tenth, with
  the marker's text. src/reply_spec.stet spells out its bytes.
- The line gets that whole reply, once, before the next line is read, and nothing else is sent in
  between.
- Of these replies, only `unknown_command` closes the connection.

No overflow or bad index in this project's code can crash a connection.

**Where the proofs stop:**
- They begin with the lines that Stet's listener reads, and end with the bytes that it's given to
  send. A broken connection, a shutdown or a lack of memory can still cut a reply off.
- For a wire that has zones and is over 1,000 pitches long, they show that any reply is the right
  one. That such a wire gets a reply at all, rather than a dropped connection, is only tested.

## What's only tested
- That the server starts, hands each connection to the proved code, and exits with the right code.
- Splitting what arrives into lines, the limit of 1024 bytes, and the errors `line_too_long`,
  `no_newline` and `busy`.
- Serving many machines at once, including ones that stall or vanish, and that a reply which is cut
  off is right as far as it goes.
- That the longest wire with 16 zones is answered within 2 s, and doesn't hold up other machines.
  Wires with zones that are over 1,000 pitches long do wait for each other, so many at once take
  longer.
- That such a search is dropped when its machine resets the connection, and not when it has only
  closed its sending side.
- That a client can write 8 MiB of requests before it reads.
- That a server with little memory says `busy` rather than resetting a machine, and that the sizes
  under [Memory](#memory) are enough. Several planners at once were only tried by hand.
- That a machine which pauses for less than an hour, or reads slowly, gets every reply.
- That a finished connection is kept until its last replies have arrived.
- Closing a connection that's silent for an hour, or that reads none of a reply for an hour.
- A shutdown, including one in the middle of a reply.
- That the key's hex digits aren't logged, and that a wrong `KNOWN_MARKER` stops the server before it
  listens, without showing the code that the key gives.
- That the check codes match those of a separate implementation of SipHash.

test/run.stet tries the built server with the largest reply, with the longest label, with a job of
8 MiB, with 200 machines, with 30 of the longest wires with zones at once, with 1,000 machines that
reset, and with a shutdown while machines have stopped reading. test/memory.stet and slow/memory.stet
try it with 16, 64 and 256 MB. slow/pause.stet tries it with machines that end a job and then pause
for eight minutes. The tests of a whole hour use a simulated clock.
