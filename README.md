# Wire marker print server

A harness shop cuts wires to length and prints a marker on each one again and again, so that an
installer can read the wire's label anywhere along it. Each marker also has a short check code, made
from the label and the shop's secret key, so that a scanner can catch a mistyped or foreign wire.

This server tells cutting machines and planners, over TCP, where to print the markers and what
each one says. A request gives a wire's label, its length and the pitch, which is the longest step
that's allowed from the center of one marker to the next. The main rules are these:

- A whole marker lies within 75 mm of each end of the wire.
- The next marker is never farther away than the pitch.
- A wire that's too short for two markers gets exactly one, centered.
- No marker hangs off the wire, or overlaps another.
- No marker is printed in a zone that the request names, such as a splice.
- A wire is refused if it can't be marked by these rules.
- Under the same key, a label always has the same check code.

## Running it
Build the server, and start it with a sample key:

    stet build
    SHOP_KEY=000102030405060708090a0b0c0d0e0f tmp/main --listen 127.0.0.1:9100

It prints `listening on 127.0.0.1:9100`. Then, in a second terminal, ask for a wire labeled `W101`
that's 1000 mm long, with a pitch of 400 mm. This uses bash to connect:

    bash -c 'exec 3<>/dev/tcp/127.0.0.1/9100; echo "MARK W101 1000 400" >&3; head -n 5 <&3'

The reply says that the wire gets four markers, each 18 mm wide. Then it gives the distance to each
one's center, and its text:

    OK 4 18.0
    34.0 W101 F8D19
    344.7 W101 F8D19
    655.4 W101 F8D19
    966.0 W101 F8D19

Stop the server with Ctrl-C or SIGTERM. It saves nothing.

### In a shop
**There's no sign-in, so listen only on the shop's own network.** Anyone who can reach the port can
get the check code of any label, or hold every connection.

`SHOP_KEY` is the shop's secret, as 32 hex digits. The one above is only a sample, so make your own,
once, with `od -An -N16 -tx1 /dev/urandom | tr -d ' '`. Keep it safe: another key gives every label
another check code.

**Set `KNOWN_MARKER` too,** or a mistyped key goes unnoticed until a wire fails to scan. It's the
text of a marker that you've printed: the label, one space and the check code. Under the sample key,
that could be `KNOWN_MARKER="W101 F8D19"`. The server then starts only if the key gives exactly that
text for that label. Otherwise it exits with 2 before it listens, and shows neither the key nor the
code that the key gives.

For 200 machines and a planner, 256 MB of memory is enough. [Memory](#memory) has other sizes.

## The protocol
A request is one line, ending in LF or CR LF:

    MARK LABEL LENGTH PITCH
    MARK LABEL LENGTH PITCH AVOID FROM-TO FROM-TO ...

The label is 1 to 32 printable ASCII characters, with no spaces. The length and the pitch are whole
millimeters, from 1 to 1000000, written in digits alone, and leading zeros are allowed. Any run of
spaces, tabs, CRs or form feeds separates two words, and is ignored at either end of the line.
`AVOID` names stretches to keep the markers off, as [Zones](#zones) describes.

A blank line, which is one with no words, gets no reply. One byte order mark (the bytes EF BB BF) is
ignored at the very start of any line, though it counts toward the line's 1024 bytes.

The reply is `OK COUNT WIDTH`, and then `COUNT` lines of `CENTER TEXT`. `WIDTH` is how much of the
wire each marker covers, and `CENTER` is the distance from the start of the wire to the marker's
middle. Both are in millimeters, with one decimal place. `TEXT` is the label, a space and the check
code. If the connection ends before all the lines have come, each with its LF, ask again.

In the examples, `>` marks what the client sends, and `<` what it receives:

    > MARK W101 35 400
    < OK 1 18.0
    < 17.5 W101 F8D19
    > MARK W101 17 400
    < ERR wire_too_short the marker is 18.0 mm wide

An error is one line, `ERR CODE MESSAGE`.

| Code | Meaning | The connection |
|-|-|-|
| `wire_too_short` | The wire is shorter than one marker | stays open |
| `pitch_too_small` | Markers at this pitch would overlap | stays open |
| `no_room` | The zones, or a [long label](#long-labels), leave no way to mark the wire | stays open |
| `bad_label`, `bad_length`, `bad_pitch` | That field isn't as described above | stays open |
| `bad_zone` | `AVOID` is followed by no zone, by over 16, or by a bad one | stays open |
| `bad_fields` | `MARK` isn't followed by exactly three fields, or by three and then `AVOID` | stays open |
| `unknown_command` | The line's first word isn't `MARK` | closes |
| `line_too_long` | The line is over 1024 bytes | closes |
| `no_newline` | The machine closed its sending side in the middle of a line that isn't blank. That line may have been cut off, so it gets no markers | closes |
| `busy` | The server has no room for another client | closes |

A line with several problems gets the first of `bad_fields`, `bad_label`, `bad_length`, `bad_pitch`,
`bad_zone`, `wire_too_short`, `pitch_too_small` and `no_room`.

### Jobs and pauses
A client may send many requests without waiting, and the replies come in the same order. It may
write 8 MiB of requests, which is over 150,000 wires without zones, before it reads any reply. With
a larger job, or a server that's short of [memory](#memory), it has to read while it writes.

A machine may pause, and may read its replies as it cuts. Its connection is closed when it has been
silent for an hour, or has read none of a waiting reply for an hour. It may also close its
sending side at the end of a job, and still take that long over the replies.

## Where the markers go
A marker is 1.6 mm wide for each character of its text, plus 2 mm. The label is always printed
whole, at that size.

### Bare ends and spacing
Each end of a wire should be left bare, for stripping and for a terminal. A **full bare end** is
25 mm for a label of up to 24 characters. It's 1.6 mm less for each character past 24, so that the
marker is still within 75 mm of the end. That's 23.4 mm at 25 characters, and 12.2 mm at 32.

A wire gets as few markers as the rules allow. Unless a zone is in the way, they're evenly spaced,
to within 0.1 mm, and both ends are equally bare. With two markers or more, the wire has full bare
ends, except in two cases:
- It has more bare if the markers are already a full pitch apart, since none is added just to fill
  the ends.
- It has less bare if the markers would otherwise overlap.

### Short wires
A wire is too short for two markers, and gets exactly one, centered, whatever the pitch, when both
of these are true:
- Two markers side by side wouldn't leave full bare ends.
- One centered marker lies wholly within 75 mm of both ends.

Any other wire gets two or more. So `W101` gets one marker up to 85 mm, and two from 86 mm. The
75 mm comes first, so a wire of 101 mm with a label of 24 characters gets two markers, and has only
0.5 mm bare at each end.

A wire that needs two markers is refused if its pitch is less than a marker's width, even where one
marker would be within 75 mm of both ends. So `MARK W101 100 10` gets `pitch_too_small`, since that
pitch is most likely a slip.

### Long labels
A label of over 24 characters makes a marker of over 50 mm, so some wires can't be marked at all:
the markers that it takes to be within 75 mm of both ends, at that pitch, don't fit on the wire.
Those get `no_room`, even without zones. At any pitch, that's wires of 99 to 103 mm with 25
characters, 91 to 119 mm with 30, and 88 to 125 mm with 32. At a pitch of 100 mm or less it can be
longer wires too, and a longer pitch cures those.

    > MARK =A1+CAB2-X12:14/=A1+CAB3-K3:A1 200 400
    < OK 2 59.6
    < 45.2 =A1+CAB2-X12:14/=A1+CAB3-K3:A1 N0BVQ
    < 154.8 =A1+CAB2-X12:14/=A1+CAB3-K3:A1 N0BVQ
    > MARK =A1+CAB2-X12:14/=A1+CAB3-K3:A1 100 400
    < ERR no_room the marker is 59.6 mm wide

### Zones
A marker is lost on a stretch that's later stripped or covered, so a request may end in `AVOID` and
1 to 16 zones. A zone is `FROM-TO`, in whole millimeters from the start of the wire, with
0 ≤ FROM < TO ≤ LENGTH. The numbers are digits alone, and leading zeros are allowed. Zones may come
in any order, and may overlap. A marker may touch a zone's edge.

This is the wire from [Running it](#running-it), with a splice from 330 to 360 mm, and then with too
long a one:

    > MARK W101 1000 400 AVOID 330-360
    < OK 4 18.0
    < 34.0 W101 F8D19
    < 321.0 W101 F8D19
    < 655.4 W101 F8D19
    < 966.0 W101 F8D19
    > MARK W101 1000 400 AVOID 300-683
    < ERR no_room the marker is 18.0 mm wide

The plain reply is the one that the request gets without `AVOID`. It stands if it's a refusal, or if
none of its markers is in a zone. Otherwise a wire that's too short for two markers gets `no_room`,
since its one marker has to be centered. Any other wire gets a valid layout, or `no_room` if there's
none.

A valid layout has two markers or more, with centers on whole tenths of a millimeter. Each is wholly
on the wire and in no zone, none overlaps another, a whole marker lies within 75 mm of each end, and
no step is longer than the pitch. Of those layouts, the server keeps in turn:
1. Those with the fewest markers.
2. Those that leave at least a full bare end at the start, if any do.
3. Those that leave at least a full bare end at the far end, if any do.
4. Those whose first marker is nearest its aim, then those whose second is, and so on. A tie goes
   toward the start.

The aims are that many centers, spread evenly from the plain reply's first center to its last, with
the longer steps first.

So the 75 mm, the pitch and the rule for short wires all hold with zones, and no marker hangs off
the wire or overlaps another. Even spacing and the bare ends give way to zones, so an end may be
left with nothing bare. To prevent that, name the end as a zone.

The longest wire, with any 16 zones, is answered within 2 s, and doesn't hold up other machines. But
wires with zones that are over 1,000 pitches long take turns with each other, so many of those at
once take longer. No other wire waits for them.

## The check code
A scanner that has the key can work out the code. Take the SipHash-2-4 of the label's bytes under
the key's 16 bytes, as a 64-bit number. Write its low 25 bits as five digits of Crockford's base 32
(`0123456789ABCDEFGHJKMNPQRSTVWXYZ`), most significant first. Under the sample key, `W101` hashes to
0xf7b00e1c20f43429, which gives `F8D19`. A mistyped or foreign label passes about once in
33 million.

## Memory
The server may use all the memory of its machine or container, or as much as `STET_MEMORY` says, as
in `STET_MEMORY=256M`. A container's limit also counts the system's buffers for sockets, so there,
set `STET_MEMORY` to a size from this table, and make the container half as large again.

| For | This is enough |
|-|-|
| 200 machines | 256 MB |
| A planner that writes 8 MiB before it reads, by itself | 64 MB |
| 200 machines and such a planner, at the same time | 256 MB |
| Each further such planner | 64 MB more |

It lets in at most one machine for each 1.125 MB, which is 56 with 64 MB and 227 with 256 MB. Any
others get `busy` before any reply. Each one that's let in has room for the longest wire with zones,
and for 128 KB of requests that are waiting for their replies.

Count a client that gets further ahead than that as a planner. Planners aren't turned away for the
size of their jobs. With more of them than the table allows, their writes may stall, and any
connection may be reset.

## What's proved
`stet prove` proves these for every key, and for every label, length, pitch and set of zones.

**Every layout, with or without zones**
- A whole marker lies within 75 mm of each end, and no step is longer than the pitch.
- No marker hangs off the wire, overlaps another or reaches into a zone.
- A wire that's too short for two markers gets exactly one, centered. Any other gets at least two,
  and no more than the rules need.
- A wire that can be marked by these rules is never refused, and a refusal has the right error code.

**Spacing and bare ends**
- Unless a zone is in the way, they're as [described above](#bare-ends-and-spacing), for every size
  of label.
- Unless a zone is in the way, a wire has at least full bare ends whenever one centered marker would
  leave them and be within 75 mm of both ends.
- Markers that give way to zones take the layout that the [four steps](#zones) choose. The search
  for it always ends.

**Markers and the key**
- A marker's text is the whole label, a space and that label's check code, and its width fits that.
- The check code is exactly [as described](#the-check-code), under the key that `SHOP_KEY` spells.
  Any 32 hex digits are a key, and nothing else is.
- If `KNOWN_MARKER` is set, no machine is served unless the key gives exactly that text.
- A reply to a line depends on the key only through the code of the label that was asked for. This
  says nothing of timing.

**Each line that's read**
- A blank line gets no reply, and one leading byte order mark is ignored.
- Any other line is accepted exactly when it's a request. Otherwise the error names its first
  problem.
- The label, length, pitch and zones that are laid out are those in the line.
- The reply has the count, the width and each position once, in order and to the right tenth.
  src/reply_spec.stet spells out its bytes.
- That reply is sent once, and nothing else is, before the next line is read.
- Of these replies, only `unknown_command` closes the connection.

`stet release` also proves that no overflow or bad index in the server's own code can crash a
connection.

**The proofs stop in two places.** They begin with the lines that Stet's listener reads, and end
with the bytes that it's given to send, so a broken connection, a shutdown or a lack of memory can
still cut a reply off. And for a wire with zones that's over 1,000 pitches long, they show that any
reply is right, but it's only tested that one comes.

## What's only tested
`stet test` checks these, on a simulated network and clock where they need one:
- The server starts, hands each connection to the proved code, and exits with the right code.
- The key's hex digits aren't logged, and a wrong `KNOWN_MARKER` stops the server before it listens,
  without showing the right code.
- The check codes of sample labels match those of a separate implementation of SipHash.
- Input is split into lines of up to 1024 bytes, and `line_too_long`, `no_newline` and `busy` are
  sent when they should be.
- Machines that stall or vanish don't affect others, and a reply that's cut off is right as far as
  it goes.
- A machine that pauses for less than an hour, or reads slowly, gets every reply.
- A connection that's silent for an hour, or reads none of a reply for an hour, is closed.
- A finished connection is kept until its last replies have arrived.
- A shutdown answers the requests that have arrived, and cuts off a reply that isn't read in time.

`stet test --scripts` also runs the scripts in test/, which check these on the built server:
- The largest reply, the longest label and 200 machines at once all get the right bytes.
- A client can write 8 MiB of requests before it reads.
- The longest wire with 16 zones is answered within 2 s, and 30 of them don't hold up a short wire.
- Machines that reset their connections during long searches don't hold up another. One that has
  only closed its sending side still gets its reply.
- With 16 or 64 MB, the server says `busy` rather than resetting a machine, and 64 MB is enough for
  a planner.

The scripts in slow/ are run by hand. They check that 256 MB is enough for 200 machines and a
planner, and that a machine can end its job and then pause for eight minutes. Several planners at
once were only tried by hand, with no script.
