# Reviews

## 2027-01-07, second review, at 43ab3c8 (the same code as below)
**No bug found.** This looked where the review below didn't, again on the built server.

### What was tried
- **A real hour:** 54 connections, over 65 minutes. After a pause of 59 minutes, each got every
  reply, whether it had been idle, was in the middle of a line, or had up to 7.7 MB of replies
  waiting. So did those that read 110 bytes a second, or paused twice for 32 minutes. Silent ones
  were closed at 3,600 s. One that left 7.7 MB unread for over an hour was reset.
- **An unplugged machine,** imitated by a client socket that drops every packet: an idle one was
  dropped after 192 s, and one with replies waiting after 16 to 18 minutes. Those that came back
  after 30 or 60 s lost nothing.
- **Little to run on:** `STET_MEMORY` of 16, 64 and 256 MB with up to 200 machines, 64 file
  descriptors, and one core. The server stayed up and sent no wrong byte, but see 7 below.
- **Long wires with zones, refusals included:** 25,280 requests of up to 1 km matched a brute-force
  model of README.md's "Zones" in every center, given the server's own plain reply. Of those, 7,636
  had moved markers, and 13,625 were refused for their zones. A hunt for the slowest search tried
  38,000 wires of 1 km, and none took over 0.1 s of processor time.
- **Streams:** first lines that resemble HTTP, split at every byte, and every byte value in a first
  line. Jobs of 230 and 615 MB on one connection took under 12 MB, and didn't hold up another
  machine. 20,000 connections that hung up at once left no socket or memory behind.
- **Restarts:** on the same port after SIGKILL, SIGHUP and SIGTERM in the middle of a job, and a
  server that was suspended for 25 s during a job with long searches.

Not tried: a real network, and a client that isn't on Linux.

### For the owner to decide
README.md names each of these, so none is a bug, but each could hurt a user. They add to the six
below.

7. **A server that's short of memory resets machines in the middle of a job,** with no `busy`. With
   `STET_MEMORY=64M`, 200 machines each asked for four 1 km wires with zones, and paused for 10 s.
   Of the 126 that were let in, 3 were reset. With 16 MB, so were 2 of 16 planners with jobs of 8 MiB.
   None was with 256 MB. README.md doesn't say how much memory is enough.
8. **A mistyped key goes unnoticed until a wire is scanned.** Restarted with the sample key's last
   digit as `e`, the server answers `MARK W101 35 400` with `OK` and `99GSJ` in place of `F8D19`. It
   also takes the published sample key with no warning. Asking for a known label after each start
   would catch both.
9. **A small zone in the middle of a short wire makes it unmarkable, though two markers would fit.**
   `MARK W101 80 400 AVOID 38-42` gets `no_room`, since its one marker has to be centered. With 86 in
   place of 80, it gets two markers.

## 2027-01-07, at d0c6555 (labels of up to 32 characters)
**No bug found.**

### What was tried
All of it was on the built server, over real sockets.
- **Layouts and codes:** 143,360 requests matched a separate model of README.md byte for byte, under
  a random key. They took in every label size on every length up to 330 mm, and 80,000 wires with
  zones. 2,500 wires of about 1 km with zones were each answered within 0.1 s, and every layout
  among them was valid. Their refusals weren't checked.
- **Odd lines:** labels such as `AVOID`, `/W1` and `HTTP/1.1`, control and non-ASCII bytes, huge and
  zero-padded numbers, bad zones, lines of 1024 and 1025 bytes, and a reply fed back as a request.
- **Jobs:** a blank, overlong or cut-off line after up to 200,000 wires, 8 MiB written before any
  reading, and about 40 MB read slowly, with long searches in it. No reply was lost.
- **Pauses:** 400 s when idle, in the middle of a line, with replies waiting, and after the end of a
  job. A whole hour, an unplugged machine and a server that's short of memory weren't tried.
- **Many machines:** 1,000 long searches at once, 200 machines that vanish, and a full server.
- **Starting and stopping:** bad keys, and SIGTERM and SIGINT during jobs, searches and pauses.

### For the owner to decide
README.md or NOTES.md names each of these, so none is a bug, but each could hurt a user. PANEL is
`=A1+CAB2-X12:14/=A1+CAB3-K3:A1`.
1. **Some ordinary panel wires can't be marked.** `MARK PANEL 100 400` gets `no_room`, as does every
   length from 91 to 119 mm. A pitch near the marker's width is worse: at 60 mm, 1,037 lengths are
   refused, up to 4,291 mm. The message gives only the width, so it doesn't show whether a longer
   pitch would help. This is the open question in NOTES.md.
2. **A marker can be put where the wire is stripped, with a plain `OK`.** `MARK PANEL 120 400` leaves
   0.4 mm bare at each end, and `MARK PANEL 60 400` leaves 0.2 mm. `MARK W101 1000 400 AVOID 18-75`
   leaves none at the start. Only naming the ends as zones guards against that.
3. **Anyone who can reach the port can get any label's check code,** and so make a foreign wire scan.
   They can also hold every place by sending one request on each connection, and then other machines
   get `busy`.
4. **One caller's long wires with zones delay everyone else's.** Behind 1,000 connections that each
   asked for a 1 km wire with zones, `MARK W101 101000 100 AVOID 500-510` took 16 s. Searches seem to
   go on for machines that have gone: just after 200 such machines reset, a 1 km wire took 2.5 s.
5. **A blank line in a job drops the rest of it,** with one `unknown_command`. So does a byte order
   mark at the start of a job file. A last line with no newline gets neither a reply nor an error.
6. **A planner that writes well over 8 MiB before it reads hangs, with no error.** Its writes stalled
   at about 13 MB, and the server allows such a stall an hour.
