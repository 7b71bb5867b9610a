# Notes

## Rules that always hold
1. Every sample of an undamaged line is either copied exactly or counted in one summary, in the
   order that it arrived. Nothing from a line without an ending is ever sent.
2. A summary gives the true minimum, maximum and count of each sensor's samples.
3. Every gap in the recording is stated, and no summary reaches across one.
4. No event starts on fewer than `--agree` different sensors, so one alone can't start one when
   agreement is required.
5. When enough sensors rise together, the lead-up and every sample until they settle are copied. A
   sensor that's stuck never ends an event while all the others still shake.
6. The background level stays frozen during an event, so a long tremor can't hide itself.
7. Once a sensor has its background, no sample, however large, lifts it faster than README.md's rule
   on the settling level allows, and none lowers it while the sensor is stuck.
8. Outside an event, a sensor that turns steadily noisier by itself still settles in the end.
9. Unpacking a run's packed output gives, byte for byte, what that run would write without `--pack`.
10. Nothing from a damaged packed line is ever written, and every good one unpacks in full, whatever
    was lost around it.
11. Lines lost between two good lines of one run are always stated, with their exact count.
12. A vote never helps to start an event more than `--within` after its time, or across a rewind or
    an earlier event. So at `--within 0`, only a row's own votes can start one.
13. On a link of 240 bytes a second or more, a signal to stop loses no row that was read. There are
    two exceptions: a second Ctrl-C ends the program at once, and a link behind large buffers can
    look dead and be given up.

## Other rules
- Samples are 64-bit integers, and so are times, from 0 up. A copy keeps the value and not the
  spelling, so `+007` is sent as `7`.
- A byte-order mark at the start of the filter's input is dropped, but counts toward the 1,000,000
  bytes that a line may have.
- A line that a signal or a failed read cuts off is dropped, and isn't reported as damaged, unless
  it had already passed that limit.
- The total of skipped lines counts those that were reported too. It comes after what's held has
  been sent, and after any other message.
- A damaged line's time shows as a gap, if there are rows on both sides of it.
- A gap is stated along with the row after it. While the input is stalled, nothing is sent.
- A gap doesn't end an event, and the lead-up and the tail reach across it. A lead-up doesn't reach
  back into the event before.
- The row that starts an event never counts toward its tail, however few sensors vote in it. If the
  input ends during an event, there's no `settled` line.
- A sensor stays raised through missing samples, until it settles or has to rise again. One that's
  still raised after a rewind or an event counts again from its next vote.
- When a sensor's time moves by more than `--short` between two of its samples, its center starts
  afresh. Outside an event, so does its recent level. Its background is always kept.
- After a signal to stop, rows that are still unread stay unread, and a second SIGTERM or SIGHUP
  changes nothing. A power cut loses what's held.
- A row with no samples during an event can't join a block, so it sends the block at once, though
  its own summary comes later. A damaged line of input doesn't send it.
- A packed line's NUMBER is digits alone, and fits in a signed 64-bit integer. Its BODY isn't empty.
  So a line of spaces is damaged, and so is one that begins with `#` or a byte-order mark.
- A body is a block if it's `rows`, or begins with `rows` and a space. One space separates its
  parts, and any more damage it.
- A block's FIRST may be spelled as any time in the filter's input may, and a difference may have
  more digits than it needs. `--pack` never writes either.
- A repeat of the last good line is ignored whichever ending it has, and even after damaged lines.
