# Reviews

Each review describes the program as it was then. Cases 3, 7, 8 and 10 have since been fixed.

## 2027-01-07, at 9683b52
No bug was found. All of this was tried on the built program, with synthetic data only:
- The given cases, and 6,000 random recordings with 22,000 events, against a separate model of the
  rules. They had gaps, rewinds, missing samples, flat spells, 64-bit extremes and every option.
  Each output matched, and so did each when packed and unpacked.
- 1,500 garbled radio streams. Every intact line unpacked, and every `lost` count was exact.
- Odd text and options, a byte-order mark, a 200 MB line, a link, a pipe, a terminal that hangs up,
  a file that's cut short or replaced in use, and the program's own output as its input.
- Signals with a slow or dead link, `nohup`, a full disk, and closed standard streams.
- A day of three sensors at 100 samples a second, which took about 3 s, and rows of 5,000 sensors.

### For the owner to decide
Each of these follows the written rules, but could hurt. Unless they say otherwise, they have three
sensors, the default options, 100 samples a second and noise of 20 counts.

1. **A nearly flat spell still fills the link until a restart.** Every sensor flickers between 0 and
   1 for 60 s, as an unplugged one might, and then the usual noise comes back. That starts an event
   that never ends, and 96% of the hour is copied. Only exactly equal samples count as flat.
   `--floor 16` prevents it. Should the floor have to be given, or a nearly flat spell be left out?
2. **An event that `--within` starts may end while the quake goes on.** If no two sensors shake at
   once, it only lasts for `--tail`. With `--within 2000 --lead 4000`, and 3 s at 30 times the noise
   arriving 15 s apart, the third sensor's shaking is only summarized. With `--within 400`, and a
   second sensor that shakes for 60 s once the first has settled, its last 50 s are. README.md only
   advises raising `--lead`. Should `--tail` follow `--within` too?
3. **Two sensors can meet `--agree 3`.** With `--within 1000`, two knocks on sensor 1 and one on
   sensor 2, within 9 s, give `event 10900 sensors 1 2`. This is the open question in NOTES.md.
4. **Packed lines out of order look like a restart and a loss.** Lines 0 1 3 2 4 give `lost 1`,
   `restart`, `lost 2` and `lost 1`, though all arrived. Lines 0 1 2 3 2 3 4 give `restart` and
   `lost 2`, and write 2 and 3 twice. Can the radio reorder lines, or resend more than its last?
5. **A restart can cost a quake and its aftershock.** A quake at 200 times the noise, from 10 to 25 s
   after the start, gives no event. It's learned as background, so one at 30 times the noise, 55 s
   later, gives none either. Should the background be saved between runs?
6. **A sensor that gives samples more than `--short` apart never votes,** and nothing warns of it.
   With two sensors, one of them in every 200th row, 5 minutes at 200 times the noise give no event,
   even with `--within 400`. Nor does a quake when one of two sensors is dead.

The owner has already accepted these limits in README.md, which behave as it says: noise that stays
up makes an endless event, a slow tremor or an early glitch hides a quake, a knock can join a noisy
sensor, an event winds down if one of two shaking sensors dies, and a large `--short` misses quakes.

## 2027-01-07, at f2c9cf9
No bug was found. This review looked where the one above didn't, on the built program, with synthetic
data and a simulated radio:
- A logger running in real time into a 9600 baud link, plain and packed, stopped during a quake.
- Pseudo-terminals as serial ports, sockets, a reset connection, non-blocking pipes, a FIFO with no
  writer yet, suspending and resuming, a rotated log, and output appended to the input file.
- A million damaged lines, and a standard error that's full, closed or never read.
- Six million rows, one to a read, through both ends. Each stayed under 3 MB. A block of three million
  rows unpacked exactly, and very large windows were about as fast as the defaults.
- Odd spellings of options and file names, and options at their 64-bit limits.
- Faults of loggers and sensors: stuck values, zero fill, repeated glitches, mixed rates, sensors that
  take turns, rows that are doubled or sent again, a counter that wraps, and clock times.

### For the owner to decide
None of these breaks a written rule, but each could hurt. They have the same setup as those above.

7. **A sensor that sticks ends the event, where one that dies doesn't.** Two sensors shake at 100
   times the noise from 300 to 600 s. If one gives `-` from 320 s on, the whole quake is copied. If it
   holds its last value, it counts as calm: `settled 33580` is sent, and the other's last 264 s are
   only summarized. Sticking at 0 or at full scale does the same. Should a flat sensor count as silent?
8. **A stop during a quake loses rows, even if the link is working.** Without `--pack`, at 9600 baud,
   SIGTERM came 94 s into a quake at 200 times the noise. The link couldn't take what was held in 30 s,
   so 879 rows were lost, and the output ended in `8650079 1252 2961 89`, whose last sample was 8937.
   Another 4,442 rows were still unread in the pipe. Should it wait while the link makes progress?
9. **A slow link holds up the logger.** In such runs, the logger's pipe filled as early as 34 s into the
   quake, or 27 s with `--pack 1`. A logger that can't wait then loses the strongest shaking.
   `--pack 100` kept up, and prevented case 8 too. Should README.md advise it for any live post?
10. **A standard error that nobody reads stops the filter.** With it on an unread pipe, about 650
    damaged lines were enough, and a later quake was never sent. An unread terminal stops it too.
    Should reports be dropped when they can't be written?
11. **README.md's `tail -n +1 -f` goes deaf when the log is rotated.** Once the file was renamed and a
    new one begun, a quake gave no event and no message. `tail -n +1 -F` followed it.
12. **Clock times in place of sample numbers flood the link, with exit code 0.** In milliseconds, each
    quiet row gives a `gap` and a `quiet` line, and the output is 3.8 times the input. In microseconds,
    a quake at 30 times the noise gives no event either. Whole seconds, or each row written twice,
    flood it with `rewind` lines. Should a break at every row bring a warning?
13. **A serial port in its default mode spoils long packed lines.** It cuts a line at about 4,096 bytes.
    With `--pack 500`, and 90 s at 100 times the noise, `--unpack` on such a port gave `lost 18`, which
    was the whole quake. `--pack 100` was fine. Should README.md say to put the port in raw mode?
14. **Twice the noise is enough for an endless event, if it follows a quake.** Noise that doubles by
    itself gives no event. After 30 s at 30 times the noise, it keeps the event going, and 92% of the
    hour is copied. The limit is already accepted, but README.md doesn't say how little it takes.
