# Keep the Shaking

A seismic post records more than its radio link can carry. This command sits between the logger and
the radio. It passes ground motion samples at full detail around tremors, and reduces the quiet
stretches to summaries.

## A first run
Build it with `stet build -o tmp/keep-the-shaking`. It reads a file or standard input, and writes
each line as soon as it's decided.

Each line of input is a *row*: a time, which is a sample number that goes up by one, and then an
integer for each sensor, or `-` if that sensor gave nothing. The windows in this example are tiny,
to fit a tremor into a few rows.

```sh
tmp/keep-the-shaking --sensors 2 --short 1 --long 3 --lead 2 --tail 1 <<END
0 0 100
1 1 101
2 0 100
3 70 101
4 0 100
7 1 101
8 0 100
9 500 40
10 -500 160
11 -500 160
12 -499 -
13 -500 160
END
```
```text
quiet 0 4 0..70/5 100..101/5
event 9 sensors 1 2
gap 5 6
7 1 101
8 0 100
9 500 40
10 -500 160
11 -500 160
settled 12
quiet 12 13 -500..-499/2 160..160/1
```
The knock on the first sensor at 3 only shows as a maximum. Both sensors rise at 9, which starts an
*event* and releases its *lead-up*, the two rows before it.

| Output line | Meaning |
|-|-|
| `TIME SAMPLE…` | A row at full detail. |
| `quiet FIRST LAST MIN..MAX/COUNT…` | A summary of the rows from FIRST to LAST, for each sensor. A count below the number of rows means missing samples, and `-` means none at all. During an event, only rows with no samples at all are summarized. |
| `gap FIRST LAST` | Nothing was recorded from FIRST to LAST. |
| `rewind FROM TO` | The clock stood still or went back. The rows on both sides are kept. |
| `event TIME sensors N…` | The votes of these sensors, counted from 1, started an event at TIME. The lead-up comes next. |
| `settled TIME` | The event is over, and TIME is the first row after it. |

## Running a live post
For three sensors with noise of about 20 counts, and a radio on the serial port `$RADIO`, run:
```sh
stty -F "$RADIO" raw
tail -n +1 -F logger.txt | tmp/keep-the-shaking --sensors 3 --floor 16 --pack 100 > "$RADIO"
```
- Follow a log by `tail -n +1 -F`. With `-f`, it goes deaf when the log is rotated.
- Have the logger write sample numbers as its times. Clock times flood the link, since each row then
  looks like a gap or a rewind.
- Set `--floor` near the site's noise. Otherwise sensors that flicker for 60 s, or are flat within
  their first `--long` samples, make the usual noise look like a tremor, and that event may never
  end.
- Keep both `--lead` and `--tail` well above `--within`. Otherwise the shaking at the first sensor
  isn't copied, or the event ends before the quake reaches the last.
- Keep `--long` well above `--on` times `--short`, or the background keeps pace, and tremors are
  missed with no warning. With the other defaults, `--short 750` misses a sudden one at 6 times the
  noise. If `--long` is only about `--off` times `--short`, or less, even a strong quake is missed:
  `--short 2000` misses one at 200 times the noise.
- Use `--pack 100` on a slow link, or the link may hold up the logger.
- Put a serial port in raw mode, at the far end too. Its default mode cuts long lines.
- Give a service manager a stop timeout that's long enough for the link to take what's held.

## Options
The defaults suit 100 samples a second.

| Option | Default | Meaning |
|-|-|-|
| `--sensors N` | required | How many samples each row has. |
| `--agree N` | 2 | How many different sensors it takes to start an event, and to keep it going. |
| `--within N` | 0 | How long a vote goes on counting. |
| `--short N` | 100 | How many samples the recent level and the center average over. |
| `--long N` | 3000 | How many samples the background averages over. |
| `--on RATIO` | 4 | How many times its background a sensor rises at. |
| `--off RATIO` | 1.5 | How many times its background a sensor settles below. |
| `--floor N` | 1 | The least background to compare with, in counts. |
| `--lead N` | 1000 | How many rows to copy before an event. |
| `--tail N` | 1000 | How many rows to copy after the sensors settle. |
| `--summary N` | 1000 | The most rows that one summary covers. |
| `--pack N` | off | Packs the output for the radio, with up to this many copied rows in a line. |

## When a sensor votes
Each sensor is judged on its own samples. Its *shaking* is their distance from their own moving
center, so a constant offset doesn't count. Its *recent level* and its *background* are exponential
moving averages of that. The background is a plain mean until it has learned `--long` samples, and
the sensor can't rise before then.

A sensor *rises* when its recent level reaches `--on` times the larger of its background and
`--floor`. Its *settling level* is `--off` times that larger value. Until its recent level falls
below its settling level, it's raised, and it *votes* in each row where it has a sample. Outside an
event, it has to rise again if two of its samples are more than `--short` apart.

A sensor is *stuck* while its latest sample equals each of its previous `--short` samples. Gaps,
rewinds, missing samples and events don't break such a run.

No background changes during an event, so a long tremor can't hide itself. Outside one, once a
sensor has learned `--long` samples:
- It learns nothing while it's stuck, so that a flat spell can't wear its background down.
- Otherwise, if its recent level, counting the new sample, is at or above its settling level, the
  background averages in the settling level in place of the sample's shaking. So a tremor or a large
  glitch only lifts it slowly. A spike that's too small to lift the recent level that far is learned
  in full, and can count for up to `--short` times as much.

## When an event starts and ends
Outside an event, a vote counts while the row's time is at most `--within` after it, even if its
sensor has since settled or gone silent. So at 100 samples a second, `--within 400` lets a brief
quake reach the next sensor 4 s later. A gap uses up `--within`. Votes from before a rewind don't
count after it, and nor do those from before or during an event, once it's over. Those in the row
that `settled` names do.

An event starts in the first row where `--agree` different sensors have a vote that counts. Each
counts once, however often it votes.

The event then goes by each row's own votes. Its tail starts again in each row where `--agree`
sensors vote, or where some do and they're all that are left. A sensor is *left* if it has a sample
in that row, or was settled at its last one, no more than `--tail` ago. A stuck sensor is only left
if it votes. Any other row that has a sample counts toward the tail, and the event goes on for
`--tail` of those. A row with no samples doesn't count, and never ends it.

Each of an event's rows that has a sample is copied, even from a stuck sensor. So is its lead-up, of
up to `--lead` rows back from the row that starts it. No other row is.

## Input and damaged lines
Lines end in LF or CR LF, and spaces or tabs separate the numbers. Blank lines, and those that begin
with `#`, are ignored. `NaN`, in any mix of capitals, means the same as `-`, and is copied as `-`.

Any other line that isn't a row is damaged, and is skipped whole. So are these:
- More than 1,000,000 bytes without an LF make one damaged line, even if it's a comment. A CR counts
  as a byte. Such a line is reported as soon as it passes that length, and only once, even if it
  never ends. It isn't held in memory, and reading goes on after its LF.
- Anything after the input's last LF is one damaged line, even if it's only spaces or a comment,
  since it may have been cut short. So is a whole input that has no LF, unless it's empty.

A run's first 100 damaged lines are reported on standard error, and after those only the 1,000th,
the 10,000th and so on. So the reports fit in a pipe that nobody reads. If any went unreported, then
however the reading ends, the last report is `keep-the-shaking: skipped N lines in total`.

## Stopping and exit codes
At the end of the input, after a failed read, and on SIGINT, SIGTERM or SIGHUP, the rows still held
are summarized and sent. Without a signal, the program waits for the link for as long as it takes,
and reads nothing meanwhile.

After a signal, it goes on sending for as long as the link keeps taking bytes. It only gives up, and
says so, once 30 seconds have passed since the signal in which the link took nothing. Either way, it
ends by that signal. So on a link of 240 bytes a second or more, a stop loses no row that was read,
with two exceptions:
- A second Ctrl-C ends the program at once, as SIGKILL does.
- A link behind large buffers, such as a relay's or a TCP connection's, can look dead. It only
  counts as taking bytes when the system accepts more. A full pipe does that every 4,096 bytes, so
  even there a reader slower than about 140 bytes a second looks dead.

The exit code is 1 if any line was damaged, 2 for a bad option or input that can't be read, 3 if
output was lost, and otherwise 0.

## Packing for the radio
At the post, `--pack N` changes only the output's form. Adding `--pack 3` to the first run gives:
```text
0 quiet 0 4 0..70/5 100..101/5 c744f6e0
1 event 9 sensors 1 2 76d34d06
2 gap 5 6 b37fe989
3 rows 7 A@g^ iE@vB e0bac9b8
4 rows 10 f^? _I? 0f9c9b2a
5 settled 12 e613de14
6 quiet 12 13 -500..-499/2 160..160/1 76489f92
```
Each line is `NUMBER BODY CHECK`. NUMBER counts the run's lines from 0, and CHECK is gzip's CRC-32
of all that's before the last space. BODY is the plain line, except that each run of copied rows is
cut into blocks of N, the last perhaps shorter. A block is sent once it's full, a row comes that
can't join it, or the reading ends in any way.

A block is `rows FIRST WORD…`, with its first row's time and a word for each sensor. In a word, `-`
is a missing sample. For any other, D is the sample minus that sensor's previous one in the block,
or minus 0 if there's none. The word has 2D, or −2D−1 if D is negative, in base 32, lowest digit
first. Each digit is the ASCII character 63 above it, or 95 above for all but the last. So 1,
missing, 0, 16 is `A-@_@`.

At the far end, `--unpack` reads a file or standard input, and writes the plain lines as each packed
one arrives. It takes no other option, even at its default value. Here the radio has lost line 2,
and changed a letter in line 3:
```sh
tmp/keep-the-shaking --unpack <<END
0 quiet 0 4 0..70/5 100..101/5 c744f6e0
1 event 9 sensors 1 2 76d34d06
3 rows 7 C@g^ iE@vB e0bac9b8
4 rows 10 f^? _I? 0f9c9b2a
5 settled 12 e613de14
END
```
```text
quiet 0 4 0..70/5 100..101/5
event 9 sensors 1 2
lost 2
10 -500 160
11 -500 160
settled 12
```

| Output line | Meaning |
|-|-|
| `lost COUNT` | This many packed lines are missing or were damaged. Each may have held a whole block. |
| `restart` | The numbers went back, so the post has begun a new run. |

Lines end in LF or CR LF. Empty ones are ignored, and so is an exact repeat of the last good one. A
line with no ending, the wrong form, a wrong check or a malformed block is damaged, and is skipped
whole. The exit code is 1 if any line was damaged or lost, and a restart alone is fine. It reports
damage as the filter does, and failed reads, lost output and signals end it in the same ways.

## Limits
Some quakes are missed, or only partly copied:
- A slow enough tremor is learned as background. At the defaults, one that takes 4 minutes to grow
  to 30 times the noise gives no event.
- Nothing is saved between runs, so a quake just after a restart is missed. Within a sensor's first
  `--long` samples, a quake or a glitch is learned as background, and can hide a later quake too.
- A sensor whose samples are more than `--short` apart never votes.
- Without `--within`, sensors have to share a row to agree. If they take turns, no event starts.
- If one of two shaking sensors dies or sticks while a third is calm, the tremor is only summarized
  after the tail.
- Only exactly equal samples make a sensor stuck. One that flickers by a count is taken to be calm.

Some events aren't quakes, or outlast them:
- An event has no longest length. If enough sensors turn noisier for good, or the only one that's
  left stays noisy, it lasts until the filter is restarted. After a quake, twice the noise is
  enough.
- A sensor that turns noisy alone stays raised until its background catches up, which at the
  defaults takes about 3 minutes for 30 times the noise. Meanwhile a knock on another can start an
  event.
- With `--within`, unrelated knocks on `--agree` sensors can start an event.

Bad input and a bad radio can cost more than they spoil:
- Any word but `-` or `NaN` in place of a sample costs the other sensors' samples on that line too.
- CR alone doesn't end a line. Such input is one damaged line, and none of it is sent.
- If the radio loses an LF, the packed lines on both sides of it arrive as one damaged line.
- Packed lines that are lost at the end of a run can't be counted, since no later number shows them.
- A packed line that comes late is taken for a restart, and the `lost` counts are then too high.
- Losses can hide a restart. If the first line that's heard from the new run has a higher number
  than the last from the old one, they look like one run, and any `lost` count is too low.
- The check is for accidents. About one in 2^32 badly garbled lines passes it, and anyone can forge
  it.

The program can also be held up, or run out of memory:
- A standard error that takes nothing at all holds it up.
- Stalled input holds an unfinished block, of up to N − 1 rows, for as long as the stall lasts. Both
  ends hold a whole block in memory, at about 80 bytes a row for three sensors.
- `--unpack` takes lines of any length, so it holds input that has no LF in memory until it ends.

## What's proved, and what's tested
The proofs begin at the lines and options that Stet's library hands over, and end at the bytes that
it says were written. They hold unless a write fails or the program is killed. Giving up on the link
after a signal counts as a failed write, and what was held is then lost.

These are proved of the post:
- It reads until the input ends, a read fails or a signal stops it. Each line that it reads gives
  the row that it spells, if it spells one. A line with no ending never gives a row.
- It takes no line that's too long, drops none as too long that isn't, and never waits for more than
  1,000,001 bytes of one.
- However the reading ends, each row that was read is either copied exactly or counted in one
  summary, in order. Each gap or rewind is stated exactly, in its place.
- A summary covers consecutive rows, and has each sensor's true minimum, maximum and count.
- The rules above on votes and events are applied to every row, with the options' values, to within
  a rounding of 2^-32 counts at each step. Each event has one `event` line, which names the right
  sensors, and one `settled` line when it ends.
- The text that's written is exactly those lines, and a copied row reads back as the same row. With
  `--pack`, it's whole lines that unpack to exactly those, byte for byte.

In case a rule is itself mistaken, these are proved as well:
- No event starts unless `--agree` sensors have been above their backgrounds, no more than
  `--within` before it, with no rewind or event between.
- No event winds down while `--agree` raised sensors give samples and stay at or above their
  settling levels, or while some sensor votes and each of the others is raised or stuck.
- Outside an event, once a sensor has its background, each sample that leaves it too noisy to settle
  lifts that background, unless the sensor is stuck.

These are about levels and votes. It isn't proved that every tremor starts an event, that the event
lasts as long as the tremor, or that it ever ends. The limits above have cases where they don't.

These are proved of `--unpack`:
- It never takes a line that has no ending. A damaged line adds nothing to the output, and changes
  nothing about the lines after it.
- A good line with any one byte changed is no longer a good line.
- Every good line is written in full, whatever came before it, unless it repeats the last good one.
- If lines arrive in the order that they were sent, those lost between two good lines of one run are
  stated with their exact count.
- Nothing is written but the good lines, `restart` and `lost`.

No index, overflow or contract in this program's own code can fail, short of counting 2^56 lines.
Two panics that no run should reach are checked at run time: a summary of 2^63 rows, and an empty
lead-up where there has to be a row. Running out of memory isn't ruled out.

These are only tested:
- which end runs and which input it opens, the options' defaults and limits, and exit codes
- messages, which damaged lines are reported, and their total
- that a line over the limit is dropped up to its LF and no further
- that a sensor that turns noisier by itself does settle in the end
- that a signal stops the reading, and when the link is then given up
- that output doesn't wait for more input, and that a slow link is waited for
- the length of summaries, and where `event` and `settled` stand among the other lines
- where blocks are cut, and that each is sent as soon as it can be

The tests compare whole outputs of the filter and of the command with a plain model, audit three
hours of synthetic ground motion line by line, and pack and unpack it. No real seismograms or radio
have been tried, so nothing shows that the default thresholds suit the post. AGENTS.md says where to
find the code and the tests for each subject.
