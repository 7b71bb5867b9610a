# Keep the Shaking

Passes ground motion samples at full detail around tremors and reduces quiet stretches to summaries,
for a monitoring post with a thin data link.

Build it with `stet build -o tmp/keep-the-shaking`. It reads a file or standard input, and writes
each line as soon as it's decided, so it can sit between the logger and the radio.

## Example
Each line of input is a sample number, which goes up by one, and then an integer for each sensor, or
`-` if that sensor gave nothing. The windows here are tiny, to fit a tremor into a few rows.

```sh
tmp/keep-the-shaking --sensors 2 --short 1 --long 3 --lead 2 --tail 1 <<END
0 0 100
1 1 101
2 0 100
3 70 101
4 0 100
7 1 101
8 0 100
9 500 40
10 -500 160
11 -500 160
12 -499 -
13 -500 160
END
```
```text
quiet 0 4 0..70/5 100..101/5
event 9 sensors 1 2
gap 5 6
7 1 101
8 0 100
9 500 40
10 -500 160
11 -500 160
settled 12
quiet 12 13 -500..-499/2 160..160/1
```
The knock on the first sensor at 3 only shows as a maximum. Both sensors rise at 9, which releases
the two rows before it.

| Output line | Meaning |
|-|-|
| `TIME SAMPLE…` | A row at full detail. |
| `quiet FIRST LAST MIN..MAX/COUNT…` | A summary of the rows from FIRST to LAST, for each sensor. A count below the number of rows means missing samples, and `-` means none at all. |
| `gap FIRST LAST` | Nothing was recorded from FIRST to LAST. |
| `rewind FROM TO` | The clock stood still or went back. The rows on both sides are kept. |
| `event TIME sensors N…` | These sensors, counted from 1, started an event at TIME. The lead-up comes next. |
| `settled TIME` | The event is over, and TIME is the first row after it. |

## Options
A sensor's shaking is the distance of its samples from their own moving center, so a constant offset
doesn't count. Its recent and background levels are exponential moving averages of that. The defaults
suit 100 samples a second.

| Option | Default | Meaning |
|-|-|-|
| `--sensors N` | required | How many samples each row has. |
| `--agree N` | 2 | How many sensors have to be raised at once to start an event. |
| `--short N` | 100 | How many samples the recent level and the center average over. |
| `--long N` | 3000 | How many samples the background averages over. A sensor can't rise until it has given this many. |
| `--on RATIO` | 4 | A sensor rises at this many times its background, |
| `--off RATIO` | 1.5 | and settles below this many. |
| `--floor N` | 1 | The least background to compare with, in counts. Set it near the site's usual noise, so that a flat spell can't make that noise look like an endless tremor. |
| `--lead N` | 1000 | How many rows to copy before an event. |
| `--tail N` | 1000 | How many rows to copy after the sensors settle. |
| `--summary N` | 1000 | The most rows that one summary covers. |

A damaged line is reported on standard error and skipped. The exit code is 1 if there were any, 2 for
a bad option or input that can't be read, 3 if output was lost, and otherwise 0. At the end of the
input, after a failed read, and on SIGINT, SIGTERM or SIGHUP, the rows still held are summarized and
sent.

## What's proved, and what's tested
Proved of the filter, for every row that it's given:
- Each row is either copied exactly or counted in one summary, in order.
- A summary covers consecutive rows, and has each sensor's true minimum, maximum and count.
- Each gap or rewind is stated exactly, in its place.
- A row that the detector puts in an event is copied at once, after its lead-up. No other is copied.

Proved of the detector:
- An event starts exactly when enough sensors vote for it. If `--agree` is above 1, at least two
  sensors gave a sample in that row and have recent levels above their backgrounds.
- An event goes on while enough sensors vote, and then for `--tail` rows.
- No sensor's background changes during an event.

Only tested: reading and writing lines of text, the arithmetic of the levels, the `event` and `settled`
lines, the length of summaries, signals, and that the command passes each row through the detector and
the filter. The tests compare whole outputs with a plain model, and audit three hours of synthetic
ground motion line by line. No real seismograms have been tried. Overflow and indexes are checked at
run time where they aren't proved.
