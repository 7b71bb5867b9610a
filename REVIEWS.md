# Reviews

## 2027-01-07, at 9683b52
No bug was found. All of this was tried on the built program, with synthetic data only:
- The given cases, and 6,000 random recordings with 22,000 events, against a separate model of the
  rules. They had gaps, rewinds, missing samples, flat spells, 64-bit extremes and every option.
  Each output matched, and so did each when packed and unpacked.
- 1,500 garbled radio streams. Every intact line unpacked, and every `lost` count was exact.
- Odd text and options, a byte-order mark, a 200 MB line, a link, a pipe, a terminal that hangs up,
  a file that's cut short or replaced in use, and the program's own output as its input.
- Signals with a slow or dead link, `nohup`, a full disk, and closed standard streams.
- A day of three sensors at 100 samples a second, which took about 3 s, and rows of 5,000 sensors.

### For the owner to decide
Each of these follows the written rules, but could hurt. Unless they say otherwise, they have three
sensors, the default options, 100 samples a second and noise of 20 counts.

1. **A nearly flat spell still fills the link until a restart.** Every sensor flickers between 0 and
   1 for 60 s, as an unplugged one might, and then the usual noise comes back. That starts an event
   that never ends, and 96% of the hour is copied. Only exactly equal samples count as flat.
   `--floor 16` prevents it. Should the floor have to be given, or a nearly flat spell be left out?
2. **An event that `--within` starts may end while the quake goes on.** If no two sensors shake at
   once, it only lasts for `--tail`. With `--within 2000 --lead 4000`, and 3 s at 30 times the noise
   arriving 15 s apart, the third sensor's shaking is only summarized. With `--within 400`, and a
   second sensor that shakes for 60 s once the first has settled, its last 50 s are. README.md only
   advises raising `--lead`. Should `--tail` follow `--within` too?
3. **Two sensors can meet `--agree 3`.** With `--within 1000`, two knocks on sensor 1 and one on
   sensor 2, within 9 s, give `event 10900 sensors 1 2`. This is the open question in NOTES.md.
4. **Packed lines out of order look like a restart and a loss.** Lines 0 1 3 2 4 give `lost 1`,
   `restart`, `lost 2` and `lost 1`, though all arrived. Lines 0 1 2 3 2 3 4 give `restart` and
   `lost 2`, and write 2 and 3 twice. Can the radio reorder lines, or resend more than its last?
5. **A restart can cost a quake and its aftershock.** A quake at 200 times the noise, from 10 to 25 s
   after the start, gives no event. It's learned as background, so one at 30 times the noise, 55 s
   later, gives none either. Should the background be saved between runs?
6. **A sensor that gives samples more than `--short` apart never votes,** and nothing warns of it.
   With two sensors, one of them in every 200th row, 5 minutes at 200 times the noise give no event,
   even with `--within 400`. Nor does a quake when one of two sensors is dead.

The owner has already accepted these limits in README.md, which behave as it says: noise that stays
up makes an endless event, a slow tremor or an early glitch hides a quake, a knock can join a noisy
sensor, an event winds down if one of two shaking sensors dies, and a large `--short` misses quakes.
