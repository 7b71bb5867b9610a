# Notes

## Open questions
- **Should an event have a longest length?** The background is frozen during an event. So if enough
  sensors become noisier for good, or wake up together after a logger has padded an outage with
  zeros, the event lasts until the filter is restarted. Any limit would let a long tremor hide
  itself, which the spec forbids, so there is none.
- **Who has to settle?** The spec says "until they settle". Here an event winds down once too few
  sensors are left to agree, so that one sensor that the quake broke can't hold the link for good.
- **What does the post's logger write?** The spec gives no formats. Here both input and output are
  lines of text, and time is a sample number that goes up by one with each row.

## Rules that always hold
1. Every sample is either copied exactly or counted in one summary, in the order that it arrived.
2. A summary gives the true minimum, maximum and count of each sensor's samples.
3. Every gap in the recording is stated, and no summary reaches across one.
4. One sensor alone can't start an event when agreement is required.
5. When enough sensors rise together, the lead-up and every row until they settle are copied.
6. The background level stays frozen during an event, so a long tremor can't hide itself.
