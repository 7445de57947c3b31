# Notes

## Rules that must always hold
1. Each hit belongs to at most one event, and none goes missing from the accounts. A hit is set
   aside only for the reason that its fate names, and the report counts it there.
2. Live and blind time total the run, to the nanosecond. A nanosecond is live exactly when enough
   sensors were listening in it.
3. Splitting the input into different files, in any order, never changes the events or the slides.
4. No event has an echo in it, or a hit from when its sensor was busy or the detector was blind.
5. Hits that light can connect are grouped together, and no others are.
6. One sensor alone never makes an event. In the run and in each slide, a group is an event exactly
   when it has `--min-sensors` different sensors, or has at least two and one of them is a trigger.
7. A slide has each `prompt`, `delayed` and `noise` hit exactly once, on its own sensor, and never
   outside the run, in blind time or while that sensor is busy.
8. Slides never change the real events, any hit's fate or the live time.
9. Adding a trigger never loses an event, or changes an event's prompt hits, in the run or in a
   slide. Nor does it change the live time, or which hits are set aside.

## Other rules
These are the ones that neither SPEC.md nor README.md gives.

### Input and options
- The defaults suit a small detector in water, and nothing warns if `--reach-m` is left out.
- A hit that's given twice counts once, and its repeat is an echo. A sensor listed twice is refused.
- Any bad row, such as one for an unknown sensor, stops the run before anything is printed. So does
  a file with no header, even an empty one, or a header that repeats a column that's read.
- Ignored columns still have to be valid CSV, in UTF-8. A quoted cell may run over several lines,
  and a row may be up to 1 MiB. A file's last line needs no line ending.
- An unknown `--trigger` is a bad option, and the message gives every such name.
- A mistake in the input is reported first, then an unknown trigger, and then too many slides. Those
  are refused whatever is printed.

### Events
- A hit that's set aside still has echoes, which can cost an event in live time.
- Hits at the same time go in the order of their sensors' names. That settles how events are
  numbered, and which of two prompt hits is the latest.
- A stray hit during an event, after its first hit, is delayed too.
- A group or a delayed link can reach across blind time.

### Slides
- Every sensor gets a number, with or without hits. Names go in byte order, so 10 is before 9.
- `--print chance` has a row for `--min-sensors`, and for each other number of sensors that a real or
  slide event has.
