# Notes

## Open questions for the owner
There are none.

## Rules that must always hold
1. Each hit belongs to at most one event, and no hit goes missing from the accounts.
2. One sensor alone never makes an event.
3. Live and blind time total the run, to the nanosecond.
4. A nanosecond is live exactly when enough sensors were listening in it.
5. Splitting the input into different files, in any order, never changes the events.
6. No event has an echo in it, or a hit from when its sensor was busy or the detector was blind.
7. Hits that light can connect are grouped together, and no others are.
8. A group is an event exactly when it has `--min-sensors` different sensors, or has at least two and
   one of them is a trigger. That goes for the run and for each slide.
9. A hit is set aside only for the reason that its fate names, and the report counts it there.
10. A slide has each `prompt`, `delayed` and `noise` hit exactly once, on its own sensor, and never
    outside the run, in blind time or while that sensor is busy.
11. Slides never change the real events, any hit's fate or the live time.
12. Splitting the input into different files, in any order, never changes the slides.
13. Adding a trigger never loses an event, or changes an event's prompt hits, in the run or in a slide.
14. Triggers never change the live time, or which hits are set aside.

## Other rules
The owner has settled these nine:
- Two hits on different sensors connect if their gap is *at most* light's travel time between the
  sensors, plus a tolerance. A shorter gap counts too.
- A delayed flash may be a stray hit, which joins the earlier event, or a second event, which stays
  an event and says which one it follows.
- A sensor is listening during its echo window. Only busy periods stop it.
- Hits and busy periods both lose the cable delay, and the run's start and end don't. A sensor listens
  for all of the run unless it's marked busy, even if it's dead or its file of hits was left out.
- Hits in blind time make no events.
- The defaults suit a small detector in water. `--reach-m` is optional, and nothing warns without it.
- A file's last line needs no line ending, so a file that's cut short may be accepted.
- A hit that's set aside still has echoes, which can cost an event in live time.
- A trigger's hit that connects to no other sensor's is no event, in the run or in a slide.

For time slides:
- In slide k, sensor i's hits move k × i × `--slide-ns` later round the ring of that sensor's usable
  time. Sensors count from 0, with or without hits, in the byte order of their names: 10 is before 9.
- Moved hits make events as real ones do, in ordinary time, with no echoes and no delayed flashes. So
  a slide's event may hold two hits of one sensor that are within the echo window.
- The chance for m sensors is the slides' events with at least m, over the number of slides.
- Slides × sensors × step may equal the live time, and is refused above it, whatever is printed. That
  needs the input, so a mistake in the input is reported first.

For triggers:
- A hit that's set aside triggers nothing.
- A triggered event is an ordinary one. So adding a trigger can renumber the other events, take over
  their delayed hits, and change which event they follow.
- `--print chance` has a row for `--min-sensors`, and for each other number of sensors that a real or
  slide event has. The report's closing count and chance leave out events below `--min-sensors`.
- A `--trigger` that isn't exactly a listed sensor's name is a bad option. The message gives every such
  name. It comes after a mistake in the input, and before a refusal of too many slides.
- The order of the names, and any repeats, change nothing.

And the rest:
- An event's start, duration and sensor count come from its prompt hits alone.
- Events are numbered by their first hits. Hits at the same time go in the order of their sensors'
  names, which also settles which of two prompt hits is the latest.
- A hit that's given twice counts once, and its repeat is an echo. A sensor listed twice is refused.
- A stray hit during an event, after its first hit, is delayed too.
- A group or a delayed link can reach across blind time.
- `--min-listening` can't be below `--min-sensors`, even with a trigger.
- Any bad row, such as one for an unknown sensor, stops the run before anything is printed. So does
  a file with no header, even an empty one, or a header that repeats a column that's read.
- Ignored columns still have to be valid CSV, in UTF-8. A quoted cell may run over several lines,
  and a row may be up to 1 MiB.
