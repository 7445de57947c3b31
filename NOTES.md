# Notes

## Open questions for the owner
SPEC.md is a brief, so each of these was decided here. Each changes the physics.

1. **What is "close enough for light to connect them"?** Two hits on different sensors connect if
   the gap between them is *at most* light's travel time between the sensors, plus a tolerance. One
   flash between two sensors reaches both at once, so a shorter gap counts too.
2. **Is a delayed flash a single hit, or a second event?** Both are linked. A stray hit joins the
   earlier event as a delayed hit. A second event stays an event, and says which one it follows.
3. **Is a sensor listening during its echo window?** Yes: only busy periods stop it. Otherwise an
   event's first hits could blind the detector to the rest of it.
4. **Which clock are the times on?** Hits and busy periods are stamped at the readout's end of the
   cable, so both lose the cable delay. The run's start and end are times at the sensors, and each
   sensor is taken to be recorded for all of the run unless a busy period says otherwise. So a dead
   sensor, or one whose file of hits was left out, counts toward live time.
5. **Do hits in blind time make events?** No, so that events divided by live time is a fair rate.
6. **What are the detector's real settings?** The defaults are guesses for a small detector in water.
   A large one needs `--reach-m` and a higher `--min-sensors`. Without them, 2 million hits of pure
   noise on 5,000 sensors make 96 events, and nothing warns of it.
7. **Should a file whose last line has no line ending be refused?** It's accepted, as CSV allows. So
   a file that was cut short in its last number gives a wrong time or cable delay, with no warning.
8. **Should a hit that's set aside still have echoes?** It does, since the sensor did fire. So a hit
   just before a busy period ends, or before the run starts, can cost an event in live time.

## Rules that must always hold
1. Each hit belongs to at most one event, and no hit goes missing from the accounts.
2. One sensor alone never makes an event.
3. Live and blind time total the run, to the nanosecond.
4. A nanosecond is live exactly when enough sensors were listening in it.
5. Splitting the input into different files, in any order, never changes the events.
6. No event has an echo in it, or a hit from when its sensor was busy or the detector was blind.
7. Hits that light can connect are grouped together, and no others are.
8. A group is an event exactly when it has `--min-sensors` different sensors.
9. A hit is set aside only for the reason that its fate names, and the report counts it there.

## Other rules
- An event's start, duration and sensor count come from its prompt hits alone.
- Events are numbered by their first hits. Hits at the same time go in the order of their sensors'
  names, which also settles which of two prompt hits is the latest.
- A hit that's given twice counts once, and its repeat is an echo. A sensor listed twice is refused.
- A stray hit during an event, after its first hit, is delayed too.
- A group or a delayed link can reach across blind time.
- `--min-listening` can't be below `--min-sensors`, since no event could be seen in such live time.
- Any bad row, such as one for an unknown sensor, stops the run before anything is printed. So does
  a file with no header, even an empty one, or a header that repeats a column that's read.
- Ignored columns still have to be valid CSV, in UTF-8. A quoted cell may run over several lines,
  and a row may be up to 1 MiB.
