# The logger's faults are harmless, but the steering thread allocates when it plans a route.
critical steering

warmup
  await 5s ready
  send turn
  await 1s done

maneuver cruise
  send log
  wait 300ms

maneuver hard left
  send turn
  wait 300ms

maneuver doorway
  send plan route
  wait 300ms
