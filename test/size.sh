#!/bin/sh
# Runs the built program on stations far larger than a real one.
set -eu

# A chain of 100,000 requirements, written backward, whose links all notify one service.
awk 'BEGIN {
  print "service s running"
  for (n = 100000; n > 0; n--) {
    print "setting k" n " = 1\n  notifies service s"
    if (n > 1) print "  requires setting k" n - 1
  }
}' > chain
echo 'service s running' > machine
"$PROGRAM" chain machine > out
[ "$(grep -c '^  set ' out)" = 100000 ]
[ "$(grep -c '^  restart ' out)" = 1 ]

# A failure near its start blocks all the rest.
echo 'fail set k2 always' >> machine
code=0
"$PROGRAM" chain machine > out || code=$?
[ "$code" = 1 ]
[ "$(grep -c '^  set ' out)" = 1 ]

# That failure leaves the whole chain true, and each link that didn't hold notifies the service.
awk 'BEGIN { for (n = 1; n <= 100000; n++) print "  leaves setting k" n " = 1" }' >> machine
"$PROGRAM" chain machine > out
[ "$(grep -c '^    notifies service s, for ' out)" = 99999 ]
[ "$(grep -c '^  restart ' out)" = 1 ]

# A ring of 1,000 settings that each undo the one before, so the fight takes 999 passes a round.
awk 'BEGIN { for (n = 0; n < 1000; n++) print "setting k" n " = 1" }' > ring
awk 'BEGIN {
  for (n = 0; n < 1000; n++) {
    if (n > 0) print "setting k" n " = 1"
    print "after set k" n "\n  leaves setting k" (n + 999) % 1000 " = 0"
  }
}' > machine
code=0
"$PROGRAM" ring machine > out || code=$?
[ "$code" = 3 ]
[ "$(grep -c 'keeps being undone' out)" = 1000 ]

# A file of 500,000 lines.
awk 'BEGIN { print "file /big"; for (n = 0; n < 500000; n++) print "  | line " n }' > big
"$PROGRAM" big /dev/null --out saved > out
cmp big saved

# 100,000 changes that share one pause, and can't be made without it.
awk 'BEGIN {
  print "service s running"
  for (n = 0; n < 100000; n++) print "setting k" n " = 1\n  pauses service s"
}' > sharing
awk 'BEGIN {
  print "service s running"
  for (n = 0; n < 100000; n++) print "fail set k" n " always\n  while service s running"
}' > machine
"$PROGRAM" sharing machine > out
[ "$(grep -c '^  stop ' out)" = 1 ]
[ "$(grep -c '^  set ' out)" = 100000 ]
[ "$(grep -c '^  start ' out)" = 1 ]

# One change that pauses 100,000 services, and fails while any of them is up.
awk 'BEGIN { for (n = 0; n < 100000; n++) print "service s" n " running" }' > services
{ cat services; echo 'setting k = 1'; awk '{ print "  pauses service " $2 }' services; } > wide
{ cat services; echo 'fail set k always'; sed 's/^/  while /' services; } > machine
"$PROGRAM" wide machine > out
[ "$(grep -c '^  stop ' out)" = 100000 ]
[ "$(grep -c '^  start ' out)" = 100000 ]

# 100,000 changes that each need all ten of their retries, and share one pause.
awk '{ print } /^setting/ { print "  retries 10" }' sharing > retrying
awk 'BEGIN {
  print "service s running"
  for (n = 0; n < 100000; n++) print "fail set k" n " 10 times"
}' > machine
"$PROGRAM" retrying machine > out
[ "$(grep -c '^  FAILED to set ' out)" = 1000000 ]
[ "$(grep -c '^  set ' out)" = 100000 ]
[ "$(grep -c '^  stop ' out)" = 1 ]
[ "$(grep -c '^pass ' out)" = 2 ]

# 100,000 changes that pause a service whose declared stop requires a backup, which fails once.
printf 'file /backup = 1\nservice s stopped\n  requires file /backup\n' > stopping
sed 1d sharing >> stopping
printf 'service s running\nfail write /backup once\n' > machine
"$PROGRAM" stopping machine > out
[ "$(grep -c '^  blocked: set ' out)" = 100000 ]
[ "$(grep -c '^  stop ' out)" = 1 ]

# 100,000 conditions on unknown items, of which a side effect leaves every other one.
awk 'BEGIN {
  print "fail start s always"
  for (n = 0; n < 100000; n++) print "  while file /f" n " = 1"
  print "after start s"
  for (n = 0; n < 100000; n += 2) print "  leaves file /f" n " = 2"
}' > machine
"$PROGRAM" sharing machine > out 2> err
[ "$(grep -c 'neither declared nor on the machine$' err)" = 50000 ]
