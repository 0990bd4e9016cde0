#!/bin/sh
# Runs the built program, $PROGRAM, on a file and a named pipe that are written while it reads them.
set -eu

# The file keeps growing until the run is over, so it's sure to change during the reading.
awk 'BEGIN { for (i = 0; i < 6000000; i++) print "120 35" }' > layers
(code=0; "$PROGRAM" layers > out 2> err || code=$?; echo "$code" > code) &
while [ ! -s code ]; do
  echo '300 40' >> layers
  sleep 0.01
done
wait
echo 2 | diff - code
[ ! -s out ]
echo 'bedding: "layers": it has changed since it was read' | diff - err

# Each write changes the pipe's time, which is no reason to refuse it.
mkfifo pipe
(echo '0 30'; sleep 0.2; echo '180 30') > pipe &
"$PROGRAM" --row pipe > out
wait
echo 'pipe,2,0.7500,0.2500,0.0000,,0.0,0.0,0.0,,' | diff - out
