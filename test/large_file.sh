#!/bin/sh
# Runs the built program, $PROGRAM, on a large file, and on one that's bad at its very end.
set -eu

awk 'BEGIN { for (i = 0; i < 500000; i++) print "40 88\n220 88" }' > layers
"$PROGRAM" --tolerance 0.001 layers > out
diff - out <<'END'
Measurements: 1000000
Eigenvalues:  0.9988  0.0012  0.0000
Mean plane:   strike 040.0°, dip 90.0°
Fold axis:    trend 040.0°, plunge 0.0°
END

echo '40 880' >> layers
code=0
"$PROGRAM" < layers > out 2> err || code=$?
[ "$code" = 1 ]
[ ! -s out ]
echo 'bedding: line 1000001: the dip has to be a number from 0 to 90' | diff - err
