#!/bin/sh
# Runs the built program, $PROGRAM, with margins on a million measurements.
set -eu

# Each turn of the mean plane is 0.0008°, and together they make a margin of 1.6°.
awk 'BEGIN { for (i = 0; i < 500000; i++) print "40 46\n220 46" }' > layers
"$PROGRAM" --tolerance 0 --within 1.5 layers > out
diff - out <<'END'
Measurements: 1000000
Eigenvalues:  0.5174  0.4826  0.0000
Mean plane:   withheld
              The layers don't pin it down to within 1.5°.
              Margin: 1.6°
Fold axis:    trend 040.0°, plunge 0.0°
              Margin: 0.0°
END

# These limbs are perpendicular. One leads by two readings, and a lead of one is too little.
awk 'BEGIN { for (i = 0; i < 1000000; i++) print (i < 499999 ? "197 40" : "17 50") }' |
  "$PROGRAM" --tolerance 0.0000015 --margins > out
diff - out <<'END'
Measurements: 1000000
Eigenvalues:  0.5000  0.5000  0.0000
Mean plane:   strike 017.0°, dip 50.0°
              No margin: it would be withheld without any one of lines 500000, 500001, 500002, 500003, 500004 and 499996 more.
Fold axis:    trend 017.0°, plunge 0.0°
              Margin: 0.0°
END
