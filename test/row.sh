#!/bin/sh
# Runs the built program, $PROGRAM, in a loop that builds a table, and then on awkward names.
set -eu

mkdir domains
awk 'BEGIN { for (i = 0; i < 500000; i++) print "40 46\n220 46" }' > domains/large
printf '10 20\n10 91\n' > domains/mistyped
printf '0 30\n180 30\n' > domains/small

for file in domains/*; do
  "$PROGRAM" --row --tolerance 0 --within 1.5 "$file" || echo "no row for $file" >&2
done > table 2> err

diff - table <<'END'
domains/large,1000000,0.5174,0.4826,0.0000,,,40.0,0.0,1.6,0.0
domains/small,2,0.7500,0.2500,0.0000,,,,,,
END
diff - err <<'END'
bedding: domains/large
Mean plane:   withheld
              The layers don't pin it down to within 1.5°.
              Margin: 1.6°
bedding: line 2: the dip has to be a number from 0 to 90
no row for domains/mistyped
bedding: domains/small
Mean plane:   withheld
              The layers don't pin it down to within 1.5°.
              No margin: it needs at least 4 measurements.
Fold axis:    withheld
              The layers don't pin it down to within 1.5°.
              No margin: it needs at least 4 measurements.
END

# Takes a file's name and its field, each as a format for printf.
expect_field() {
  name=$(printf "$1")
  cp domains/small "./$name"
  "$PROGRAM" --row "$name" > out
  printf "$2,2,0.7500,0.2500,0.0000,,0.0,0.0,0.0,,\n" | cmp - out
}

expect_field 'two\r\nlines' '"two\r\nlines"'
expect_field 'back\\slash' 'back\\slash'

# These are in Latin-1, and aren't valid UTF-8.
expect_field 'Rh\364ne' 'Rh\364ne'
expect_field 'Rh\364ne, "2"' '"Rh\364ne, ""2"""'
expect_field '=Rh\364ne, "2"' '"./=Rh\364ne, ""2"""'

# A row isn't written if its explanation can't be. One with nothing to explain is.
code=0
echo '120 35' | "$PROGRAM" --row > out 2> /dev/full || code=$?
[ "$code" = 3 ]
[ ! -s out ]

"$PROGRAM" --row domains/small > out 2> /dev/full
echo 'domains/small,2,0.7500,0.2500,0.0000,,0.0,0.0,0.0,,' | diff - out

echo '120 35' | "$PROGRAM" --row > out 2> /dev/null
echo ',1,1.0000,0.0000,0.0000,120.0,35.0,,,,' | diff - out
