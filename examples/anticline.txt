# A made-up traverse across an anticline that plunges to the northeast.
strike dip

# northwest limb
232 58
238 47
251 33

# hinge
288 21
322 19

# southeast limb
008 29
021 42
029 55
