# A swatch with a ribbed hem, a cable and two eyelets.
NEW sampler 20
THREAD sampler 1 moss

# Cast on in 1x1 rib.
PASS sampler right 1 tuck f1-13/2 b2-14/2
PASS sampler left 1 knit f1-13/2 b2-14/2
PASS sampler right 1 knit f1-13/2 b2-14/2

# Keep a purl stitch on each side of the cable.
TRANSFER sampler b2-14/2 f5
TRANSFER sampler f10
PASS sampler left 1 knit f1-4 b5 f6-9 b10 f11-14
PASS sampler right 1 knit f1-4 b5 f6-9 b10 f11-14

# Cross the cable, two stitches over two. The purls wait on the front bed.
TRANSFER sampler b5 b10 f6-9
TRANSFER sampler rack 2 b6-7
TRANSFER sampler rack -2 b8-9
TRANSFER sampler rack 0 f5 f10
PASS sampler left 1 knit f1-4 b5 f6-9 b10 f11-14
PASS sampler right 1 knit f1-4 b5 f6-9 b10 f11-14

# Move two stitches onto their neighbors, and fill the gaps with new loops.
TRANSFER sampler f3 f12
TRANSFER sampler rack -1 b3
TRANSFER sampler rack 1 b12
PASS sampler rack 0 left 1 knit f1-2 f4 b5 f6-9 b10 f11 f13-14 tuck f3 f12
PASS sampler right 1 knit f1-4 b5 f6-9 b10 f11-14

CHART sampler
QUIT
