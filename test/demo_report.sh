#!/bin/sh
# The demo writes its sample landmarks to the millimeter. It reports just the errors that README.md
# gives, and no smaller ones.
set -e

work=$(mktemp -d)
trap 'rm -rf "$work"' EXIT
stet build demo/main.stet -o "$work/demo"
"$work/demo" > "$work/report"
diff "$work/report" - <<'END'
Fixed 100,000 landmarks from three stations, and failed to fix 0. The first few:
     east m    north m   height m    range m    miss mm
  -1078.690  -1316.071      9.791   4613.603      1.033
   -177.511   1089.956    245.577   3456.485      0.543
   -766.024     74.607    178.620   3562.632      0.884
    836.537  -1305.978    104.878   2917.716      0.532
   2077.356    815.745    239.223   2184.938      0.600

Position error, in mm        worst        rms
  against the truth         3.7186     0.8000
  from arithmetic alone     0.0090     0.0015

Sine and cosine error, over all 12,960,000 angles
  in billionths             0.6477     0.1472
  in last places            1.8390     0.4179
END
