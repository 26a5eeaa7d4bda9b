#!/bin/sh
# The demo reports just the errors that README.md gives, and no smaller ones.
set -e

work=$(mktemp -d)
trap 'rm -rf "$work"' EXIT
stet build demo/main.stet -o "$work/demo"
"$work/demo" > "$work/report"
tail -n 7 "$work/report" > "$work/errors"
diff "$work/errors" - <<'END'
Position error, in mm        worst        rms
  against the truth         3.7186     0.8000
  from arithmetic alone     0.0090     0.0015

Sine and cosine error, over all 12,960,000 angles
  in billionths             0.6477     0.1472
  in last places            1.8390     0.4179
END
