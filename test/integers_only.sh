#!/bin/sh
# Neither the package nor the instrument may name a hardware float, or call isqrt, which uses one
# inside. Nor may they import anything else, since it could hand them a float that they never name.
set -e

code=$(sed 's|//.*||' forty.stet src/*.stet proofs/*.stet \
  demo/trig.stet demo/theodolite.stet demo/theodolite/*.stet)
if echo "$code" | grep -E 'F32|F64|f32|f64|float|isqrt|to_inf_or_nan|[0-9](\.|[eE][-+]?)[0-9]'; then
  echo "these lines use hardware floats"
  exit 1
fi

if echo "$code" | grep -E '^(import|part) ' |
  grep -v -E '^(import (forty|\./trig)( |$)|part (of (forty|proved|theodolite)$|(src|proofs|theodolite)/))'; then
  echo "these lines bring in code that isn't searched"
  exit 1
fi
