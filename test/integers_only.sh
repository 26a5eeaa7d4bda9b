#!/bin/sh
# Neither the package nor the instrument may name a hardware float, import the math library, or call
# isqrt, which uses a float inside.
set -e

code=$(sed 's|//.*||' forty.stet src/*.stet proofs/*.stet demo/trig.stet demo/theodolite.stet)
if echo "$code" | grep -E 'F32|F64|isqrt|to_float|to_f32|import math|[0-9][.e][0-9]'; then
  echo "these lines use hardware floats"
  exit 1
fi
