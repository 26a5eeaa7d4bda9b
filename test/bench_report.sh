#!/bin/sh
# The benchmark prints these lines and checksums, whatever its times are. Given a job or a spread
# that it doesn't have, it times nothing, writes its usage to standard error, and exits with 2.
set -e

work=$(mktemp -d)
trap 'rm -rf "$work"' EXIT
stet build bench/main.stet -o "$work/bench"

for arguments in "survey tiny" "decimal huge"; do
  status=0
  "$work/bench" $arguments > "$work/report" 2> "$work/usage" || status=$?
  [ "$status" = 2 ] || { echo "bench $arguments exited with $status"; exit 1; }
  diff "$work/report" /dev/null
  diff "$work/usage" - <<'END'
usage: bench [survey | (arithmetic | decimal | counts) [SPREAD]]
SPREAD is ordinary, alike, whole, tiny or anything
END
done

"$work/bench" > "$work/report"
sed -E 's/ *[0-9]+\.[0-9]{2} / TIME /g' "$work/report" > "$work/untimed"
diff "$work/untimed" - <<'END'
a landmark TIME ns, at best TIME   3b4042bdfbab0743
The survey took TIME s.
add TIME ns, at best TIME   5cc0e8796eb6ba1a
sub TIME ns, at best TIME   9285f14514ef0a56
mul TIME ns, at best TIME   4cb7f7bad959d9d9
div TIME ns, at best TIME   9ec4d6e0c47a45b0
mul_add TIME ns, at best TIME   5c16fb870e86ce2a
sqrt TIME ns, at best TIME   01b283a9bf1dad32
from_int TIME ns, at best TIME   07cf26dbe4d2e03d
to_int TIME ns, at best TIME   20745ab420e7d736
round_to_int TIME ns, at best TIME   714a5a393bc4c736
is_less TIME ns, at best TIME   99340cef0245b952
compare TIME ns, at best TIME   414903d84bd9afb4
running sum TIME ns, at best TIME   3c82777e1ee92290
running difference TIME ns, at best TIME   172c40b54b9e2756
dot product TIME ns, at best TIME   9583a3dc91420d93
running maximum TIME ns, at best TIME   bbe737b9d1c56287
root of a sum TIME ns, at best TIME   0e94bf02c9ac2651
sum through integers TIME ns, at best TIME   dbfebe10f1a2a8ac
products TIME ns, at best TIME   81d4b42f9bf1a4df
quotients TIME ns, at best TIME   a59fb62a06dd1981
polynomials TIME ns, at best TIME   5cc7e04a4c964e4a
The arithmetic took TIME s.
from_decimal TIME ns, at best TIME   f2bf6ef9e412cfaa
write_decimal TIME ns, at best TIME   32056c6c211eabc6
write_fixed, 3 places TIME ns, at best TIME   7e56e7afe19345e0
from_count TIME ns, at best TIME   6f8ee1a8475c6380
round_to_count TIME ns, at best TIME   a434f81c31394dc2
END
