#!/bin/sh
# Deals all 29,997 nights, which takes minutes. Each has to come out, differ from all the others, and
# be the bed that it has always been. The test is added to a copy, so that the gate doesn't run it.
set -e
cd "$(dirname "$0")/.."
copy=$(mktemp -d)
trap 'rm -rf "$copy"' EXIT
git ls-files --cached --others --exclude-standard | tar -cf - -T - | tar -xf - -C "$copy"
cd "$copy"
cat >> site/src/dealer.tests <<'END'

test "every night" {
  set_time_limit(30m)
  all = Kind.all.map(kind => List.filled_by(9999, i => lay_out(Deal { kind, number: i + 1 }).bed))
  expect Set.of(all.flat_map(beds => beds.map(bed => described(bed)))).size == 29997
  expect all.map(beds => fingerprint(beds))
    == ["8bd865213148216c", "2c6f7c1f7c4623a9", "a3ed8181068a387b"]
}
END
stet test --optimized site/src/dealer.tests --only "every night"
