#!/bin/sh
# The page can do nothing else while Balance runs, so no drawn region of up to 40 engineers and 2,000
# sites may give it more than a few seconds' work. A unit is roughly a nanosecond, but the count is
# the same on every run, however busy the machine is. slow/first_balance.mjs times the real page.
set -eu
limit=5000000000

report=$(stet eval site/src/rules/balancing.tests --cost --for 5m <<'END'
var rng = random.new(u64(each(0..4))); balanced(draw_region(edit rng, each(2, 12, 40), 2000)).sites.size
END
)
echo "$report"
echo "$report" | grep -qF '=> 2000 (all 12 cases)'

worst=$(echo "$report" | sed -n 's/.*: \([0-9]*\) units of work.*/\1/p' | sort -n | tail -n 1)
echo "The costliest region took $worst units of work, and the limit is $limit."
[ "$worst" -le "$limit" ]
