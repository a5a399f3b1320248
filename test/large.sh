#!/bin/sh
# Prices the largest groups, with the most porters and animals that can be made available.
set -eu

scratch=$(mktemp -d)
trap 'rm -rf "$scratch"' EXIT
cd "$scratch"

sed -e 's/"available": [0-9]*/"available": 1000/' \
  -e 's/"smallest": 2, "largest": 12/"smallest": 991, "largest": 1000/' \
  -e 's/"limit_kg": 25/"limit_kg": 30/' \
  "$(dirname "$0")/../examples/salkantay.json" > large.json

"$PROGRAM" large.json > prices
[ "$(grep -cE '^ +(99[1-9]|1000) .*[0-9]$' prices)" = 10 ]

"$PROGRAM" large.json --clients 1000 > breakdown
grep -q '^Price per person' breakdown

# The crew can change every day, and everyone has the longest walk home.
sed '/"days"/,/]/s/ }/, "crew_change": true, "days_home": 1000 }/' large.json > marked.json
"$PROGRAM" marked.json > prices
[ "$(grep -cE '^ +(99[1-9]|1000) .*[0-9]$' prices)" = 10 ]
"$PROGRAM" marked.json --clients 1000 | tail -n 1 | grep -q 'for walks home$'

# The largest step is so far above these prices that each one has to go up to it.
sed 's/"margin_percent"/"round_to": 1000000, &/' large.json > rounded.json
"$PROGRAM" rounded.json > prices
[ "$(grep -cE ' \+999,[0-9.]+ +1,000,000\.00$' prices)" = 10 ]
"$PROGRAM" rounded.json --clients 1000 | grep -qE '^Group total +1,000,000,000\.00$'

# These porters have a gram to spare after their own supplies, so the crew never catches up.
sed 's/"limit_kg": 30/"limit_kg": 9.151/; s/"kg": 1[048],/"kg": 9,/' large.json > hopeless.json
code=0
"$PROGRAM" hopeless.json > refusals || code=$?
[ "$code" = 1 ]
[ "$(grep -c 'impossible load on day 4' refusals)" = 10 ]
