#!/bin/sh
# Prices the example over legs so long that each carrier eats nearly all that they can take, with the
# most porters and animals that can be made available. That's where the search for a crew is longest.
set -eu

scratch=$(mktemp -d)
trap 'rm -rf "$scratch"' EXIT
cd "$scratch"

# Prints the example, with $1 days that allow animals and then $2 that don't, and no resupply.
# Each day also has the fields in $extra.
one_leg() {
  days=$({
    seq "$1" | sed 's/.*/{ "name": "valley", "animals_allowed": true'"$extra"' }/'
    seq "$2" | sed 's/.*/{ "name": "pass"'"$extra"' }/'
  } | paste -s -d , -)

  sed -e "/\"days\"/,/]/c\\
\"days\": [$days]," \
    -e 's/"available": [0-9]*/"available": 1000/' \
    "$(dirname "$0")/../examples/salkantay.json"
}

# Every size has to be priced or refused in good time.
expect_answers() {
  one_leg "$1" "$2" > trek.json
  code=0
  timeout 20 "$PROGRAM" trek.json > prices || code=$?
  rows=$(grep -cE '^ +[0-9]+ ' prices || true)
  refused=$(grep -c 'no price$' prices || true)
  if [ "$rows" != 11 ] || [ "$code" != $((refused > 0)) ]; then
    echo "$1 days with animals and $2 without$extra: exit code $code, with $rows of 11 rows"
    exit 1
  fi
}

# A porter's own supplies fill their load after 18 days, and an animal's after 22.
for extra in '' ', "crew_change": true, "days_home": 2'; do
  for with_animals in 1 8 16 19 21 22; do
    for without in 0 1 8 16 17 18; do
      expect_answers "$with_animals" "$without"
    done
  done
done

# With the example's own 40 porters and 12 animals, sizes 2 to 40 take under a second for 14 days
# with a mark on each. The larger groups are refused, so they're tried in every way.
extra=', "crew_change": true'
for with_animals in 7 13 14; do
  one_leg "$with_animals" $((14 - with_animals)) |
    sed -e '/"porters"/s/1000/40/; s/"available": 1000/"available": 12/' \
      -e 's/"largest": 12/"largest": 40/' > trek.json
  code=0
  timeout 1 "$PROGRAM" trek.json > prices || code=$?
  if [ "$(grep -cE '^ +[0-9]+ ' prices)" != 39 ] || [ "$code" != 1 ]; then
    echo "14 marked days, $with_animals with animals: exit code $code, or a row is missing"
    exit 1
  fi
done
