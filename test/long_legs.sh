#!/bin/sh
# Prices the example over legs so long that each carrier eats nearly all that they can take. That's
# where the search for a crew is longest.
set -eu

scratch=$(mktemp -d)
trap 'rm -rf "$scratch"' EXIT
cd "$scratch"

# Prints the example as one leg, with $1 days that allow animals and then $2 that don't. Each day
# also has the JSON fields in $3, which is empty or starts with a comma.
one_leg() {
  days=$({
    seq "$1" | sed 's/.*/{ "name": "valley", "animals_allowed": true'"$3"' }/'
    seq "$2" | sed 's/.*/{ "name": "pass"'"$3"' }/'
  } | paste -s -d , -)

  sed "/\"days\"/,/]/c\\
\"days\": [$days]," "$(dirname "$0")/../examples/salkantay.json"
}

# With the most porters and animals that can be made available, every size has to be priced or
# refused in good time. The arguments are those of one_leg.
expect_answers() {
  one_leg "$@" | sed 's/"available": [0-9]*/"available": 1000/' > trek.json
  code=0
  timeout 20 "$PROGRAM" trek.json > prices || code=$?
  rows=$(grep -cE '^ +[0-9]+ ' prices || true)
  refused=$(grep -c 'no price$' prices || true)
  if [ "$rows" != 11 ] || [ "$code" != $((refused > 0)) ]; then
    echo "$1 days with animals and $2 without$3: exit code $code, with $rows of 11 rows"
    exit 1
  fi
}

# A porter's own supplies fill their load after 18 days, and an animal's after 22.
for day_fields in '' ', "crew_change": true, "days_home": 2'; do
  for with_animals in 1 8 16 19 21 22; do
    for without in 0 1 8 16 17 18; do
      expect_answers "$with_animals" "$without" "$day_fields"
    done
  done
done

# With the example's own 40 porters and 12 animals, sizes 2 to 40 take under a second for 14 days
# with a mark on each. The larger groups are refused, so they're tried in every way.
for with_animals in 7 13 14; do
  one_leg "$with_animals" $((14 - with_animals)) ', "crew_change": true' |
    sed 's/"largest": 12/"largest": 40/' > trek.json
  code=0
  timeout 1 "$PROGRAM" trek.json > prices || code=$?
  if [ "$(grep -cE '^ +[0-9]+ ' prices)" != 39 ] || [ "$code" != 1 ]; then
    echo "14 marked days, $with_animals with animals: exit code $code, or a row is missing"
    exit 1
  fi
done
