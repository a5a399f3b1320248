#!/bin/sh
# Adds the package to a new tool, with no grants, and tries what a caller can and can't do.
set -eu

package=$(dirname "$0")/..
scratch=$(mktemp -d)
trap 'rm -rf "$scratch"' EXIT
cd "$scratch"

stet new booking tool empty
cd booking
stet add "$package" local/trek_price

# README.md's example runs as shown, and gives the prices that the command does.
sed -n '/^```stet$/,/^```$/p' "$package/README.md" | grep -v '^```' > src/main.stet
stet run < "$package/examples/salkantay.json" > printed
awk 'NR > 3 { gsub(",", ""); print $1 " clients pay " $7 " each" }' \
  "$package/examples/salkantay.prices.txt" > expected
diff expected printed

# The command uses only what any caller can, so its source compiles here too.
for source in "$package"/src/trek-price/*.stet; do
  sed 's|^import trek_price|import local/trek_price|' "$source" > "src/$(basename "$source")"
done

stet needs --fix
stet check

# The program $2 has to be rejected, with a message that has $1.
expect_rejected() {
  printf '%b\n' "$2" > src/main.stet
  if stet check > verdict 2>&1 || ! grep -qF -- "$1" verdict; then
    echo "expected '$1', but got: $(cat verdict)"
    exit 1
  fi
}

for module in planner legs crew loading packing; do
  expect_rejected "isn't public" "import local/trek_price/src/$module\nfn main() {}"
done

expect_rejected 'must add up to less than 100 percent' 'import local/trek_price/trek
fn main() { _ = trek.Terms { margin_percent: 90, commission_percent: 10 } }'
