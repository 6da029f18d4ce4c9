#!/bin/sh
# Adds the library to a new project, as a user would, and runs the README's example there.
# With an empty cache, `stet add` takes over a minute, so the gate doesn't run this.
set -eu

project=$(cd "$(dirname "$0")/.." && pwd)
scratch=$(mktemp -d)
trap 'rm -r "$scratch"' EXIT
cd "$scratch"

stet new caller tool empty
cd caller
stet add "$project" shop/panels
cp "$project/examples/shop.json" "$project/examples/job.json" src/

sed -n '/^```stet$/,/^```$/p' "$project/README.md" | grep -v '^```' > src/main.stet
cat >> src/main.stet <<'END'

const sample_shop: Str = embed "shop.json"
const sample_job: Str = embed "job.json"

fn main() {
  Console.print("{panels_to_order(sample_shop, sample_job).size}")
  Console.print(panels_to_order(sample_shop, sample_job.replace("2000", "9000")).join(", "))
}
END

stet run > out
printf '0\nfront bumper, left fender\n' | diff - out
