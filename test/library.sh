#!/bin/sh
# Adds the library to a project of its own, as a caller would. It runs in an empty folder.
set -eu

library=$(cd "$(dirname "$0")/.." && pwd)
stet new caller tool empty
cd caller
stet add "$library" local/rights

cat > src/main.stet <<'END'
import io
import local/rights { Dossier }

fn main() {
  for household in rights.assess(Dossier.from_json(io.read_stdin())) {
    may_walk = household.walking.verdicts.any(verdict => verdict is :qualified(_))
    Console.print("{household.property} has a route for walking: {may_walk}")
  }
}
END
stet run src/main.stet < "$library/examples/mill-lane.json" > out
diff - out <<'END'
Birch Cottage has a route for walking: true
Oak Farm has a route for walking: false
END
