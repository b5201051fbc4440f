#!/bin/sh
# A page test can only open site/src/app.stet, and can't read its vars or draw one thing by itself.
# So this copies the page, adds the views in test/bench to the copy, and runs their tests there.
set -eu

copy=$(mktemp -d)
trap 'rm -rf "$copy"' EXIT

mkdir -p "$copy/site/src/bench"
cp package.stet "$copy"
cp -R site/index.html site/style.css site/src "$copy/site"
for name in easel sampler witness; do cp "test/bench/$name.stet" "$copy/site/src/bench"; done

# The boil takes as long as all the other tests, so it's left for boil.sh to ask for.
[ $# -gt 0 ] || set -- easel sampler witness
for name in helpers "$@"; do cp "test/bench/$name.tests" "$copy/site/src/bench"; done

awk '
  $0 == "import ./cook" { print "import ./bench/easel\nimport ./bench/sampler\nimport ./bench/witness" }
  $0 == "  </main>" { print "    <witness.Witness/>\n    <easel.Easel/>\n    <sampler.Sampler/>" }
  { print }
' site/src/app.stet > "$copy/site/src/app.stet"

cd "$copy"
stet test site/src/bench
