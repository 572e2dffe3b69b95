#!/bin/sh
# Adds the package to a new project, and proves and runs the README's example there. An importer
# proves the package's claims again for its own `emit`, and the prover infers less for it, so a
# proof that passes here can still fail there. A cached proof would hide that, hence --fresh.
# Any arguments are for `stet prove`.
set -e
package=$PWD
work=$(mktemp -d)
trap 'rm -rf "$work"' EXIT

readme_block() { sed -n "/^\`\`\`$1\$/,/^\`\`\`\$/p" "$package/README.md" | sed -e 1d -e '/^```$/,$d'; }

cd "$work"
stet new station tool empty
cd station
rm -f src/main.tests
stet add "$package" ground/flywheel
readme_block stet > src/main.stet
stet prove "$@" --fresh
[ "$(stet run src/main.stet)" = "$(readme_block text)" ]
