#!/bin/sh
# A project that adds the package doesn't get proofs/found/, so no claim may depend on a saved proof.
# This allows only the ordinary search, to leave that project a margin. Run it from the package's top.
set -e
work=$(mktemp -d)
trap 'rm -rf "$work"' EXIT

cp -R ./*.stet proofs src "$work"
cd "$work"
rm -rf proofs/found
stet prove proved.stet --fresh
