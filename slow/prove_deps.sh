#!/bin/sh
# Proves all of the package's claims in a new project that adds it. Run it from the package's top.
exec sh test/importer.sh deps
