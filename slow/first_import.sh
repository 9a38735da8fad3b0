#!/bin/sh
# Runs all of test/importers.sh as on a user's machine, with none of the package's proofs cached.
# `stet add` doesn't copy proofs/, so each proof has to be found again. Run it from the project's top.
set -eu

STET_CACHE=$(mktemp -d)
export STET_CACHE
trap 'rm -rf "$STET_CACHE"' EXIT
test/importers.sh --all
