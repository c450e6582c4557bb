#!/bin/sh
# Adds the package to an empty program, as a user would. `stet add` leaves proofs/found behind, so
# a proof that only just passes here can fail there. Run this from the package's folder.
set -eu

package=$PWD
scratch=$(mktemp -d)
trap 'rm -rf "$scratch"' EXIT

cd "$scratch"
stet new user tool empty
cd user
stet add "$package" text/stemmer
stet prove deps
