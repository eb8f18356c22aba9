#!/bin/sh
# Adds this package to a new project, and proves its claims there, as a user's CI would. They get
# none of proofs/, so this catches a proof that the gate only passes because it was saved.
set -eu

package=$(cd "$(dirname "$0")/.." && pwd)
project=$(mktemp -d)
trap 'rm -rf "$project"' EXIT

cd "$project"
stet new . tool empty
stet add "$package" you/overlap
stet prove deps --fresh
