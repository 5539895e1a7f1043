#!/bin/sh
# Releases README.md's example, and the demo, as programs of their own. A user's release has to prove
# each `proved require` in this package again, without the proofs that are saved here.
set -eu
package=$(cd "$(dirname "$0")/.." && pwd)
folder=$(mktemp -d)
trap 'rm -rf "$folder"' EXIT

stet new "$folder/app" tool empty
cd "$folder/app"
stet add "$package" local/contacts

awk '/^```/ { inside = /stet/; next } inside' "$package/README.md" > src/main.stet
stet release
test "$(stet run src/main.stet)" = "to island: tide readings"

sed 's|^import contacts|import local/contacts|' "$package/demo/main.stet" > src/main.stet
stet release
