#!/bin/sh
# Releases README.md's examples, and the demo, as programs of their own. A user's release has to
# prove each `proved require` in this package again, without the proofs that are saved here.
set -eu
package=$(cd "$(dirname "$0")/.." && pwd)
folder=$(mktemp -d)
trap 'rm -rf "$folder"' EXIT

stet new "$folder/app" tool empty
cd "$folder/app"
stet add "$package" local/contacts

release_example() {
  awk -v wanted="$1" '/^```/ { inside = /stet/ && ++seen == wanted; next } inside' \
    "$package/README.md" > src/main.stet
  stet release
  test "$(stet run src/main.stet)" = "$2"
}

release_example 1 "to island: tide readings"
release_example 2 "first: tides:1.2,1.9,
second: 2.4,1.7
done"

sed 's|^import contacts|import local/contacts|' "$package/demo/main.stet" > src/main.stet
stet release
