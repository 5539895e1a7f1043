#!/bin/sh
# Releases README.md's examples, and the demo, as programs of their own. A user's release has to
# prove each `proved require` in this package again, without the proofs that are saved here.
set -eu
package=$(cd "$(dirname "$0")/.." && pwd)
folder=$(mktemp -d)
trap 'rm -rf "$folder"' EXIT

stet new "$folder/app" tool empty
cd "$folder/app"
stet add "$package" local/contacts

# Prints one of README.md's code blocks, given its language and its number among those.
block() {
  awk -v fence="\`\`\`$1" -v wanted="$2" \
    '/^```/ { inside = $0 == fence && ++seen == wanted; next } inside' "$package/README.md"
}

for example in 1 2; do
  block stet $example > src/main.stet
  stet release
  stet run src/main.stet > "$folder/printed"
  block text $example | diff - "$folder/printed"
done

sed 's|^import contacts|import local/contacts|' "$package/demo/main.stet" > src/main.stet
stet release

# A release proves only what it calls, so this makes the calls that those leave out.
cat > src/main.stet <<END
import local/contacts { Options, Outbox }

fn main() {
  var outbox = Outbox<Text>.new("camp", Moment.epoch(), Options { grace: 0s })
  outbox.retry(1)
  outbox.retry_piece(1, 1)
  outbox.cancel(1)
  outbox.set_priority(1, 5)
  _ = outbox.cut_short("pass", Moment.epoch())
  if outbox.contact("pass") is some(pass) { _ = outbox.revise_contact(pass) }
  _ = (outbox.flagged(), outbox.arrival(1), outbox.pieces(1), outbox.booked_bytes("pass"))
}
END
stet release
