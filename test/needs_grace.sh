#!/bin/sh
# A program that makes an outbox has to choose its grace, though it may choose 0.
set -eu
mkdir -p tmp
program=tmp/needs_grace.stet
trap 'rm -f "$program"' EXIT

check_with() {
  cat > "$program" <<END
import contacts

fn main() {
  _ = contacts.Outbox<Text>.new("camp", Moment.epoch()$1)
}
END
  stet check "$program" 2>&1
}

refuses() {
  if output=$(check_with "$1"); then
    echo "accepted with no grace: Outbox.new(station, now$1)"
    exit 1
  fi

  echo "$output" | grep "error.*$2"
}

check_with ', contacts.Options { grace: 0s }'
refuses '' options
refuses ', contacts.Options {}' grace
refuses ', contacts.Options { lead: 0s }' grace
