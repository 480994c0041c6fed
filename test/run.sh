#!/bin/sh
# Sends a 50 MB file through the built program, $PROGRAM, loses some pieces, and retries it.
# Both ends forget the first sending before the retry arrives.
set -eu

limits='--size-limit 10000 --allowance 50000000'
"$PROGRAM" base init --address base@ice.example --peer port@sea.example $limits
"$PROGRAM" port init --address port@sea.example --peer base@ice.example $limits
head -c 50000000 /dev/urandom > stock.bin
"$PROGRAM" base queue stock.bin --subject Stock

# Sends from $1 to $2 at the time $3, losing the files that match $4.
carry() {
  "$PROGRAM" "$1" send --at "$3"
  test -z "$(find "$1/outgoing" -type f -size +10000c)"
  test "$(find "$1/outgoing" -type f -exec cat {} + | wc -c)" -le 50000000
  find "$1/outgoing" -name "$4" -delete
  mv "$1"/outgoing/* "$2/incoming"
  "$PROGRAM" "$2" receive
}

carry base port 2027-01-01T06:00:00Z '*-piece-*7.eml'
carry port base 2027-01-01T12:00:00Z nothing
test -z "$(ls port/completed)"

carry base port 2027-01-02T06:00:00Z nothing > second_day
grep -q ' 0 repeated' second_day
"$PROGRAM" base retry 1
carry port base 2027-01-02T12:00:00Z nothing
cmp stock.bin port/completed/1/attachments/stock.bin
"$PROGRAM" base status | grep -q 'delivered$'
test "$("$PROGRAM" base forget)" = 'forgot 1 message'
test "$("$PROGRAM" port forget)" = 'forgot 1 message'

carry base port 2027-01-03T06:00:00Z nothing > third_day
grep -qx 'message 2 was already released as message 1' third_day
carry port base 2027-01-03T12:00:00Z nothing
test "$(ls port/completed)" = 1
"$PROGRAM" base status | grep -q '^out 2 .*delivered$'
