#!/bin/sh
# Sends long lists through the built program, $PROGRAM, and then 100 edits to each.
set -eu

limits='--size-limit 100000 --allowance 900000000'
"$PROGRAM" base init --address base@ice.example --peer port@sea.example $limits
"$PROGRAM" port init --address port@sea.example --peer base@ice.example $limits

# Sends from $1 to $2.
carry() {
  "$PROGRAM" "$1" send
  mv "$1"/outgoing/* "$2/incoming"
  "$PROGRAM" "$2" receive
}

# Sends list.csv as the next edition of the list $1, and checks what comes out.
publish() {
  "$PROGRAM" base queue list.csv --subject Stock --list "$1" > queued
  carry base port
  carry port base
  cmp list.csv port/completed/*/attachments/list.csv
  rm -r port/completed/*
}

# The list $1 has $2 lines, and awk's expression $3 gives each one.
try_list() {
  awk "BEGIN { for (n = 0; n < $2; n++) print $3 }" > list.csv
  publish "$1"
  awk "{ print NR % ($2 / 100) == 7 ? \"edited,\" NR : \$0 }" list.csv > edited.csv
  mv edited.csv list.csv
  publish "$1"
  grep -Eq ': 1 piece, [0-9]{4} bytes, .* changed from 1$' queued
}

try_list same 200000 '"flour,5"'
try_list two-kinds 200000 'int(rand() * 2)'
try_list fifty-mb 2000000 '"item-" n + 10000000 ",shelf," n % 900 + 100'
