#!/bin/sh
# Runs the built program, $PROGRAM, in an empty folder.
set -eu

"$PROGRAM" base init --address base@ice.example --peer port@sea.example --size-limit 2000 --allowance 20000
"$PROGRAM" base status | grep -q 'size limit 2000 bytes'
