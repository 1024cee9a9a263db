#!/bin/sh
# Runs the built program, $PROGRAM, with a real home folder and clock.
set -eu
export HOME="$PWD" TZ=UTC
unset XDG_DATA_HOME
journal=.local/share/dreamtown/journal.json

echo 'A heron stood in the kitchen.' | "$PROGRAM" | grep 'Saved as entry 1'
echo 'read 1' | "$PROGRAM" | grep '| A heron stood in the kitchen.'
echo 'banish heron' | "$PROGRAM" | grep 'Ruling saved: banish heron'
grep banish "$journal"
ls -l "$journal" | grep '^-rw-------'
