#!/bin/sh
# Tries the built program, $PROGRAM, in an empty folder.
set -eu

printf '\047\000\000\000' > halt.img
"$PROGRAM" list halt.img | grep -q '^halt'
