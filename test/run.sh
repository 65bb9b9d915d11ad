#!/bin/sh
# Tries the built program, $PROGRAM, in an empty folder.
set -e

"$PROGRAM" init db
"$PROGRAM" compact db
"$PROGRAM" --help | grep -q usage
