#!/bin/sh
# Runs test/largest.py with names of quotes, which take twice the room in JSON. It takes about a
# minute. Run it from the project's top, after `stet build`.
set -e
DATA=$(mktemp -d)
trap 'rm -r "$DATA"' EXIT
unset DATABASE_URL
NAME_OF='"' DATA=$DATA PORT=${PORT:-8080} PROGRAM=tmp/main kit/bin/with-database test/largest.py
