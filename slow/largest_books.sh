#!/bin/sh
# Runs test/large_books.sh on two million transfers, while a probe keeps asking whether the server
# is ready. It takes a few minutes. Run it from the project's top, after `stet build`.
set -e
folder=$(mktemp -d)
export PROGRAM="$PWD/tmp/main" PORT="${PORT:-8099}" LOTS=670000 DATA="$folder" SKIP_FILE=/dev/stderr
export URL="http://127.0.0.1:$PORT"

for _ in $(seq 6000); do curl -s -o /dev/null "$URL/healthz" || true; sleep 0.1; done &
probe=$!
trap 'kill $probe; rm -rf "$folder"' EXIT

kit/bin/with-database sh -c 'cd "$DATA" && exec "$0"' "$PWD/test/large_books.sh"

# A report mustn't hold up the other requests on its core for so long that a probe is turned away.
if grep -m 1 'a health probe got a 503' "$folder/app/server.log"; then exit 1; fi
