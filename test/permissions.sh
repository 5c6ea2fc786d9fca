#!/bin/bash
# Checks who can get at the server's files. The test runner sets PROGRAM, BIN and PORT.
set -e
trap 'kill "$server" 2> /dev/null || true' EXIT

fail() { echo "permissions.sh: $1"; exit 1; }

expect_mode() {
  local mode
  mode=$(stat -c %a "$1")
  [ "$mode" = "$2" ] || fail "$1 has mode $mode, and not $2"
}

"$BIN/sample" dune.plate --width 1000 --height 1000

umask 022
"$PROGRAM" --listen "127.0.0.1:$PORT" > server.log 2>&1 &
server=$!
for _ in $(seq 100); do
  grep -q listening server.log && break
  sleep 0.1
done

"$BIN/send" dune.plate --to "127.0.0.1:$PORT" > /dev/null
expect_mode data/published/dune.plate 644
expect_mode data/published 755
expect_mode data 755
