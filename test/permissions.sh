#!/bin/bash
# Checks who can get at the server's files, wherever its data is and whatever its umask is. The
# test runner sets PROGRAM, BIN and PORT.
set -e
trap 'kill "$server" 2> /dev/null || true' EXIT

fail() { echo "permissions.sh: $1"; exit 1; }

expect_mode() {
  local mode expected
  mode=$(stat -c %a "$1")
  expected=$(printf %o "$2")
  [ "$mode" = "$expected" ] || fail "$1 has mode $mode, and not $expected"
}

# Publishes a file with the umask $1 and the data folder $2.
publish() {
  : > server.log
  (umask "$1" && exec "$PROGRAM" --listen "127.0.0.1:$PORT" --data "$2") > server.log 2>&1 &
  server=$!
  for _ in $(seq 100); do
    grep -q listening server.log && break
    sleep 0.1
  done

  "$BIN/send" dune.plate --to "127.0.0.1:$PORT" > /dev/null
  kill "$server"
  wait "$server"
}

"$BIN/sample" dune.plate --width 1000 --height 1000

for mask in 022 027 077; do
  for data in "flat-$mask" "nested-$mask/site/data"; do
    publish "$mask" "$data"

    # The umask alone decides who can read the file, and enter each folder on the way to it.
    expect_mode "$data/published/dune.plate" $((0666 & ~mask))
    folder=$data/published
    while [ "$folder" != . ]; do
      expect_mode "$folder" $((0777 & ~mask))
      folder=$(dirname "$folder")
    done

    for other in "$data"/*; do
      [ "$other" = "$data/published" ] || expect_mode "$other" 0700
    done
  done
done

# A folder that the operator made is left as it is.
mkdir -m 710 own
publish 022 own
expect_mode own 0710
