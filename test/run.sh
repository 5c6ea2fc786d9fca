#!/bin/bash
# Runs the built server, client and sample writer together, on files of a real master's size.
# The test runner sets PROGRAM, BIN and PORT.
set -e
trap 'kill "$server" 2> /dev/null || true' EXIT

fail() { echo "run.sh: $1"; exit 1; }

# Uploads the file $1, and expects the exit code $2 and output that matches the pattern $3.
expect_upload() {
  local code=0 output
  output=$("$BIN/send" "$1" --to "127.0.0.1:$PORT" "${@:4}") || code=$?
  [[ $code = "$2" && $output = $3 ]] || fail "$1 gave code $code and: $output"
}

"$PROGRAM" --listen "127.0.0.1:$PORT" > server.log 2>&1 &
server=$!
for _ in $(seq 100); do
  grep -q listening server.log && break
  sleep 0.1
done

# A bad file of over 100 MB is rejected after a few hundred bytes, or a few thousand.
"$BIN/sample" bad.plate --width 999 --height 20000
expect_upload bad.plate 3 'REJECTED dimensions *sent 186 of 119,*'
"$BIN/sample" bad.plate --color CMYK
expect_upload bad.plate 3 'REJECTED color *sent 2,282 of 144,*'
"$BIN/sample" bad.plate --flaw loop-back
expect_upload bad.plate 3 'REJECTED pointer-loop the pointer at offset 144067822 *sent 152 of *'
"$BIN/sample" bad.plate --flaw outside
expect_upload bad.plate 3 'REJECTED pointer-outside the pointer at offset 144067822 *sent 152 of *'

# Several good files arrive at once, and each is sent just once.
"$BIN/sample" good.plate
uploads=()
for name in a b c d; do
  expect_upload good.plate 0 "PUBLISHED $name*sent 144,067,822 of 144,067,822 bytes" --name "$name" &
  uploads+=($!)
done
for upload in "${uploads[@]}"; do wait "$upload"; done
for name in a b c d; do cmp good.plate "data/published/$name"; done

printf 'damage' | dd of=good.plate bs=1 seek=100000000 conv=notrunc 2> /dev/null
expect_upload good.plate 3 'REJECTED damaged the part at offset 32 *'
[ "$(ls data/published | wc -l)" -eq 4 ] || fail 'a rejected file was published'
[ -z "$(find data/incoming data/kept -mindepth 1)" ] || fail 'a draft was left behind'

code=0
timeout 20 "$PROGRAM" --listen 127.0.0.1:0 2> /dev/null || code=$?
[ $code = 3 ] || fail "a second server on the same data exited with $code"

kill "$server"
wait "$server" || fail "the server didn't exit cleanly on SIGTERM"
