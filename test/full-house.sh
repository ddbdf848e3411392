#!/bin/bash
set -e
# Runs the built server with every seat taken and every reserve given, at the longest delay, while
# screens lose far more than its capacity can repair and a stranger sends it junk. Then it does
# so again, with quotas.

quota=$1
screens=128
capacity=2000
reserves=32
rate=30
address="127.0.0.1:$PORT"

trap 'kill $(jobs -p) 2>/dev/null || true' EXIT

fail() {
  echo "$1" >&2
  exit 1
}

wait_until() {
  for _ in $(seq 300); do
    if "$@"; then return; fi
    sleep 0.1
  done
  fail "gave up waiting for: $*"
}

all_screens_have_output() { [ "$(grep -l /25 screen-*.txt | wc -l)" -eq "$screens" ]; }

reserve_options=()
for n in $(seq "$reserves"); do reserve_options+=(--reserve "screen-$n@127.0.0.1=$rate"); done

SECONDS=0
"$PROGRAM" serve --listen "$address" --capacity "$capacity" --delay-ms 2000 \
  --screens-per-host "$screens" "${reserve_options[@]}" \
  ${quota:+--repairs-per-screen "$quota"} > server.txt &
server=$!
wait_until grep -qs listening server.txt

watchers=()
for n in $(seq "$screens"); do
  "$PROGRAM" watch --server "$address" --name "screen-$n" --court "$n" --loss 20 > "screen-$n.txt" &
  watchers+=($!)
done

for size in 0 1 8 20 1397 1398 8000; do
  { printf FWR; head -c "$size" /dev/urandom; } > junk
  cat junk > "/dev/udp/127.0.0.1/$PORT"
done

wait_until all_screens_have_output
if "$PROGRAM" watch --server "$address" --name extra --duration 5s 2> extra.txt; then
  fail "one screen too many was seated"
fi
grep -q "no room" extra.txt || fail "the extra screen wasn't told why"

kill "${watchers[@]}"
for watcher in "${watchers[@]}"; do wait "$watcher" || fail "a screen didn't stop cleanly"; done
kill "$server"
wait "$server" || fail "the server didn't stop cleanly"

# Only each screen's last line counts.
read -r reported rally_frames break_frames resent < <(awk -F '[ =/]' '
  $1 == "screen" { rallies[$2] = $8; breaks[$2] = $11; resends[$2] = $18 }
  END {
    for (name in rallies) {
      count++; in_rallies += rallies[name]; in_breaks += breaks[name]; sum += resends[name]
    }
    print count + 0, in_rallies + 0, in_breaks + 0, sum + 0
  }' server.txt)

[ "$reported" -eq "$screens" ] || fail "only $reported screens were reported on"
[ "$rally_frames" -gt "$break_frames" ] || fail "$rally_frames rally frames, $break_frames break frames"
[ "$resent" -gt 0 ] || fail "nothing was resent"
[ "$resent" -le $((capacity * (SECONDS + 1))) ] || fail "$resent resends in $SECONDS s"

n=0
while read -r line; do
  n=$((n + 1))
  used=${line##*used=}
  [[ "$line" == "reserve=screen-$n@127.0.0.1 rate=$rate screens="* ]] || fail "reserve $n: $line"
  [ "$used" -gt 0 ] && [ "$used" -le $((rate * (SECONDS + 1))) ] || fail "in $SECONDS s: $line"
done < <(tail -n "$reserves" server.txt)

if [ -z "$quota" ]; then
  rm server.txt screen-*.txt
  exec bash "$0" 15
fi

for n in $(seq $((reserves + 1)) "$screens"); do
  line=$(grep "^screen=screen-$n " server.txt | tail -n 1)
  [ "${line##*resent=}" -le $((quota * (SECONDS + 1))) ] || fail "in $SECONDS s: $line"
done
