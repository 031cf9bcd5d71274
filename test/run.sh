#!/bin/sh
# Runs a real worker, with four senders at once, through a kill and then a clean stop.
set -eu

worker=
trap '[ -z "$worker" ] || kill -9 "$worker" 2> /dev/null' EXIT

eventually() {
  for _ in $(seq 300); do
    if "$@"; then return 0; fi
    sleep 0.1
  done
  echo "gave up waiting for: $*"
  cat log
  exit 1
}

send() { echo "$1" | "$PROGRAM" send data; }
is_up() { send '{"type":"time_passed"}' > /dev/null 2>&1; }
has_printed() { [ "$(grep -h "$2" notices.* | grep '}$' | sort -u | wc -l)" -eq "$1" ]; }

start() {
  "$PROGRAM" run data --answer-time 2s > "notices.$1" 2>> log &
  worker=$!
  eventually is_up
}

# Adds a locker with a name, a latitude and a number of doors.
add_locker() {
  doors=$(seq "$3" | sed 's/.*/{"door":&,"size":"small","height":"low"}/' | paste -s -d , -)
  send '{"type":"locker_added","locker":"'"$1"'","position":{"lat":'"$2"',"lon":21},"doors":['"$doors"']}'
}

parcels_of() {
  seq 25 | sed 's/.*/{"type":"parcel_arrived","id":"&","parcel":"'"$1"'&","locker":"A","size":"small"}/'
}

# Sends an event whose line has that many bytes, counting its newline.
send_long() { send "$(printf '{"type":"time_passed"%*s}' $(($1 - 23)) '')" > /dev/null 2>&1; }

start 1
[ "$(ls -ld data | cut -c 1-10)" = drwx------ ]

send_long 1048576
code=0
send_long 1048577 || code=$?
[ "$code" -eq 2 ]

add_locker A 52.200 70 > /dev/null
add_locker B 52.201 20 > /dev/null

senders=
for scanner in w x y z; do
  parcels_of $scanner | "$PROGRAM" send data > /dev/null &
  senders="$senders $!"
done
for sender in $senders; do wait "$sender"; done

kill -9 "$worker"
wait "$worker" || true
start 2

[ "$(parcels_of w | "$PROGRAM" send data | grep -c repeated)" -eq 25 ]
eventually has_printed 20 '"type":"offer"'
eventually has_printed 20 no_answer

send '{"type":"van_departing","van":"V","liters":9000,"stops":[{"locker":"A","minutes":5}]}' > /dev/null
send '{"type":"van_arrived","van":"V","locker":"A"}' > /dev/null
eventually has_printed 70 door_assigned
eventually has_printed 30 '"type":"delayed"'

kill -TERM "$worker"
wait "$worker"
worker=
