#!/bin/sh
# Fills the built server with the largest parade that it allows, and reads that back after a restart.
set -eu
DATA=$(mktemp -d)
export DATA ADMIN_EMAIL=director@example.com ADMIN_PASSWORD=a-password
cookies=$(mktemp)
trap 'kill "$server"; wait; rm -rf "$DATA" "$cookies"' EXIT

start() {
  timeout 120 "$PROGRAM" >/dev/null 2>&1 &
  server=$!
  curl -fs --retry 30 --retry-delay 1 --retry-connrefused "$URL/healthz" >/dev/null
}

call() {
  curl -sS -b "$cookies" -c "$cookies" -H "origin: $URL" -H 'content-type: application/json' \
    -d "$2" "$URL/_calls/$1"
}

# Its name has 60 characters, and all but "Wing" are direction marks.
name="Wing$(printf '\\u202e%.0s' $(seq 56))"
longest='{"section":{"name":"'$name'","formation":{"dancers":{"headcount":2000,"width":1,"spacing":20}},"performance":23}}'

start
call account/sign_in '{"email":"director@example.com","password":"a-password"}' >/dev/null
for _ in $(seq 100); do call lineup/add "$longest" >/dev/null; done
call lineup/add "$longest" | grep 'A parade can have up to 100 sections'
call approval/approve '{"revision":100}' | grep "the school's pace is 50,008.8 m/min"

# Six booths make 600 halts, which take 230 minutes.
set_limit() {
  call directing/set_course '{"course":{"was":{},"now":{"limit_minutes":'"$1"',"booths":[699,1,2,3,4,5]}}}'
}

set_limit 230 | grep 'The halts would take 230 min, and the planned time is 230 min'
set_limit 231 | grep -F '"booths":[1,2,3,4,5,699]'

kill "$server"
wait
start
test "$(call overview/get '{}' | grep -o '"headcount":2000' | wc -l)" -eq 100
call approval/approve '{"revision":101}' | grep "the school's pace is 4,000,700.0 m/min"
line='"author_email":"director@example.com","words":"added Wing (40,000 m), which performs for 23 s"'
test "$(call history/list '{}' | grep -o "$line" | wc -l)" -eq 29
call history/list '{}' | grep -o 'and put the judges at 1 m, 2 m, 3 m, 4 m, 5 m and 699 m'

# A new start gets a line of its own, and leaves the pace as it was.
course='"limit_minutes":231,"booths":[1,2,3,4,5,699]'
call directing/set_course '{"course":{"was":{'"$course"'},"now":{'"$course"',"start":"23:59"}}}'
call history/list '{}' | grep -o '"moved the start from 22:00 to 23:59","cleared_approval":false'
call approval/approve '{"revision":102}' | grep "the school's pace is 4,000,700.0 m/min"

# Moving and handing over name the section without its marks too.
parade=$(call overview/get '{}')
first=$(echo "$parade" | grep -o '"id":"[^"]*","section"' | sed -n 1p | cut -d'"' -f4)
leader=$(echo "$parade" | grep -o '"leader":{"id":"[^"]*"' | sed -n 1p | cut -d'"' -f6)
call directing/move '{"id":"'"$first"'","ahead_of":null}'
call directing/hand_over '{"id":"'"$first"'","leader_id":"'"$leader"'"}'
call history/list '{}' | grep -o 'handed Wing to Director.*moved Wing to number 100'
