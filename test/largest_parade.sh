#!/bin/sh
# Runs the built server on the largest parade that it allows, which has 100 sections of 40 km and
# 600 halts. The steps are listed at the foot, and each goes on from the one before.
set -eu
DATA=$(mktemp -d)
export DATA ADMIN_EMAIL=director@example.com ADMIN_PASSWORD=a-password
cookies=$(mktemp)
trap 'kill "$server"; wait; rm -rf "$DATA" "$cookies"' EXIT

# An approval has to name the parade's revision, so the steps count the changes that raise it.
revision=0

start() {
  timeout 120 "$PROGRAM" >/dev/null 2>&1 &
  server=$!
  curl -fs --retry 30 --retry-delay 1 --retry-connrefused "$URL/healthz" >/dev/null
}

call() {
  curl -sS -b "$cookies" -c "$cookies" -H "origin: $URL" -H 'content-type: application/json' \
    -d "$2" "$URL/_calls/$1"
}

# Takes the fields of the course that's saved, and then those of the new one.
set_course() {
  call directing/set_course '{"course":{"was":{'"$1"'},"now":{'"$2"'}}}'
}

expect_too_fast_to_approve() {
  call approval/approve '{"revision":'"$revision"'}' | grep "the school's pace is $1 m/min"
}

expect_in_history() {
  call history/list '{}' | grep -o "$1"
}

fill_the_parade() {
  # The name has 60 characters, and all but "Wing" are direction marks.
  name="Wing$(printf '\\u202e%.0s' $(seq 56))"
  rows='{"headcount":2000,"width":1,"spacing":20}'
  longest='{"section":{"name":"'"$name"'","formation":{"dancers":'"$rows"'},"performance":23}}'
  for _ in $(seq 100); do
    call lineup/add "$longest" >/dev/null
    revision=$((revision + 1))
  done

  call lineup/add "$longest" | grep 'A parade can have up to 100 sections'
  expect_too_fast_to_approve 50,008.8
}

# The halts take 230 minutes, so a limit of 231 leaves just the 60 seconds for walking.
place_six_booths() {
  booths='"booths":[699,1,2,3,4,5]'
  set_course '' '"limit_minutes":230,'"$booths" |
    grep 'The halts would take 230 min, and the planned time is 230 min'
  set_course '' '"limit_minutes":231,'"$booths" | grep -F '"booths":[1,2,3,4,5,699]'
  revision=$((revision + 1))
}

restart_and_read_back() {
  kill "$server"
  wait
  start
  test "$(call overview/get '{}' | grep -o '"headcount":2000' | wc -l)" -eq 100
  expect_too_fast_to_approve 4,000,700.0

  # The history's first page has 30 lines, and the newest is for the booths.
  expect_in_history 'and put the judges at 1 m, 2 m, 3 m, 4 m, 5 m and 699 m'
  added='"author_email":"director@example.com","words":"added Wing (40,000 m), which performs for 23 s"'
  test "$(expect_in_history "$added" | wc -l)" -eq 29
}

# A new start gets a line of its own, and leaves the pace as it was.
move_the_start() {
  course='"limit_minutes":231,"booths":[1,2,3,4,5,699]'
  set_course "$course" "$course"',"start":"23:59"'
  revision=$((revision + 1))
  expect_in_history '"moved the start from 22:00 to 23:59","cleared_approval":false'
  expect_too_fast_to_approve 4,000,700.0
}

# Their lines in the history name the section without its marks.
move_and_hand_over_a_section() {
  parade=$(call overview/get '{}')
  first=$(echo "$parade" | grep -o '"id":"[^"]*","section"' | sed -n 1p | cut -d'"' -f4)
  leader=$(echo "$parade" | grep -o '"leader":{"id":"[^"]*"' | sed -n 1p | cut -d'"' -f6)
  call directing/move '{"id":"'"$first"'","ahead_of":null}'
  revision=$((revision + 1))
  call directing/hand_over '{"id":"'"$first"'","leader_id":"'"$leader"'"}'
  expect_in_history 'handed Wing to Director.*moved Wing to number 100'
}

start
call account/sign_in '{"email":"director@example.com","password":"a-password"}' >/dev/null
fill_the_parade
place_six_booths
restart_and_read_back
move_the_start
move_and_hand_over_a_section
