#!/bin/sh
# Times a build on the worlds that worlds.py wrote: sh bench/time.sh PROGRAM FOLDER
# The checksums show whether two builds print the same.
program=$1
folder=$2

run() {
  /usr/bin/time -q -f "$1 $(basename "$2"): %e s, %M KB" "$program" "$@" > "$folder/printed"
  cksum < "$folder/printed"
}

run range "$folder/agree" "Realm812 day's ride" "Realm20812 day's ride"
for world in agree slips loop ragged ranges accents; do run check "$folder/$world"; done
for world in canon loose band; do run settle "$folder/$world"; done
