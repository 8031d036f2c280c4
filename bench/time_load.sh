#!/bin/sh
# Times a build on a class's trial runs, and leaves all that they write in a folder, so that two
# builds can be compared with diff. Usage: bench/time_load.sh PROGRAM FOLDER
set -eu
program=$1
"$(dirname "$0")/make_load.sh" "$2"

timed() {
  label=$1
  shift
  start=$(date +%s%N)
  "$program" run "$game.patch" "$game.controls" "$@" > "$game.$label.txt" || [ $? = 1 ]
  echo "$(basename "$game") $label: $((($(date +%s%N) - start) / 1000000)) ms"
}

for game in "$2/hole" "$2/tennis" "$2/checked" "$2/balls"; do
  timed written
  timed scaled --auto-scale --photo "$game.photo.gif" --film "$game.film.gif" --trace "$game.csv"
done
