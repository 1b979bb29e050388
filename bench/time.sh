#!/bin/sh
# Times builds of the program on the archives of loads.py, which it makes in tmp/ the first time.
#
# usage: bench/time.sh crawled|shuffled PROGRAM...
set -eu

order=$1
shift
loads=$(realpath "$(dirname "$0")/loads.py")

for load in web:1 web:10 web:60 cross-linked:2; do
  folder=tmp/${load%:*}-$order
  if [ ! -s "$folder/total" ]; then
    mkdir -p "$folder"
    (cd "$folder" && python3 "$loads" "${load%:*}" "$order" > total)
  fi

  budget=$(($(cat "$folder/total") * ${load#*:} / 100))
  for program in "$@"; do
    rm -rf "$folder/plan"
    env time -f "$load%% $program: %e s, %M KB" \
      "$program" "$folder/objects" "$folder/captures" -b "$budget" -o "$folder/plan" > /dev/null
    cat "$folder"/plan/* | cksum
  done
done
