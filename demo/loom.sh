#!/bin/sh
# Stands in for the loom: logs one row a second to FOLDER/woven.log, carrying on from its last row.
# Ctrl-C stops the loom.
set -e
log="${1:?usage: loom.sh FOLDER}/woven.log"
echo start >>"$log"
row=$(sed -n 's/^row //p' "$log" | tail -n 1)
trap 'echo stop >>"$log"; exit' INT TERM HUP
while sleep 1; do
  row=$((${row:-0} + 1))
  echo "row $row" >>"$log"
done
