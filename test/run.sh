#!/bin/sh
# Runs the built program, $PROGRAM, on a real disk. It starts in an empty folder.
set -eu

"$PROGRAM" --help | grep -q usage

echo '{"boilerplate": [{"from": "[", "to": "]"}], "finished_marker": {"file": "done"}}' > rules.json
for day in 1 2; do
  night=nights/2021-03-0$day
  mkdir -p $night
  echo "Pay 5 [day $day]" > $night/rent.html
  touch $night/done
done

"$PROGRAM" preview nights kept --rules rules.json | grep -qx '  edition 1, seen 2021-03-01 to 2021-03-02'
