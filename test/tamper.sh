#!/bin/sh
# Changes an archived snapshot in ways that need a real disk, and expects the built program,
# $PROGRAM, to keep it each time. It starts in an empty folder.
set -eu

night=nights/2021-03-01
mkdir -p $night/empty
echo 'Pay 5 [1st]' > $night/rent
echo 'Pay 5 [1st]' > $night/twin
ln -s rent $night/index
echo '{"boilerplate": [{"from": "[", "to": "]"}]}' > rules.json
cp -a $night original
"$PROGRAM" archive nights kept --rules rules.json

# $1 is the entry that should be reported, and $2 is the command that changes it.
expect_kept() {
  (cd $night && sh -ec "$2")
  code=0
  "$PROGRAM" retire nights kept 2> errors.txt || code=$?
  test $code = 1
  grep -qx "editions: 2021-03-01 wasn't retired: $1 has changed since it was archived" errors.txt
  test "$(ls $night)" = "$(ls original)"
  rm -r $night
  cp -a original $night
}

expect_kept index 'ln -sf twin index'
expect_kept index 'rm index; cp rent index'
expect_kept twin 'ln -sf rent twin'
expect_kept twin 'rm twin; mkdir twin'
expect_kept twin 'rm twin; mkfifo twin'
expect_kept empty 'rmdir empty; touch empty'
expect_kept empty 'rmdir empty; ln -s . empty'
expect_kept rent 'echo "Pay 6 [1st]" > rent; touch -r ../../original/rent rent'

"$PROGRAM" retire nights kept
test -z "$(ls -A nights)"
