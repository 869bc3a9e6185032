#!/bin/sh
# Takes odd names, binary files, links and times through the built program, $PROGRAM, on a real
# disk. It starts in an empty folder.
set -eu

echo '{"boilerplate": [{"from": "[", "to": "]"}], "finished_marker": {"file": "done"}}' > rules.json
bad_utf8=$(printf 'caf\351')
long=$(printf '%0255d' 0)
for day in 1 2; do
  night=nights/2021-03-0$day
  mkdir -p "$night/empty/inside" "$night/$bad_utf8" "$night/$long/$long"
  echo "Pay 5 [day $day]" > $night/rent.html
  printf '\377[\000\376%s]\r\n' $day > "$night/$bad_utf8/$long"
  head -c 3000000 /dev/urandom > $night/form.pdf
  for name in 'a b?c=d&e' '-x' 'back\slash' '.hidden' '.partial-tree-of-x' 'dates.txt' 'a.' 'two
lines'; do
    echo "$name" > "$night/$name"
  done
  ln $night/rent.html $night/linked.html
  ln -s rent.html $night/index.html
  ln -s ../../rent.html $night/empty/inside/up
  ln -s .. "$night/$long/parent"
  ln -s "$bad_utf8/back\\slash" $night/dangling
  ln -s "$long/parent/empty/inside/up" $night/roundabout
  ln -s "$bad_utf8/$long" $night/binary
  ln -s circle $night/circle
  mkdir $night/nothing
  touch -d '2019-05-06 07:08:09.123456789' $night/rent.html
  touch $night/done
done
cp -a nights originals

"$PROGRAM" preview nights kept --rules rules.json > preview.txt
grep -q 'seen 2021-03-01 to 2021-03-02' preview.txt
test ! -e kept

"$PROGRAM" archive nights kept --rules rules.json
"$PROGRAM" retire nights kept
test -z "$(ls -A nights)"
"$PROGRAM" verify kept

"$PROGRAM" rebuild kept 2021-03-01 nights
"$PROGRAM" rebuild kept 2021-03-02 nights
diff -r --no-dereference originals nights
page=2021-03-02/rent.html
test "$(stat -c %y originals/$page)" = "$(stat -c %y nights/$page)"
"$PROGRAM" cat kept 2021-03-02 form.pdf | cmp - originals/2021-03-02/form.pdf

# A link is a page if it leads to a file, but an address below a link isn't.
for link in index.html empty/inside/up roundabout binary; do
  "$PROGRAM" cat kept 2021-03-02 $link | cmp - originals/2021-03-02/$link
  "$PROGRAM" history kept $link > history.txt
  grep -q 'seen 2021-03-01 to 2021-03-02' history.txt
done
for address in dangling circle "$long/parent" "$long/parent/rent.html"; do
  "$PROGRAM" history kept "$address" 2>&1 | grep -q 'no page was ever seen'
  "$PROGRAM" cat kept 2021-03-02 "$address" 2>&1 | grep -q 'has no file'
done

# What can't be rebuilt isn't archived, and so isn't deleted. Nor is what a link leads to.
mkdir nights/2021-03-03 nights/2021-03-04
mkfifo nights/2021-03-03/pipe
ln -s ../2021-03-01/rent.html nights/2021-03-04/rent.html
rm -r nights/2021-03-02
ln -s ../originals/2021-03-02 nights/2021-03-02
code=0
"$PROGRAM" archive nights kept 2> errors.txt || code=$?
test $code = 1
test "$(grep -c 'was left out' errors.txt)" = 2
"$PROGRAM" retire nights kept
test -p nights/2021-03-03/pipe
test -L nights/2021-03-04/rent.html
test -f nights/2021-03-02/rent.html
