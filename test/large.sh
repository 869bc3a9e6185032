#!/bin/sh
# Condenses more than a year of nightly copies with the built program, $PROGRAM. It starts in an
# empty folder. Set DAYS and PAGES to try a larger site.
set -eu
days=${DAYS:-400}
pages=${PAGES:-40}

# Each page is edited every 100 days. Every tenth crawl dies halfway, and on day 50 the site moves.
python3 - "$days" "$pages" <<'PYTHON'
import datetime, os, sys
days, pages = int(sys.argv[1]), int(sys.argv[2])
for day in range(days):
    date = datetime.date(2015, 1, 1) + datetime.timedelta(day)
    has_failed = day % 10 == 5
    folder = f"nights/{date}/{'old' if day < 50 else 'new'}"
    os.makedirs(folder)
    for page in range(pages // 2 if has_failed else pages):
        body = f"<p>Guidance {page}, revision {day // 100}.</p>\n" * 300
        with open(f"{folder}/{page}.html", "w") as file:
            file.write(f"<title>Page {page}</title>{body}<footer>Saved on {date}</footer>")
    if not has_failed:
        open(f"nights/{date}/done", "w").close()
PYTHON
cat > rules.json <<'JSON'
{"boilerplate": [{"from": "<footer>", "to": "</footer>"}], "finished_marker": {"file": "done"}}
JSON
cp -a nights/2015-03-07 original

"$PROGRAM" archive nights kept --rules rules.json > archived.txt
editions=$((pages * ((days + 99) / 100)))
totals="The archive holds $days snapshots $pages pages $editions editions."
tr -d , < archived.txt | grep -qx "$totals"

"$PROGRAM" history kept > history.txt
test "$(grep -c 'moved to' history.txt)" = "$pages"
test "$(grep -c withdrawn history.txt)" = 0

# The crawl of 7 March died, so half the pages can't be compared.
"$PROGRAM" changes kept 2015-01-01 2015-03-07 > changes.txt
test "$(grep -c 'moved to' changes.txt)" = $((pages / 2))
test "$(grep -c withdrawn changes.txt)" = 0

"$PROGRAM" retire nights kept > retired.txt 2>&1
test "$(grep -vc 'checked and retired$' retired.txt)" = 0
test -z "$(ls -A nights)"
"$PROGRAM" changes kept 2015-01-01 2015-03-07 | cmp - changes.txt
"$PROGRAM" verify kept
"$PROGRAM" rebuild kept 2015-03-07 out
diff -r original out/2015-03-07
