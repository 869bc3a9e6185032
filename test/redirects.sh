#!/bin/sh
# Moves a whole site behind redirects, with the built program, $PROGRAM. It starts in an empty
# folder. Set PAGES to try a larger site.
set -eu
pages=${PAGES:-2000}

# All the pages share a title. Those in old/ each move, and those in merged/ become one chain of
# redirects. One more moves to a name that isn't UTF-8, and leaves a link to a redirect.
python3 - "$pages" <<'PYTHON'
import os, sys
def write(day, path, text):
    path = f"nights/2021-03-0{day}/{path}"
    os.makedirs(os.path.dirname(path), exist_ok=True)
    with open(path, "wb") as file:
        file.write(os.fsencode(text))

pages = int(sys.argv[1])
for page in range(pages):
    write(1, f"old/{page}.html", f"<title>Gov</title>Old {page}")
    write(2, f"old/{page}.html", f"url=../new/{page};")
    write(2, f"new/{page}/index.html", "Error" if page % 2 else f"<title>Gov</title>New {page}")
    write(3, f"new/{page}/index.html", f"<title>Gov</title>New {page}")
    write(1, f"merged/{page}.html", "<title>Gov</title>Merged")
    write(2, f"merged/{page}.html", f"url={page + 1}.html;")
for day in 2, 3:
    write(day, f"merged/{pages}.html", "<title>Gov</title>All in one")
    write(day, "help/caf\udce9", "New menu")
write(1, "help/cafe", "Old menu")
write(2, "short", "url=caf\udce9;")
os.symlink("../short", "nights/2021-03-02/help/cafe")
for day in 1, 2, 3:
    write(day, "done", "")
PYTHON
cat > rules.json <<JSON
{"finished_marker": {"file": "done"}, "failed_pages": [{"contains": "Error"}],
 "redirects": [{"from": "url=", "to": ";"}], "max_failed_pages": $pages}
JSON
cp -a nights/2021-03-02 original

"$PROGRAM" archive nights kept --rules rules.json
"$PROGRAM" retire nights kept
"$PROGRAM" history kept > history.txt
test "$(grep -c 'moved to new/' history.txt)" = "$pages"
test "$(grep -c 'moved to help/caf' history.txt)" = 1
test "$(grep -c "withdrawn by 2021-03-02, redirected to merged/$pages.html" history.txt)" = "$pages"

"$PROGRAM" on kept 2021-03-02 > on.txt
test "$(grep -c 'redirects to' on.txt)" = $((2 * pages + 2))
test "$(grep -c unknown on.txt)" = $((pages / 2))

# Half of the pages from old/ are still on their way, and those aren't withdrawn.
"$PROGRAM" changes kept 2021-03-01 2021-03-02 > changes.txt
test "$(grep -c '^old/.*: moved to new/.* and edited' changes.txt)" = $((pages - pages / 2))
test "$(grep -c withdrawn changes.txt)" = "$pages"

"$PROGRAM" rebuild kept 2021-03-02 out
diff -r --no-dereference original out/2021-03-02
