#!/bin/sh
# Archives 30 nights of 200 pages that each have their own 12 KB menu, with the built program,
# $PROGRAM, and measures the archive. It starts in an empty folder.
set -eu

cat > rules.json <<'JSON'
{"boilerplate": [{"from": "<nav>", "to": "</nav>"}, {"from": "<footer>", "to": "</footer>"}],
 "finished_marker": {"file": "done"}}
JSON

python3 - <<'PYTHON'
import os
for page in range(200):
    menu = "".join(
        f'<li class="{"here" if link == page else ""}"><a href="/{link}.html">Guidance on subject {link}</a>'
        for link in range(200))
    text = f"<p>Text of page {page}.</p>" * 100
    for day in range(1, 31):
        for site, html in [
            ("same", f"<nav>{menu}</nav>{text}"),
            ("dated", f"<nav>{menu}</nav>{text}<footer>{day} March</footer>"),
            ("fresh", f"<nav>{menu}{day} March</nav>{text}"),
        ]:
            night = f"{site}/2021-03-{day:02}"
            os.makedirs(night, exist_ok=True)
            open(f"{night}/done", "w").close()
            with open(f"{night}/{page}.html", "w") as file:
                file.write(html)
PYTHON

size_of() { find "$1" -type f -exec cat {} + | wc -c; }

for site in same dated fresh; do
  "$PROGRAM" preview $site kept-$site --rules rules.json > preview-$site.txt
  "$PROGRAM" archive $site kept-$site --rules rules.json > archived.txt
  "$PROGRAM" verify kept-$site
done

mkdir nights
for night in dated/*; do
  mv "$night" nights
  "$PROGRAM" archive nights kept-nightly --rules rules.json > archived.txt
done
"$PROGRAM" retire nights kept-nightly > retired.txt

for site in same dated nightly; do
  test "$(size_of kept-$site)" -lt 10000000
done

grep -qx 'Of 84.8 MB read, 2.8 MB is new.' preview-same.txt
for site in same dated fresh; do
  megabytes=$(size_of kept-$site | awk '{ printf "%.1f", $1 / 1e6 }')
  tail -n 2 preview-$site.txt | grep -qx "The archive would grow by about $megabytes MB."
done
