#!/bin/sh
# Runs README.md's example and tries its sample rules, with the built program, $PROGRAM. It starts
# in an empty folder.
set -eu

readme=$(dirname "$0")/../README.md
editions() { "$PROGRAM" "$@"; }

# Prints the README's blocks of code in the language $1.
blocks() { awk -v opening='```'"$1" '/^```/ { inside = $0 == opening; next } inside' "$readme"; }

# The README shows the output of its last few commands.
blocks sh > example.sh
blocks text > shown.txt
test -s shown.txt
. ./example.sh > printed.txt
tail -n "$(wc -l < shown.txt)" printed.txt | diff shown.txt -

# The sample rules find what they're meant to, and aren't fooled by what only looks like it.
blocks json > sample.json
mkdir -p site/2016-03-01 site/2016-03-02
echo 'status=FINISHED' > site/2016-03-01/status.txt
echo 'status=UNFINISHED' > site/2016-03-02/status.txt
echo 'Apply now.' > site/2016-03-01/grants.html
echo '<title>Page not found</title>' > site/2016-03-01/lost.html
echo '<head><meta http-equiv="refresh" content="0; url=news.html">' > site/2016-03-01/old.html
echo '<title>503 Service Unavailable</title>' > site/2016-03-02/tax.html
for day in 1 2; do
  cat > site/2016-03-0$day/news.html <<HTML
<h1>503 new homes</h1><a href="/share?url=news.html">Share</a><p class="saved-on">$day March</p>
HTML
done

editions archive site sampled --rules sample.json > archived.txt
{ editions on sampled 2016-03-01; editions on sampled 2016-03-02; } > answers.txt
diff - answers.txt <<'TEXT'
2016-03-01  2 pages, complete
grants.html: edition 1, in editions/000001-grants.html
news.html: edition 2, in editions/000002-news.html
old.html: redirects to news.html
2016-03-02  1 page, incomplete: its marker doesn't say that the crawl finished
grants.html: unknown; edition 1 before, on 2016-03-01
news.html: edition 2, in editions/000002-news.html
TEXT
