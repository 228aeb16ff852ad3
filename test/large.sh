#!/bin/sh
# Runs the built program on far more notes than any book has, and on shapes that could be slow.
set -eu

# Twenty drafts, which all use the labels 1 to 2,500, in reverse.
for draft in $(seq 10 29); do
  awk -v draft="$draft" 'BEGIN {
    for (n = 2500; n >= 1; n--) {
      if (n % 50 == 0) print "# Part " n "\n"
      print "Claim " draft "-" n " needs a source.[^" n "]\n"
    }
    for (n = 1; n <= 2500; n++) print "[^" n "]: Source for " draft "-" n "\n"
  }' > "draft$draft.md"
done

"$PROGRAM" draft*.md > end.md

# Each claim has the next number, and that number's note names the claim.
awk '
  /^Claim/ { claims[++cited] = $2; if ($5 != "source.[^" cited "]") bad = 1 }
  /^\[\^/ { ++written; if ($1 != "[^" written "]:" || $4 != claims[written]) bad = 1 }
  END { exit bad || cited != 50000 || written != 50000 }
' end.md

"$PROGRAM" --place section end.md > section.md
"$PROGRAM" --place inline section.md > inline.md
test "$(grep -c '\.^\[Source for' inline.md)" = 50000
"$PROGRAM" inline.md | cmp - end.md

# A chain of notes, each of which cites the next.
awk 'BEGIN { print "a[^1]\n"; for (n = 1; n < 50000; n++) print "[^" n "]: " n "[^" n + 1 "]"; print "[^50000]: z" }' > chain.md
"$PROGRAM" chain.md | tail -n 1 | grep -qxF '[^50000]: z'

# Inline notes inside one another.
awk 'BEGIN { for (n = 1; n <= 50000; n++) printf "^[n%d", n; for (n = 1; n <= 50000; n++) printf "]" }' > nested.md
"$PROGRAM" nested.md | tail -n 1 | grep -qxF '[^50000]: n50000'

# Openers that never close are left as they are.
for opener in '^[' '[^' '[](' '[](<' '[](a "' '[](a (' '<a' 'x<!--'; do
  awk -v opener="$opener" 'BEGIN { for (n = 0; n < 200000; n++) printf "%s", opener; print "" }' > open.md
  "$PROGRAM" open.md | cmp - open.md
done

# Each round has a list, a box and a line of dialogue that its notes could change, and gives a link
# another address.
awk 'BEGIN {
  for (n = 1; n <= 25000; n++) {
    print "::: box\n\n1. a[^" n "]\n\n[^" n "]: " n "\n\n1. [S]: Yes^[b " n "][c]\n\n[^x" n "]: x" n "\n:::\n"
    print "[d]: /" n "\n"
  }
}' > fragile.md
code=0
"$PROGRAM" fragile.md > mended.md 2> findings || code=$?
test "$code" = 1
test "$(grep -c 'repeated link' findings)" = 24999
for line in '<!-- -->' ':::' '1\. \[S\]\\: Yes.*'; do
  test "$(grep -cx "$line" mended.md)" = 25000
done
"$PROGRAM" mended.md 2> findings | cmp - mended.md

# The twenty drafts again, and now each claim mentions its own note and the two before it.
for draft in draft*.md; do
  awk '/^Claim/ { n = $5; gsub(/[^0-9]/, "", n); n += 0; if (n < 2499) $0 = $0 " See note " n "-" n + 2 } 1' \
    "$draft" > "mentions-$draft"
done
for place in end section inline; do
  "$PROGRAM" --mentions --place "$place" mentions-draft*.md > mentions.md 2> findings
  test "$(grep -c 'renumbered mention' findings)" = 49960
  awk '
    /^Claim/ && ++cited && NF > 5 { ++seen; if ($8 != cited - 2 "-" cited) bad = 1 }
    END { exit bad || seen != 49960 }
  ' mentions.md
  "$PROGRAM" --mentions --place "$place" mentions.md 2> findings | cmp - mentions.md
done

# Each range is parted by the next one's first note, so only some of them can stay whole.
awk 'BEGIN {
  for (n = 1; n < 50000; n += 2) print "a[^" n + 2 "][^" n + 1 "] note " n "-" n + 1 "\n"
  for (n = 2; n <= 50001; n++) print "[^" n "]: " n
}' > parted.md
code=0
"$PROGRAM" --mentions --place inline parted.md > settled.md 2> findings || code=$?
test "$code" = 1
test "$(grep -c 'renumbered mention' findings)" = 12500

# One paragraph that's all mentions, or all beginnings of them.
for part in 'note 1; ' 'notes 1, ' ', 1' '[n.1' '[n.1]' 'n.  ' '_'; do
  awk -v part="$part" 'BEGIN {
    printf "a[^1] notes 1"; for (n = 0; n < 100000; n++) printf "%s", part; print "\n\n[^1]: b"
  }' > many.md
  "$PROGRAM" --mentions many.md 2> findings | cmp - many.md
done

# The twenty drafts, with each note cited by an unused one that defines a link.
for draft in draft*.md; do
  awk '1; /^\[\^/ { print "[^cut" ++n "]: Cut " $4 "[^" n "]\n\n    [" $4 "]: /u\n" }' \
    "mentions-$draft" > "cut-$draft"
done
for place in end section inline; do
  "$PROGRAM" --mentions --place "$place" cut-draft*.md > whole.md 2> findings
  "$PROGRAM" --mentions --place "$place" cut-draft*.md -o kept.md --unused cut.md 2> findings
  test "$(grep -c 'is set aside in cut.md$' findings)" = 50000
  { cat kept.md; printf '\n<!-- Unused notes -->\n\n'; cat cut.md; } | cmp - whole.md
done

# Each draft has front matter with a note, notes that are wrapped before a colon, and code in HTML.
awk 'BEGIN {
  for (n = 1; n <= 15000; n++) {
    print "---\nabstract: |\n    a\n\n    b[^a" n "]\n\n    [^a" n "]: " n "\nauthor: c\n---\n"
    print "d[^d" n "]^[e " n "\n: f]\n\n[^d" n "]: g " n "\n: h\n"
    print "<div><pre>^[0-9]\n[^a1]: i\n</pre></div>\n"
  }
}' > mixed.md
"$PROGRAM" mixed.md > sorted.md
tail -n 1 sorted.md | grep -qxF '[^45000]: e 15000 : f'
for line in 'author: c' '    : h' '<div><pre>^[0-9]' '[^a1]: i'; do
  test "$(grep -cxF "$line" sorted.md)" = 15000
done
"$PROGRAM" sorted.md | cmp - sorted.md

# One block that goes on and on, and has no note in it.
for start in '^[' '<div>' '<div><code>' '---\nk: |'; do
  for part in '\n: ^[' '\n:' '\n  k: v' '\n---' '\n\n<p>\n<pre>' '<code>' '</' '`<' '<!--'; do
    awk -v start="$start" -v part="$part" 'BEGIN {
      printf "%sa", start; for (n = 0; n < 100000; n++) printf "%s", part; print "\n..."
    }' > long.md
    "$PROGRAM" long.md | cmp - long.md
  done
done
