# Notes

## Rules that must always hold
"I" is someone who has lost something.

1. I'm never offered an item that was found before the day I lost mine.
2. When the top items that are left for my claim score nearly the same, a person reviews it.
3. Writing a word another way never changes a ranking or a verdict. That covers its synonyms, gray for
   grey, the plurals that README.md lists, and adding 'd, 'll, 'm, 're or 've to any word but a currency
   sign.
4. An item that has gone, or that I've rejected, is never ranked for me or matched to me. Every other
   item that could be mine is ranked, best first, and nobody else's rejection changes my ranking.
5. One item is never matched to two people.
6. A record or a decision that can't be read stops the run, and is never silently left out. If a file of
   them is accepted, every line under its header that has a filled cell has become one.
7. I'm never told MATCH when my description and the item's each name a thing that the other doesn't,
   and that includes a currency or a model number.
8. A place that nobody knows never earns points.
9. I'm never told NO MATCH when my description names no thing, and the clerk is told of every item that
   names none and hasn't gone.
10. An ignored word names no thing, and nor do its synonyms. Adding one to a description never changes a
    ranking or a verdict, and ignoring a word never changes the points for a place or a date.
11. When several lines of a list have bad entries, the clerk is told of the earliest.

## Other rules that a user would notice
- A mistake in a file is reported with its line, and then no report is printed. Only the first is.
- A column that's read may appear only once. Other columns may repeat a name.
- A blank or repeated id, a description that's typed with no words and a missing date are mistakes. So
  is a line of synonyms or nearby places with only one entry. Rows whose cells are all blank are skipped.
- Lines end in LF or CR LF. A file whose lines end in CR alone is refused, and a CR alone in a quoted
  cell of a record or a decision counts as a line break.
- After a `#` in a list, a tab or any other kind of space counts as a space, but the line's end doesn't.
- An option that's given twice is refused, so that no file is silently left out.
- The decisions file needs its header even if it has no rows, and is checked after the other five.
- The message for a clash between two decisions names the earlier one's line.
- A word's repeats don't count in a description. In a place's name they do, and so does word order.
- Synonyms apply to the words of a place's name too. An entry of several words is refused, since
  phrases that overlap ("cell phone", "phone case") could let a swap change a ranking. "T-shirt" and
  "US$" are each two words, so they can't be listed as synonyms or ignored.
- A trademark sign or a fraction ends a word, so "Thermos™" is "thermos", and "9½" is "9 1/2". An
  ending such as 's or 'd after one of those, or after a currency sign, is a word of its own.
- A currency sign has no plural, so "£s" is "£" and "s". A sign's other forms are the same word, so "＄"
  is "$", and "₨" is "Rs".
- A stroke counts as an accent, so "ø" is "o". "Æ" is "ae", and Arabic or Devanagari digits are 0 to 9.
- A synonym of a color or a detail is one too. A filler that's listed as a synonym counts, unless the
  clerk ignores it too.
- Control characters in a record are printed as U+FFFD.
