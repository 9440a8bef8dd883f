# Notes

## Open questions
None.

## Rules that must always hold
1. I'm never offered an item that was found before the day I lost mine.
2. When the top items that are left for a claim score nearly the same, a person reviews it, whatever
   has been decided.
3. Swapping a word for its synonym never changes a ranking, so ignoring a word ignores its synonyms.
4. Every item that could be mine is ranked, unless it has gone or I've rejected it, and the best comes
   first.
5. One item is never matched to two people, whatever has been decided.
6. A record or a decision that can't be read stops the run, and is never silently left out. If a file of
   them is accepted, every line under its header that has a filled cell has become one.
7. I'm never told MATCH when my description and the item's each name a thing that the other doesn't,
   and that includes a currency or a model number. A word that the clerk ignores names no thing.
8. Writing a noun as a plural of a form that README.md covers never changes a ranking or a verdict.
9. A place that nobody knows never earns points.
10. I'm never told NO MATCH when my description names no thing, and the clerk is told of every item that
    names none and hasn't gone.
11. An item that has gone, or that I've rejected, is never ranked for me or matched to me.
12. My rejecting an item never changes anyone else's ranking.
13. Adding an ignored word to a description never changes a ranking or a verdict.
14. Ignoring a word never changes the points for a place or a date.
15. Adding 'd, 'll, 'm, 're or 've to any word but a currency sign never changes a ranking or a verdict,
    and nor does swapping gray for grey.
16. When several lines of a list have bad entries, the clerk is told of the earliest.

## Other rules that a user would notice
- Items with the same score keep the order of their file.
- A mistake in a file is reported with its line, and then no report is printed. Only the first is.
- A column that's read may appear only once. Other columns may repeat a name.
- A blank or repeated id, a description that's typed with no words and a missing date are mistakes. So
  is a line of synonyms or nearby places with only one entry. Rows whose cells are all blank are skipped.
- Lines end in LF or CR LF. A file whose lines end in CR alone is refused, and a CR alone in a quoted
  cell of a record or a decision counts as a line break.
- After a `#` in a list, a tab or any other kind of space counts as a space, but the line's end doesn't.
- An option that's given twice is refused, so that no file is silently left out.
- Nothing is remembered between runs but what the clerk writes in the decisions file. That file needs
  its header even if it has no rows, and is checked after the other five.
- A clash between two decisions is reported at the later line, and names the earlier one.
- A word's repeats and the order of words don't count in a description, but they do in a place's name.
- Synonyms apply to the words of a place's name too. An entry of several words is refused, since
  phrases that overlap ("cell phone", "phone case") could let a swap change a ranking.
- A trademark sign or a fraction ends a word, so "Thermos™" is "thermos", and "9½" is "9 1/2". An
  ending such as 's or 'd after one of those, or after a currency sign, is a word of its own.
- A currency sign has no plural or possessive, so "£s" is "£" and "s". "US$" is two words too, and can't
  be listed as a synonym or ignored. A sign's other forms are the same word, so "＄" is "$", and "₨" is
  "Rs".
- A stroke counts as an accent, so "ø" is "o". "Æ" is "ae", and Arabic or Devanagari digits are 0 to 9.
- A hyphen separates words, so "t-shirt" is two, and can't be listed as a synonym or ignored.
- A synonym of a color or a detail is one too. A filler that's listed as a synonym counts, unless the
  clerk ignores it too.
- Control characters in a record are printed as U+FFFD.
