# Notes

## Open questions
- **Two claims may fit one item.** The spec only speaks of two items that fit one claim, but the harm
  is the same, so such a claim is held too. So is a claim whose best item is a poor fit.
- **Can a synonym be a phrase?** The spec says "words", and phrases that overlap ("cell phone",
  "phone case") could let a swap change a ranking. So an entry of several words is refused.
- **Do synonyms apply to places?** The spec's rule makes no exception, so they do.

## Rules that must always hold
1. I'm never offered an item that was found before the day I lost mine.
2. When the top items for a claim score nearly the same, a person reviews it.
3. Swapping a word for its synonym never changes a ranking.
4. Every item that could be mine is ranked, and the best comes first.
5. One item is never matched to two people.
6. A record that can't be read stops the run, and is never silently left out.
