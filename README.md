# lostmatch

Ranks found items against lost property claims by description, place and date, and leaves close
calls for a clerk to review. It reads the files that it's given, and changes nothing.

Build it with `stet build`, and try it on the example:

    tmp/main --found example/found.csv --claims example/claims.csv \
      --synonyms example/synonyms.txt --nearby example/nearby.txt

The report begins:

    Claim C1: My blue backpack with a laptop (lost 2027-01-04 at Platform 1)
      MATCH: F1
      1. F1, score 90: Blue knapsack, laptop inside
           description 60: both say blue, backpack = knapsack, laptop
           place 15: found at Platform 2, near Platform 1
           date 15: found 2027-01-04, the same day

It lists three items for each claim, or `--top N`, and always all that are in a near tie. It exits
with 0 after a report, 1 for a mistake in a file, 2 for a wrong option or a file that can't be read,
and 3 if the report couldn't be written.

## The files
They're all UTF-8, and example/ has one of each. The last two are optional.

| Option | Layout |
|-|-|
| `--found` | CSV with the columns `id`, `description`, `place` and `found_on` |
| `--claims` | CSV with the columns `id`, `description`, `place` and `lost_on` |
| `--synonyms` | On each line, single words that mean the same, with commas between. Lines that share a word are joined. |
| `--nearby` | On each line, places that are all near one another, with commas between. Lines aren't joined. |

Dates are YYYY-MM-DD, a place may be blank, and other columns are ignored. In the two lists, a line
that begins with `#` and a space is a comment. Case, accents and punctuation make no difference.

## Plurals
These plurals are the same word as their singulars, in descriptions, in places and in both lists.

| The singular | Its plural | As in |
|-|-|-|
| has three or more letters, and doesn't end in s | -s | keys, cases |
| has three or more letters, and ends in ch, sh or x | -es | watches, boxes |
| has three or more letters, and ends in y | -ies | batteries |
| has two or more letters, and ends in s | -es | dresses, lenses, buses |
| is two letters, A to Z | -s | IDs, CDs, TVs |

The last two rows leave out a few words that only look like such plurals, which src/words.stet lists.
So "glasses" stays apart from "glass", "cases" from "CAS", and "gas" from "GA". Spelling can't settle
every word, and one that isn't listed may be taken for a shorter one, as "GPS" is for "GP" and "dense"
for "den". All other plurals and spellings must be listed as synonyms, as in `scarf, scarves`,
`tomato, tomatoes` and `quiz, quizzes`.

## Scores
An item is ranked for a claim if it was found on or after the day of the loss, and the descriptions
share a *thing*: any word but a color, a detail ("small", "leather") or a filler ("the", "with").
Those three lists are in src/descriptions.stet.

| Part | Points, out of 100 |
|-|-|
| Description | 60 times the share of the two descriptions' words that they have in common, rounded down. A thing counts twice, a color or a detail once, and a filler not at all. It's halved if both name colors and share none. |
| Place | 25 for the same place, 15 for a nearby one, and otherwise 0. |
| Date | 15, less one for every two days from the loss to the find, down to 0. |

## Verdicts
The first that applies is given. The margin is 10 points, or `--margin N`.

| Verdict | When |
|-|-|
| NO MATCH | No item is ranked. |
| REVIEW | The second item is within the margin of the best. |
| REVIEW | The best item is a poor fit: it scores under 65, or under 30 for its description. |
| REVIEW | Another claim scores the best item higher, or within the margin. |
| REVIEW | The best item may be a different thing: its description and the claim's each name a thing that the other doesn't. |
| MATCH | Otherwise. |

Words alone can't always tell what an object is. The last reason for a review holds some true matches,
such as "wallet with cards" and "wallet with cash". And extra things on just one side aren't a reason,
so "black phone" still matches "black phone charger".

## What's proved, and what's tested
Proved, for any records that have been read:
- No item that was found before the day of the loss is ranked. Every other item that shares a thing
  with the claim is, with the highest score first.
- Each claim is a near tie just when its top two scores are within the margin, and a match just when
  the table above says so. In a match, no other item is within the margin.
- A claim is never matched to an item if each names a thing that the other doesn't. It's held for
  that reason only if no other applies.
- No item is matched to two claims in one run.
- The words in a group of synonyms get one meaning, and swapping words of one meaning, in any of the
  records' descriptions or places, changes no ranking, score or verdict.

Only tested: reading the files and refusing bad rows, splitting text into words, recognizing
plurals, which words are things, which places are near (synonyms in that list included), the points
that each part earns, and the printed report. The whole command is compared with a plain model on
generated files.

Every claim is compared with every item. 1,000 claims against 20,000 items take about half a second,
or 3 seconds if they all describe the same thing.
