# lostmatch

Ranks found items against lost property claims by description, place and date, and leaves close
calls for a clerk to review. It reads the files that it's given, and changes nothing.

Build it with `stet build`, and try it on the example:

    tmp/main --found example/found.csv --claims example/claims.csv \
      --synonyms example/synonyms.txt --nearby example/nearby.txt

The report begins:

    Claim C1: My blue backpack with a laptop (lost 2027-01-04 at Platform 1)
      MATCH: F1
      1. F1, score 90: Blue knapsack, laptop inside
           description 60: both say blue, backpack = knapsack, laptop
           place 15: found at Platform 2, near Platform 1
           date 15: found 2027-01-04, the same day

It lists three items for each claim, or `--top N`, and always all that are in a near tie. It exits
with 0 after a report, 1 for a mistake in a file, 2 for a wrong option or a file that can't be read,
and 3 if the report couldn't be written.

## The files
They're all UTF-8, and example/ has one of each. The last four are optional.

| Option | Layout |
|-|-|
| `--found` | CSV with the columns `id`, `description`, `place` and `found_on` |
| `--claims` | CSV with the columns `id`, `description`, `place` and `lost_on` |
| `--synonyms` | On each line, single words that mean the same, with commas between. Lines that share a word are joined. |
| `--nearby` | On each line, places that are all near one another, with commas between. Lines aren't joined. |
| `--ignore` | On each line, one or more single words, with commas between, as Ignored words says |
| `--decisions` | CSV with the columns `claim`, `item` and `decision`, as Decisions says |

Dates are YYYY-MM-DD, and one before 2000-01-01 or after 2099-12-31 is a mistake. They aren't compared
with today's, so one in the future is accepted. A place may be blank, and other columns are ignored. In
the three lists, a line that begins with `#` and a space is a comment. A comment needs its own line, so on
any other, a `#` followed by a space is a mistake, even in quotes. "#12 bus" and "Gate #2" are places.

Case and accents make no difference to a word. Punctuation and most symbols separate words, as a space
does, and are otherwise ignored. So "I.D." isn't "ID". An apostrophe, ' or ’, doesn't separate words.

A word that ends in one or more of 'd, 'll, 'm, 're and 've is the same word as what comes before them, as
a possessive is, in descriptions, in places and in the lists. So "I'd" and "I’d’ve" are the filler "I",
and "she'll" is "she". Any other apostrophe is dropped, so "O'Brien" is "OBrien". "Id", with no
apostrophe, is still "ID".

"Gray" and "grey" always act as though they were listed as synonyms. Listing them as well changes nothing.

Each currency sign, such as £, $ or €, is a word of its own, with or without spaces around it. It counts
as a thing, so "£20 note" isn't matched to "€20 note". It can be listed as a synonym, as in `£, pounds`.

A place that's only "unknown" or "N/A" is treated and printed as a blank one is, even if the nearby list
names it. It's never the same as another place, or near one. The two names are compared as any place
is, so "n/a" counts, and with the synonyms `unknown, unsure`, so does "unsure". A longer name, such as
"Unknown Pleasures bar", is a place.

## Plurals
These plurals are the same word as their singulars, in descriptions, in places and in the lists.

| The singular | Its plural | As in |
|-|-|-|
| has three or more letters, and doesn't end in s | -s | keys, cases |
| has three or more letters, and ends in ch, sh or x | -es | watches, boxes |
| has three or more letters, and ends in y | -ies | batteries |
| has two or more letters, and ends in s | -es | dresses, lenses, buses |
| is two letters, A to Z | -s | IDs, CDs, TVs |

The last two rows leave out a few words that only look like such plurals, which src/stems.stet lists.
So "glasses" stays apart from "glass", "cases" from "CAS", and "gas" from "GA". Spelling can't settle
every word, and one that isn't listed may be taken for a shorter one, as "GPS" is for "GP" and "dense"
for "den". All other plurals and spellings must be listed as synonyms, as in `scarf, scarves`,
`tomato, tomatoes` and `quiz, quizzes`. The first four rows count a word's bytes, so a letter outside
A to Z may count as several.

No row applies to a word that has a digit in it. So "A10s" isn't "A10", and "PS5s" isn't "PS5" unless
they're listed as synonyms. A possessive is still its noun, so "PS4's" is "PS4".

## Scores
An item is ranked for a claim if it was found on or after the day of the loss, and the descriptions
share a *thing*: any word but a color, a detail ("small", "leather") or a filler ("the", "with").
Those three lists are in src/descriptions.stet. Ignored words are taken out first, so they aren't
things either. Decisions can take an item out of a ranking.

| Part | Points, out of 100 |
|-|-|
| Description | 60 times the share of the two descriptions' words that they have in common, rounded down. A thing counts twice, a color or a detail once, and a filler not at all. It's halved if both name colors and share none. |
| Place | 25 for the same place, 15 for a nearby one, and otherwise 0. |
| Date | 15, less one for every two days from the loss to the find, down to 0. |

## Verdicts
The first that applies is given. The margin is 10 points, or `--margin N`.

| Verdict | When |
|-|-|
| REVIEW | The claim's description names no thing, as in "leathers" or "small and black". No items are listed. |
| NO MATCH | No item is ranked. It says so if decisions took all that would have been. |
| REVIEW | The second item is within the margin of the best. |
| REVIEW | The best item is a poor fit: it scores under 65, or under 30 for its description. |
| REVIEW | Another open claim, which hasn't rejected the best item, scores it higher or within the margin. |
| REVIEW | The best item may be a different thing: its description and the claim's each name a thing that the other doesn't. |
| MATCH | Otherwise. |

Words alone can't always tell what an object is. The last reason for a review holds some true matches,
such as "wallet with cards" and "wallet with cash". And extra things on just one side aren't a reason,
so "black phone" still matches "black phone charger".

A found item that names no thing is never offered. If any haven't gone, a line after the summary gives
their ids in file order:

    Items that name no thing, and so are never offered: F1, F3

## Ignored words
People write their claims in sentences, and the chatter counts as things. With `--ignore`, the clerk
lists the words that tell this office nothing about an object. They're taken out of every description,
of claims and of found items, before those are compared. example/ignore.txt has these lines:

    # Chatter
    think, left, train
    morning

Without that list, the claim below is held for review, with "Umbrella left on train" at 68 and "Black
wallet" at 65. With it, the umbrella isn't ranked:

    Claim C1: I think I left my black wallet on the train this morning (lost 2027-01-04 at Platform 1)
      MATCH: F1
      1. F1, score 100: Black wallet
           description 60: both say black, wallet
           place 25: found at Platform 1, the same place
           date 15: found 2027-01-04, the same day

- Capitals, accents and plurals make no difference, so "train" covers "Trains". A listed word's synonyms
  are ignored too, so that swapping one for another still changes no ranking.
- Any word may be listed, even a color or a detail. An ignored color can't halve a score.
- Descriptions are printed as they were typed, but the reasons don't mention ignored words.
- A description that's left with no thing, or no words, is treated as any other that names no thing.
- The list doesn't apply to places, so "Train shed" is still a different place from "Shed".
- A word may be repeated, and the file may be empty. An entry of several words, such as "this morning"
  or "t-shirt", is a mistake, and so is one with no word, such as "???".

## Decisions
The clerk records what has been settled in a file, and names it with `--decisions` each morning. The
command never writes it. Leave settled claims and items in their own files, since the ids have to be there.

| Decision | Ids given | Meaning |
|-|-|-|
| rejected | both | The item isn't this person's. It isn't ranked for the claim, and the claim doesn't contest it. |
| returned | both | It was handed over. The claim is *closed*, and the item is *gone*. |
| withdrawn | claim only | The claim is closed. |
| disposed | item only | The item is gone. |

Capitals make no difference in a decision, but do in an id. A closed claim isn't printed or counted, and
contests nothing. A gone item isn't ranked. The usual verdicts apply to what's left, so rejecting one of
two tied items can leave a MATCH. If decisions took every item that a claim would have had, it gets
`NO MATCH: everything like it has been rejected or has gone`.

example/decisions.csv has these rows:

    claim,item,decision,note
    C2,F4,rejected,Hers has a wooden handle
    ,F1,disposed,Soaked through
    C3,,withdrawn,Found them at home

Add `--decisions example/decisions.csv` to the command at the top, and the report is:

    Claim C1: My blue backpack with a laptop (lost 2027-01-04 at Platform 1)
      REVIEW: the best item, F5, is a poor fit
      1. F5, score 30: Red backpack
           description 15: both say backpack; only the claim says blue, laptop; only the item says red; halved, as colors differ
           place 0: found at Car park, not near Platform 1
           date 15: found 2027-01-05, 1 day later
      Already gone: F1, score 90, disposed of

    Claim C2: Black umbrella (lost 2027-01-05 at Ticket hall)
      MATCH: F3
      1. F3, score 100: Black umbrella
           description 60: both say black, umbrella
           place 25: found at Ticket hall, the same place
           date 15: found 2027-01-05, the same day
      Rejected: F4

    2 claims: 1 matched, 1 held for review, 0 with no match
    Decided: 0 returned, 1 withdrawn, 1 disposed of

- `Rejected` lists every item that was rejected for the claim, gone or not, in the found file's order.
- `Already gone` warns that this person's property may have left the office, and changes no verdict. It
  names the best gone item that would have been ranked, and the earliest in the file among equals. One
  that the claim rejected, or that's a poor fit, doesn't count. There's no warning if a ranked item
  scores higher. For an item that was handed over, the line ends as in `returned to C2`.
- `Decided` is the last line whenever the option is given.

These are mistakes, and where two rows clash, the later is blamed:
- any other decision, an id that isn't in its file, or an id that's missing or shouldn't be given
- a claim closed twice, or an item gone twice, even by identical rows
- an item both rejected by and returned to the same claim
- an item returned to a claim though it was found before the day of that loss

Otherwise the order of rows makes no difference. A rejection may be repeated, and may name a closed claim
or a gone item. An item may be returned to a claim whose description it doesn't fit.

## Limits
- Every row of the found, claims and decisions files has to be on one line. A cell with a line break is
  a mistake, in any column, even in the header or an otherwise blank row, since it can't be told from
  rows that stray quotes or ditto marks have joined. The line where the row begins is blamed. Quoted
  commas and doubled quotes work, as in `"Laptop, 13"" screen"`.
- The plural rules can join two names. "Bracelet engraved Louise" is matched to "bracelet engraved
  Louis". The reasons show both spellings, as `louise = louis`.
- Plus, minus and the other symbols, apart from currency signs, only separate words. "Galaxy S21+" is
  matched to "Galaxy S21", and "Level -1" is the same place as "Level 1".
- A lone A or I is a filler, so "Type A charger" is matched to "Type C charger".
- An ignored word no longer tells two objects apart. With "train" ignored, "Train ticket" is matched to
  "Bus ticket", and with "£" ignored, "£20 note" is matched to "€20 note".
- A near tie is printed in full, however long. 1,000 claims for a black umbrella, with no place, against
  20,000 black umbrellas, can print 2 GB or more.

## What's proved, and what's tested
The proofs rely on the claims of Stet's own libraries, such as csv and unicode. These gaps apply to
several of the rules below:
- **Finding the words is only tested.** That covers a list's comments, splitting it into entries and text
  into words, dropping case and accents, and making each currency sign a word.
- **The proofs count some different words as one.** An apostrophe that doesn't begin 's, 'd, 'll, 'm,
  're or 've at a word's end is dropped, so "can't" is "cant", and the plural rules make "SOS" the same
  as "so". Such words match each other, and ignoring one ignores both.
- **Some steps between the files and the ranking are only tested:** that each option's file is the one
  used, that the report is given the synonyms and nearby places, and that it passes all its inputs on
  unchanged.
- **That a good file is accepted is only tested.** So is which mistake and line a bad one is refused for.

**Reading the records** (src/records.stet, src/sheet.stet, src/main.stet)
- Proved: if a file is accepted, each line under its header that has a filled cell has become one record,
  in order, with that line's id, description, place and date. No two have the same id, and every date is
  in the years 2000 to 2099. The report is given all of those records, and isn't begun if any of the six
  files couldn't be read or was refused.
- Only tested: that a cell with a line break is refused, here and in the decisions.

**Reading the decisions** (src/decisions.stet, src/main.stet)
- Proved: if the file is accepted, each line under its header that has a filled cell has become one
  decision, of that line's kind and about the claim and item with its ids. No two of them clash, and no
  item is returned that was found before the loss. The report is given all of them.

**Rankings and verdicts** (src/ranking.stet, src/decided.stet, src/office.stet)
- Proved: no item is ranked that was found before the day of the loss, has gone, or was rejected for
  that claim. Every other item that shares a thing with the claim is ranked once, with the highest
  score first and equal scores in file order.
- Proved: one person's rejections never change anyone else's ranking, and nor does the order of the
  decisions. A rejection can change another's verdict, by ending a contest.
- Proved: each open claim gets the verdict that the table above gives it. So in a match, no other item
  that's left is within the margin, and the two descriptions don't each name a thing that the other
  doesn't.
- Proved: a claim that names no thing is held for review, and never gets NO MATCH. The list of items
  that name no thing has all of those that haven't gone and no others, each once and in file order.
- Proved: a near tie counts just the items within the margin of the best. A contested item's rivals
  are just the other open claims that haven't rejected it, and score it higher or within the margin,
  each once.
- Proved: no item is matched to two claims in one run, whatever has been decided.
- Proved: the lists of open claims and of a claim's rejected items are exact, and in file order. An item
  is chosen for `Already gone` just when Decisions says, and it's the one described there.
- Proved: an item earns no points for its place if that or the claim's is blank, "unknown" or "N/A",
  or has synonyms in place of those words.
- Only tested: the other points that each part earns, which places are near, and which words are
  colors, details or fillers. That every other word is a thing, unless it's ignored, is proved.

**The report** (src/report.stet)
- Proved: a claim gets a line for each of its top items, in order, and for every other item within the
  margin of the best. Only a match is called MATCH, and it names the best item.
- Only tested: that every open claim is printed, and that an item's line shows that item and its score.
  So are the rest of the wording, the reasons, the summary, the printing of the items that name no
  thing, and the `Rejected`, `Already gone` and `Decided` lines.

**Synonyms** (src/synonyms.stet, src/swapping.stet)
- Proved: the words on a line of the list get one meaning, and so do gray and grey, whatever is listed.
- Words get one meaning only if a chain of lines links them, counting gray and grey as a line. That's
  proved of the step that joins the lines. That the step is given just the file's lines is only tested.
- Proved: swapping words of one meaning changes no ranking, score or verdict. That holds for the
  descriptions and places as they're typed, wherever the swapped words stand between spaces or ASCII
  punctuation other than an apostrophe or $. It also holds for the words in the list of nearby places.
- Only tested: a swap beside other punctuation, such as a long dash.

**Ignored words** (src/ignore_list.stet, src/descriptions.stet, src/ignoring.stet, src/main.stet)
- Proved: if the list is accepted, each entry is one word, and the report is given those words and no
  others. They and their synonyms are left out of every description that's compared, and every other
  word counts as it did.
- Proved: adding ignored words to descriptions, anywhere among their other words, changes no ranking,
  score or verdict.
- Proved: an item that's ranked for a claim under two different lists, even if one is empty, earns the
  same points for its place and its date under both.
- Only tested: that descriptions are printed as they were typed, and that the reasons mention no ignored
  word.

**Plurals and contractions** (src/stems.stet, src/stems_spec.stet)
- Proved: a word with 'd, 'll, 'm, 're or 've added is the same word, even if it had such an ending
  already. So by the proof for synonyms, adding one changes no ranking, score or verdict.
- Proved: each plural in the table above is the same word as its singular, for words with no
  apostrophe or digit, and apart from the listed look-alikes.
- Proved: leaving aside those endings, possessives and apostrophes, a word with one of the digits 0 to 9
  is the same word as no other spelling. Telling other scripts' digits from their letters is only tested.
- Proved: leaving the same things aside, two spellings are the same word only if a chain of
  the table's rows links them, as "hoodies" links "hoodie" and "hoody".
- Only tested: that no other ending is taken for a contraction's, which look-alikes are listed, and that
  about 250 common belongings are all different things.

The whole command is also compared with a plain model. The records, the three lists, the dates, the
decisions, the margin and `--top` are generated, and the words are typed with synonyms, plurals, accents,
contractions and punctuation, and with ignored words among them.

Every claim is compared with every item. 1,000 claims against 20,000 items take from half a second to
3 seconds if the descriptions are a few words long, and about 20 seconds if each claim has 50 words.
A million decisions add about 2 seconds, and a million words to ignore about 1.
