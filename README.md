# lostmatch

lostmatch is a command for the clerk at a lost property office. It compares each claim with the items
that have been found, by description, place and date, and prints the likely ones, best first, with its
reasons. It leaves close calls for you to review. It only reads your files, and remembers nothing from
one run to the next.

Its main rules are proved for every input. It never offers an item that was found before the day of the
loss, never picks between items that score nearly the same, and never matches one item to two people.
Swapping a word for its synonym never changes a ranking. How text is split into words, most of the
scoring and most of the report's wording are only tested. The last section says where each proof stops.

## The morning's job
Keep the found items in one CSV file, like example/found.csv:

    id,description,place,found_on
    F1,"Blue knapsack, laptop inside",Platform 2,2027-01-04
    F2,Blue backpack with laptop,Platform 1,2027-01-02
    F3,Black umbrella,Ticket hall,2027-01-05
    F4,Black brolly,Cafe,2027-01-05
    F5,Red backpack,Car park,2027-01-05

Keep the claims in another, like example/claims.csv:

    id,description,place,lost_on
    C1,My blue backpack with a laptop,Platform 1,2027-01-04
    C2,Black umbrella,Ticket hall,2027-01-05
    C3,Black leather gloves,,2027-01-03

You can also list the words that mean the same, as example/synonyms.txt does:

    # The words on a line mean the same thing.
    backpack, knapsack, rucksack
    umbrella, brolly
    phone, mobile, cellphone

And you can list the places that are near one another, as example/nearby.txt does:

    # The places on a line are all near one another.
    Platform 1, Platform 2
    Ticket hall, Cafe, Platform 1

Build the program once with `stet build`, and then run it from this folder each morning:

    tmp/main --found example/found.csv --claims example/claims.csv \
      --synonyms example/synonyms.txt --nearby example/nearby.txt

It prints this report:

    Claim C1: My blue backpack with a laptop (lost 2027-01-04 at Platform 1)
      MATCH: F1
      1. F1, score 90: Blue knapsack, laptop inside
           description 60: both say blue, backpack = knapsack, laptop
           place 15: found at Platform 2, near Platform 1
           date 15: found 2027-01-04, the same day
      2. F5, score 30: Red backpack
           description 15: both say backpack; only the claim says blue, laptop; only the item says red; halved, as colors differ
           place 0: found at Car park, not near Platform 1
           date 15: found 2027-01-05, 1 day later

    Claim C2: Black umbrella (lost 2027-01-05 at Ticket hall)
      REVIEW: the top 2 items are within 10 points
      1. F3, score 100: Black umbrella
           description 60: both say black, umbrella
           place 25: found at Ticket hall, the same place
           date 15: found 2027-01-05, the same day
      2. F4, score 90: Black brolly
           description 60: both say black, umbrella = brolly
           place 15: found at Cafe, near Ticket hall
           date 15: found 2027-01-05, the same day

    Claim C3: Black leather gloves (lost 2027-01-03)
      NO MATCH: nothing like it has been found on or after that day

    3 claims: 1 matched, 1 held for review, 1 with no match

Each item has a score out of 100, and each claim gets one of three verdicts.
- **MATCH** means that one item fits well and is clearly the best, and that no other claim fits it nearly
  as well. Look at the item before you hand it over, since words can mislead, as Limits explains.
- **REVIEW** means that you have to decide, and the line says why. Here, either umbrella could be C2's.
- **NO MATCH** means that there's nothing to offer. Leave the claim in its file, and it's tried again
  tomorrow.

F2 isn't offered to C1, though its description fits, because it was found two days before the loss.

When an item is handed over or turned down, write that in a file of decisions, as Decisions explains.
Otherwise it will be offered again.

## Files and options
The files are all UTF-8, and example/ has one of each. The last four are optional.

| Option | Layout |
|-|-|
| `--found` | CSV with the columns `id`, `description`, `place` and `found_on` |
| `--claims` | CSV with the columns `id`, `description`, `place` and `lost_on` |
| `--synonyms` | On each line, single words that mean the same, with commas between. Lines that share a word are joined. |
| `--nearby` | On each line, places that are all near one another, with commas between. Lines aren't joined. |
| `--ignore` | On each line, one or more single words, with commas between, as Ignored words says |
| `--decisions` | CSV with the columns `claim`, `item` and `decision`, as Decisions says |

Dates are YYYY-MM-DD, and one before 2000-01-01 or after 2099-12-31 is a mistake. A place may be blank,
and other columns are ignored. Keep each row on one line. Quoted commas and doubled quotes work, as in
`"Laptop, 13"" screen"`.

In the three lists, a line that begins with `#` and a space is a comment. A comment needs its own line,
so on any other, a `#` followed by a space is a mistake, even in quotes. "#12 bus" and "Gate #2" are
places.

Two scores are a near tie if they're within 10 points, and `--margin N` changes that margin. The report
lists three items for each claim, or `--top N`, and always all that are in a near tie.

The command exits with 0 after a report, 1 for a mistake in a file, 2 for a wrong option or a file that
can't be read, and 3 if the report couldn't be written.

## Scores
An item is ranked for a claim if it was found on or after the day of the loss, and the descriptions
share a *thing*: any word but a color, a detail ("small", "leather") or a filler ("the", "with").
Those three lists are in src/descriptions.stet. Ignored words are taken out first, so they aren't
things either. Decisions can take an item out of a ranking. Items with the same score keep the order of
their file.

| Part | Points, out of 100 |
|-|-|
| Description | 60 times the share of the two descriptions' words that they have in common, rounded down. A thing counts twice, a color or a detail once, and a filler not at all. It's halved if both name colors and share none. |
| Place | 25 for the same place, 15 for a nearby one, and otherwise 0. |
| Date | 15, less one for every two days from the loss to the find, down to 0. |

## Verdicts
A claim gets the first verdict in this table that applies.

| Verdict | When |
|-|-|
| REVIEW | The claim's description names no thing, as in "leathers" or "small and black". No items are listed. |
| NO MATCH | No item is ranked. It says so if decisions took all that would have been. |
| REVIEW | The second item is within the margin of the best. |
| REVIEW | The best item is a poor fit: it scores under 65, or under 30 for its description. |
| REVIEW | Another open claim, which hasn't rejected the best item, scores it higher or within the margin. |
| REVIEW | The best item may be a different thing: its description and the claim's each name a thing that the other doesn't. |
| MATCH | Otherwise. |

A found item that names no thing is never offered. If any haven't gone, a line after the summary gives
their ids in file order:

    Items that name no thing, and so are never offered: F1, F3

## Decisions
The clerk records what has been settled in a file, and names it with `--decisions` each morning. The
command never writes it. Leave settled claims and items in their own files, since the ids have to be there.

| Decision | Ids given | Meaning |
|-|-|-|
| rejected | both | The item isn't this person's. It isn't ranked for the claim, and the claim doesn't contest it. |
| returned | both | It was handed over. The claim is *closed*, and the item is *gone*. |
| withdrawn | claim only | The claim is closed. |
| disposed | item only | The item is gone. |

Capitals make no difference in a decision, but do in an id. A closed claim isn't printed or counted, and
contests nothing. A gone item isn't ranked. The usual verdicts apply to what's left, so rejecting one of
two tied items can leave a MATCH. If decisions took every item that a claim would have had, it gets
`NO MATCH: everything like it has been rejected or has gone`.

example/decisions.csv has these rows:

    claim,item,decision,note
    C2,F4,rejected,Hers has a wooden handle
    ,F1,disposed,Soaked through
    C3,,withdrawn,Found them at home

Add `--decisions example/decisions.csv` to the morning's command, and the report is:

    Claim C1: My blue backpack with a laptop (lost 2027-01-04 at Platform 1)
      REVIEW: the best item, F5, is a poor fit
      1. F5, score 30: Red backpack
           description 15: both say backpack; only the claim says blue, laptop; only the item says red; halved, as colors differ
           place 0: found at Car park, not near Platform 1
           date 15: found 2027-01-05, 1 day later
      Already gone: F1, score 90, disposed of

    Claim C2: Black umbrella (lost 2027-01-05 at Ticket hall)
      MATCH: F3
      1. F3, score 100: Black umbrella
           description 60: both say black, umbrella
           place 25: found at Ticket hall, the same place
           date 15: found 2027-01-05, the same day
      Rejected: F4

    2 claims: 1 matched, 1 held for review, 0 with no match
    Decided: 0 returned, 1 withdrawn, 1 disposed of

- `Rejected` lists every item that was rejected for the claim, gone or not, in the found file's order.
- `Already gone` warns that this person's property may have left the office, and changes no verdict. It
  names the best gone item that would have been ranked, and the earliest in the file among equals. One
  that the claim rejected, or that's a poor fit, doesn't count. There's no warning if a ranked item
  scores higher. For an item that was handed over, the line ends as in `returned to C2`.
- `Decided` is the last line whenever the option is given.

These are mistakes, and where two rows clash, the later is blamed:
- any other decision, an id that isn't in its file, or an id that's missing or shouldn't be given
- a claim closed twice, or an item gone twice, even by identical rows
- an item both rejected by and returned to the same claim
- an item returned to a claim though it was found before the day of that loss

Otherwise the order of rows makes no difference. A rejection may be repeated, and may name a closed claim
or a gone item. An item may be returned to a claim whose description it doesn't fit.

## Ignored words
People write their claims in sentences, and the chatter counts as things. With `--ignore`, the clerk
lists the words that tell this office nothing about an object. They're taken out of every description,
of claims and of found items, before those are compared. example/ignore.txt has these lines:

    # Chatter
    think, left, train
    morning

Suppose that "Umbrella left on train" and "Black wallet" have been found. Without that list, they score 68
and 65 for the claim below, which is held for review. With it, the umbrella isn't ranked:

    Claim C1: I think I left my black wallet on the train this morning (lost 2027-01-04 at Platform 1)
      MATCH: F1
      1. F1, score 100: Black wallet
           description 60: both say black, wallet
           place 25: found at Platform 1, the same place
           date 15: found 2027-01-04, the same day

- Capitals, accents and plurals make no difference, so "train" covers "Trains". A listed word's synonyms
  are ignored too, so that swapping one for another still changes no ranking.
- Any word may be listed, even a color or a detail. An ignored color can't halve a score.
- Descriptions are printed as they were typed, but the reasons don't mention ignored words.
- A description that's left with no thing, or no words, is treated as any other that names no thing.
- The list doesn't apply to places, so "Train shed" is still a different place from "Shed".
- A word may be repeated, and the file may be empty. An entry of several words, such as "this morning"
  or "t-shirt", is a mistake, and so is one with no word, such as "???".

## How words and places are compared
Case and accents make no difference to a word. Punctuation and most symbols separate words, as a space
does, and are otherwise ignored. So "I.D." isn't "ID". An apostrophe, ' or ’, doesn't separate words.

A word that ends in one or more of 'd, 'll, 'm, 're and 've is the same word as what comes before them, as
a possessive is, in descriptions, in places and in the lists. So "I'd" and "I’d’ve" are the filler "I",
and "she'll" is "she". Any other apostrophe is dropped, so "O'Brien" is "OBrien". "Id", with no
apostrophe, is still "ID".

"Gray" and "grey" always act as though they were listed as synonyms. Listing them as well changes nothing.

Each currency sign, such as £, $ or €, is a word of its own, with or without spaces around it. It counts
as a thing, so "£20 note" isn't matched to "€20 note". It can be listed as a synonym, as in `£, pounds`.

A place that's only "unknown" or "N/A" is treated and printed as a blank one is, even if the nearby list
names it. It's never the same as another place, or near one. The two names are compared as any place
is, so "n/a" counts, and with the synonyms `unknown, unsure`, so does "unsure". A longer name, such as
"Unknown Pleasures bar", is a place.

### Plurals
These plurals are the same word as their singulars, in descriptions, in places and in the lists.

| The singular | Its plural | As in |
|-|-|-|
| has three or more letters, and doesn't end in s | -s | keys, cases |
| has three or more letters, and ends in ch, sh or x | -es | watches, boxes |
| has three or more letters, and ends in y | -ies | batteries |
| has two or more letters, and ends in s | -es | dresses, lenses, buses |
| is two letters, A to Z | -s | IDs, CDs, TVs |

The last two rows leave out a few words that only look like such plurals, which src/stems.stet lists.
So "glasses" stays apart from "glass", "cases" from "CAS", and "gas" from "GA". All other plurals and
spellings must be listed as synonyms, as in `scarf, scarves`, `tomato, tomatoes` and `quiz, quizzes`. The
first four rows count a word's bytes, so a letter outside A to Z may count as several.

No row applies to a word that has a digit in it. So "A10s" isn't "A10", and "PS5s" isn't "PS5" unless
they're listed as synonyms. A possessive is still its noun, so "PS4's" is "PS4".

## Limits
**Words alone can't always tell what an object is.**
- Extra things on just one side don't stop a match, so "black phone" is matched to "black phone charger".
  Extra things on both sides send some true matches to review, such as "wallet with cards" and "wallet
  with cash".
- Word order doesn't count in a description, so "black bag with red strap" is matched to "red bag with
  black strap".
- Clashing details don't stop a match, so "small leather wallet" is matched to "large plastic wallet".
  Nor does a color that isn't built in, so "burgundy wallet" is matched to "green wallet".
- A name that looks like a color or a filler doesn't stop a match. "Passport of Sarah Brown" is matched
  to "Passport of Sarah Jones". "Thi" is taken for "this", so "Passport of Nguyen Thi Lan" is matched to
  "Passport of Nguyen Van Lan".
- A lone A or I is a filler, so "Type A charger" is matched to "Type C charger".

**Some differences in spelling are lost.**
- An amount is split at its punctuation, so "£50 cash" is matched to "£20.50 cash", and "£1,000" isn't
  "£1000".
- Plus, minus and the other symbols, apart from currency signs, only separate words. "Galaxy S21+" is
  matched to "Galaxy S21", and "Level -1" is the same place as "Level 1".
- The plural rules can take a word for a shorter one, as they take "GPS" for "GP" and "dense" for "den".
  "Bracelet engraved Louise" is matched to "bracelet engraved Louis". The reasons show both spellings,
  as `louise = louis`.

**A synonym or an ignored word can reach further than you meant.**
- With `denim, jeans`, jeans become a detail, as denim is. So "Blue Levi's jeans" are matched to "Blue
  Levi's jacket".
- With `train, coach`, "Train station" and "Coach station" are the same place. If "train" is ignored too,
  "Brown Coach handbag" is matched to "Brown Gucci handbag".
- Ignoring "so" also ignores "SOS", which looks like its plural. Then "SOS bracelet" is matched to "Charm
  bracelet".
- An ignored word no longer tells two objects apart. With "train" ignored, "Train ticket" is matched to
  "Bus ticket", and with "£" ignored, "£20 note" is matched to "€20 note".

**Scores and warnings can mislead.**
- A vague claim can beat a detailed one. If a "Black wallet" is found, it's matched to a claim for
  "Wallet", while one for "Black wallet with driving licence and bank cards" is held as a poor fit.
- No loss is too old for a match, so a hat that was lost in 2021 is matched to one found in 2027. Dates
  aren't compared with today's either, so one in the future is accepted.
- "Not known" is a place, unlike "unknown" and "N/A". Two records that say it earn 25 points for the
  same place.
- `Already gone` doesn't warn of an item that scores even a point less than one that's left.

**One record can stop the run.**
- A description that's only an emoji has no words, so nobody gets a report until you reword it.
- A cell with a line break is a mistake in the found, claims and decisions files. That holds in any
  column, even in the header or an otherwise blank row, since it can't be told from rows that stray
  quotes or ditto marks have joined. The line where the row begins is blamed.

**A large office takes time and space.**
- Every claim is compared with every item. 1,000 claims against 20,000 items take from half a second to
  3 seconds if the descriptions are a few words long, and about 20 seconds if each claim has 50 words.
  A million decisions add about 2 seconds, and a million words to ignore about 1.
- A near tie is printed in full, however long. 1,000 claims for a black umbrella, with no place, against
  20,000 black umbrellas, can print 2 GB or more.

## What's proved, and what's only tested
A rule that's proved holds for every input, and one that's tested has been tried on some.
`stet prove --thorough` checks the proofs, and `stet test --thorough --scripts` runs the tests.

The proofs rely on the claims of Stet's own libraries, such as csv and unicode. These gaps apply to
several of the rules below:
- **Finding the words is only tested.** That covers a list's comments, splitting it into entries and text
  into words, dropping case and accents, and making each currency sign a word.
- **The proofs count some different words as one.** An apostrophe that doesn't begin 's, 'd, 'll, 'm,
  're or 've at a word's end is dropped, so "can't" is "cant", and the plural rules make "SOS" the same
  as "so". Such words match each other, and ignoring one ignores both.
- **Some steps between the files and the ranking are only tested:** that each option's file is the one
  used, that the report is given the synonyms and nearby places, and that it passes all its inputs on
  unchanged.
- **That a good file is accepted is only tested.** So is which mistake and line a bad one is refused for.

### Reading the records and decisions
These rules are proved in src/records.stet, src/decisions.stet, src/sheet.stet and src/main.stet.
- If a file of records is accepted, each line under its header that has a filled cell has become one
  record, in order, with that line's id, description, place and date. No two have the same id, and every
  date is in the years 2000 to 2099.
- If the decisions file is accepted, each such line has become one decision, of that line's kind and
  about the claim and item with its ids. No two of them clash, and no item is returned that was found
  before the loss.
- The report is given all of those records and decisions, and isn't begun if any of the six files
  couldn't be read or was refused.

It's only tested that a cell with a line break is refused.

### Rankings and verdicts
These rules are proved in src/ranking.stet, src/decided.stet, src/office.stet and src/guarantees.stet.
- No item is ranked that was found before the day of the loss, has gone, or was rejected for that claim.
  Every other item that shares a thing with the claim is ranked once, with the highest score first and
  equal scores in file order.
- One person's rejections never change anyone else's ranking, and nor does the order of the decisions. A
  rejection can change another's verdict, by ending a contest.
- Each open claim gets the verdict that the table under Verdicts gives it. So in a match, no other item
  that's left is within the margin, and the two descriptions don't each name a thing that the other
  doesn't.
- A claim that names no thing is held for review, and never gets NO MATCH. The list of items that name no
  thing has all of those that haven't gone and no others, each once and in file order.
- A near tie counts just the items within the margin of the best. A contested item's rivals are just the
  other open claims that haven't rejected it, and score it higher or within the margin, each once.
- No item is matched to two claims in one run, whatever has been decided.
- The lists of open claims and of a claim's rejected items are exact, and in file order. An item is
  chosen for `Already gone` just when Decisions says, and it's the one described there.
- An item earns no points for its place if that or the claim's is blank, "unknown" or "N/A", or has
  synonyms in place of those words.

The other points that each part earns are only tested. So are which places are near, and which words are
colors, details or fillers. It's proved that every other word is a thing, unless it's ignored.

### The report
These rules are proved in src/report.stet.
- A claim gets a line for each of its top items, in order, and for every other item within the margin of
  the best.
- Only a match is called MATCH, and it names the best item.

It's only tested that every open claim is printed, and that an item's line shows that item and its score.
So are the rest of the wording, the reasons, the summary, the printing of the items that name no thing,
and the `Rejected`, `Already gone` and `Decided` lines.

### Synonyms
These rules are proved in src/synonyms.stet and src/swapping.stet.
- The words on a line of the list get one meaning, and so do gray and grey, whatever is listed.
- The step that joins the lines gives words one meaning only if a chain of lines links them, counting
  gray and grey as a line.
- Swapping words of one meaning changes no ranking, score or verdict. That holds for the descriptions and
  places as they're typed, wherever the swapped words stand between spaces or ASCII punctuation other
  than an apostrophe or $. It also holds for the words in the list of nearby places.

It's only tested that the joining step is given just the file's lines. So is a swap beside other
punctuation, such as a long dash.

### Ignoring words
These rules are proved in src/ignore_list.stet, src/descriptions.stet, src/ignoring.stet and
src/main.stet.
- If the list is accepted, each entry is one word, and the report is given those words and no others.
  They and their synonyms are left out of every description that's compared, and every other word counts
  as it did.
- Adding ignored words to descriptions, anywhere among their other words, changes no ranking, score or
  verdict.
- An item that's ranked for a claim under two different lists, even if one is empty, earns the same
  points for its place and its date under both.

It's only tested that descriptions are printed as they were typed, and that the reasons mention no
ignored word.

### Plurals, contractions and model numbers
These rules are proved in src/stems.stet and src/stems_spec.stet.
- A word with 'd, 'll, 'm, 're or 've added is the same word, even if it had such an ending already. So
  by the proof for synonyms, adding one changes no ranking, score or verdict.
- Each plural in the table under Plurals is the same word as its singular, for words with no apostrophe
  or digit, and apart from the listed look-alikes.
- Leaving aside those endings, possessives and apostrophes, a word with one of the digits 0 to 9 is the
  same word as no other spelling.
- Leaving the same things aside, two spellings are the same word only if a chain of the table's rows
  links them, as "hoodies" links "hoodie" and "hoody".

It's only tested that no other ending is taken for a contraction's, that other scripts' digits are told
from their letters, and that about 250 common belongings are all different things. So is the list of
look-alikes.

### The whole command
Tests also compare the whole command with a slow, plain model, in src/against_model.tests. The records,
the three lists, the dates, the decisions, the margin and `--top` are generated, and the words are typed
with synonyms, plurals, accents, contractions and punctuation, and with ignored words among them.
