# Reviews

## 2027-01-06, of d1e2900
Two bugs were found. In the examples, every record is at Platform 1 on 2027-01-04 unless it says
otherwise, and the items are F1, F2 and so on.

### Bug 1: "I'd" is taken for "ID", so the wrong item is matched
"I'd" and "ID" are different words, and both are common at a lost property office. README.md says that an
apostrophe doesn't separate words, and not that it makes no difference to one.

| Claim | Items | `--ignore` | Right answer | What it did |
|-|-|-|-|-|
| I think I'd left my black wallet on the train | Black wallet; Black wallet with ID | example/ignore.txt | F1 first, since the claim mentions no ID. With "I had" it's `MATCH: F1`, and with "I've" it's a near tie with F1 first. | `MATCH: F2`, at 100 against 85, as `both say i'd = id`. A curly ’ does the same. |
| I'd lost my wallet | ID | none | NO MATCH, since they share no thing. | `MATCH: F1`, at 80. |
| ID card | Bank card | `I'd` | REVIEW, as a different thing, which it gives without that entry. "ID" isn't listed, so rule 7 in NOTES.md applies. | `MATCH: F1`, at 80. The reasons don't mention ID. |
| ID | ID | `I'd` | `MATCH: F1`, at 100. | `REVIEW: the description names no thing`, and F1 is never offered. |

So the clerk gets a wrong match whether or not "I'd" is listed as chatter. Other contractions do the same:
with `she'll` ignored, "Shell necklace" is matched to "Pearl necklace".

### Bug 2 (minor): a later mistake in the synonyms is reported before the first
The last ticket's closing note mentioned this. The synonyms file is:

    cell phone, mobile
    ???, bag

Line 1 should be reported, since NOTES.md says that only the first mistake is. The program says
`line 2: an entry has no letters or digits`. It also blames line 2 if that's just `bag`.

### For the owner to decide
These follow README.md or NOTES.md, but could hurt someone. Each was seen.
- **Two ditto marks can still hide good rows, with no warning.** This found file is accepted with F1
  alone, so a claim for a wallet gets NO MATCH. README.md names the gap, but rule 6 in NOTES.md has no
  exception. A `disposed` row can be lost from the decisions in the same way, and its item offered again.

      id,description,place,found_on,note
      F1,hat,Hall,2027-01-04,"
      F2,wallet,Hall,2027-01-04,
      F3,hat,Hall,4 Jan,"

- **Ignoring a word can ignore more than the clerk meant, and the report doesn't say so.** With `train`
  ignored and the synonyms `train, coach`, "Brown Coach handbag" is matched to "Brown Gucci handbag". With
  `so` ignored, "SOS bracelet" is matched to "Charm bracelet". With `short` ignored, "Black shorts" are
  never offered. And the example list itself matches "Train ticket" to "Bus ticket".
- **Extra things on one side don't stop a match.** "black phone" is matched to "black phone charger", and
  "black phone, no case" to "black phone case".
- **Nor do clashing details, or a color that isn't built in.** "small leather wallet" is matched to "large
  plastic wallet", and "Burgundy wallet" to "Green wallet". Yet "gray scarf" is halved against "grey scarf".
- **Word order and punctuation don't count.** "£10.50 cash" is matched to "£50.10 cash" at 100, and so is
  "black bag with red strap" to "red bag with black strap".
- **Only "unknown" and "N/A" are unknown places.** Two records at "not known", "don't know", "NA" or "none"
  earn 25 points for the same place. That turned a near tie into a match.
- **A mistyped year passes if it's within the century.** A loss dated 2072 gets NO MATCH, and an item dated
  2072-01-02 is matched to a loss on 2027-01-04.
- README.md's other Limits are as it says: Louise and Louis, S21+ and S21, Level -1 and Level 1, Type A and
  Type C, and £20 and €20 with `£` ignored are all taken for the same.

### What else was tried, and held
- 3,000 random offices against a separate model of README.md's rules, with synonyms, nearby places, ignored
  words, decisions and margins. Every ranking, score, kind of verdict and `Already gone` item agreed.
- Lists with byte-order marks, CR LF, CR alone, comments, quotes and unseen characters. Words in other
  scripts, and with accents, ligatures and control characters.
- CSV that's cut short, doubled, swapped, not UTF-8, or has stray quotes or cells of several lines.
  Clashing decisions, the limits of the options, a list from a pipe, and a full disk.
- Size: 1,000 claims against 20,000 items took 1 to 9 seconds, and a million ignored words under 1. Synonym
  lines that share words slow down faster than they grow: 20,000 took 0.6 seconds, and 50,000 took 5.

## 2027-01-06, a second review, of 2f80982
One more bug was found. The code hasn't changed since the review above, so its two are still open. The
examples have the same defaults.

### Bug 3: four ditto marks can hide good rows, with no warning
Every row of this found file has its id, its date and the right number of cells:

    id,found_on,description,place,finder,shelf
    F1,2027-01-04,Red hat,Hall,Jo,3
    F2,2027-01-04,Blue scarf,",","
    F3,2027-01-04,Black wallet,Hall,Al,4
    F4,2027-01-04,Umbrella,Cafe,",5

The run should stop at line 3, as it does if F2 has just its `finder` dittoed. Rule 6 in NOTES.md says that
no record is silently left out, and README.md that rows joined by ditto marks are refused when they're
otherwise good. This isn't the gap in the review above, which needs another mistake, such as a bad date.

The program exits with 0, having left out F3 and F4, and F2's place. A claim for "Black wallet" at Hall gets
NO MATCH, where it gets `MATCH: F3` with the marks written out. If a second such wallet is added as F5, it
gets `MATCH: F5` in place of a near tie. Claims are lost from a claims file in the same way.

So are decisions. Here the items are a hat, a scarf and a black wallet at Hall, and the claims are for a
black wallet, C1 at Cafe and C2 at Hall:

    claim,item,decision,date,clerk,note
    ,F1,disposed,2027-01-05,Jo,Damp
    ,F2,disposed,",","
    C1,F3,returned,2027-01-06,",Signed for

This should be refused too. The program says `0 returned`, and gives C2 `MATCH: F3`, the wallet that C1 has
taken home, against rules 6 and 11.

It was seen only in files with extra columns, which README.md allows, and with four or more marks.

### For the owner to decide
These follow README.md or NOTES.md, but could hurt someone, and aren't in the list above. Each was seen.
- **A vague claim beats a detailed one.** With one "Black wallet" found, a claim for "wallet" gets MATCH at
  88. A claim for "Black wallet with driving licence and bank cards" is held as a poor fit at 65, and the
  match doesn't mention it.
- **A name that looks like a color or a filler doesn't stop a match.** "Passport of Sarah Brown" is matched
  to "Passport of Sarah Jones". "Passport of Nguyen Thi Lan" is matched to "Passport of Nguyen Van Lan",
  with no "Thi" in the reasons, since the plural rules make it the same word as "this".
- **Synonyms can do more than the clerk meant.** With `denim, jeans`, jeans are no longer a thing, so "Blue
  Levi's jeans" are matched to "Blue Levi's jacket". With `train, coach`, "Train station" and "Coach
  station" are the same place. With `N, North`, "North A" is an unknown place, like "N/A".
- **Some comments are silently read as entries.** The nearby line `Platform 1, Platform 2 # over the bridge`
  is accepted, but doesn't make the platforms near, which turned a near tie into a match. And
  `#think, left, train`, with no space after the `#`, still ignores all three words.
- **Disposing of one of two tied items leaves a match with no warning**, if the one that has gone scores
  even a point less. With black wallets at 100 and 99, there's no `Already gone` line for the second.
- **No loss is too old for a match.** A black wallet lost in 2021 is matched, at 85, to one found in 2027.
- **One claimant's text can stop everyone's report.** A description that's only an emoji does. So does a
  well-quoted one of two lines, "Black wallet, lost at the cafe, 2027-01-04" and "Has cards, cash".

### What else was tried, and held
- About 200,000 small files with ditto marks in rows that were otherwise good, in varied columns and orders
  of columns. Those with just two marks, or just the four usual columns, were all refused. About 2,000 of
  the rest weren't, which is bug 3.
- Nearly every Unicode character inside a word, 144,760 in all. There was no panic, and capitals never made
  a difference. No line break, escape or direction mark that was tried could forge a line of the report.
- Dates in other formats, inch marks, line numbers after cells of several lines, and quoted places in the
  nearby list. Latin-1 and UTF-16 files, links, broken links, a folder, and the report piped back in.
- Size, with 1,000 claims against 20,000 items: 60,000 pairs of nearby places took 2 to 6 seconds. With about
  10, 25 and 50 words added to every description on both sides, it took 14, 34 and 72 seconds.
