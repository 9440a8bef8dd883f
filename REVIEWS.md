# Reviews

## 2027-01-06, of d1e2900
Two bugs were found. In the examples, every record is at Platform 1 on 2027-01-04 unless it says
otherwise, and the items are F1, F2 and so on.

### Bug 1: "I'd" is taken for "ID", so the wrong item is matched
"I'd" and "ID" are different words, and both are common at a lost property office. README.md says that an
apostrophe doesn't separate words, and not that it makes no difference to one.

| Claim | Items | `--ignore` | Right answer | What it did |
|-|-|-|-|-|
| I think I'd left my black wallet on the train | Black wallet; Black wallet with ID | example/ignore.txt | F1 first, since the claim mentions no ID. With "I had" it's `MATCH: F1`, and with "I've" it's a near tie with F1 first. | `MATCH: F2`, at 100 against 85, as `both say i'd = id`. A curly ’ does the same. |
| I'd lost my wallet | ID | none | NO MATCH, since they share no thing. | `MATCH: F1`, at 80. |
| ID card | Bank card | `I'd` | REVIEW, as a different thing, which it gives without that entry. "ID" isn't listed, so rule 7 in NOTES.md applies. | `MATCH: F1`, at 80. The reasons don't mention ID. |
| ID | ID | `I'd` | `MATCH: F1`, at 100. | `REVIEW: the description names no thing`, and F1 is never offered. |

So the clerk gets a wrong match whether or not "I'd" is listed as chatter. Other contractions do the same:
with `she'll` ignored, "Shell necklace" is matched to "Pearl necklace".

### Bug 2 (minor): a later mistake in the synonyms is reported before the first
The last ticket's closing note mentioned this. The synonyms file is:

    cell phone, mobile
    ???, bag

Line 1 should be reported, since NOTES.md says that only the first mistake is. The program says
`line 2: an entry has no letters or digits`. It also blames line 2 if that's just `bag`.

### For the owner to decide
These follow README.md or NOTES.md, but could hurt someone. Each was seen.
- **Two ditto marks can still hide good rows, with no warning.** This found file is accepted with F1
  alone, so a claim for a wallet gets NO MATCH. README.md names the gap, but rule 6 in NOTES.md has no
  exception. A `disposed` row can be lost from the decisions in the same way, and its item offered again.

      id,description,place,found_on,note
      F1,hat,Hall,2027-01-04,"
      F2,wallet,Hall,2027-01-04,
      F3,hat,Hall,4 Jan,"

- **Ignoring a word can ignore more than the clerk meant, and the report doesn't say so.** With `train`
  ignored and the synonyms `train, coach`, "Brown Coach handbag" is matched to "Brown Gucci handbag". With
  `so` ignored, "SOS bracelet" is matched to "Charm bracelet". With `short` ignored, "Black shorts" are
  never offered. And the example list itself matches "Train ticket" to "Bus ticket".
- **Extra things on one side don't stop a match.** "black phone" is matched to "black phone charger", and
  "black phone, no case" to "black phone case".
- **Nor do clashing details, or a color that isn't built in.** "small leather wallet" is matched to "large
  plastic wallet", and "Burgundy wallet" to "Green wallet". Yet "gray scarf" is halved against "grey scarf".
- **Word order and punctuation don't count.** "£10.50 cash" is matched to "£50.10 cash" at 100, and so is
  "black bag with red strap" to "red bag with black strap".
- **Only "unknown" and "N/A" are unknown places.** Two records at "not known", "don't know", "NA" or "none"
  earn 25 points for the same place. That turned a near tie into a match.
- **A mistyped year passes if it's within the century.** A loss dated 2072 gets NO MATCH, and an item dated
  2072-01-02 is matched to a loss on 2027-01-04.
- README.md's other Limits are as it says: Louise and Louis, S21+ and S21, Level -1 and Level 1, Type A and
  Type C, and £20 and €20 with `£` ignored are all taken for the same.

### What else was tried, and held
- 3,000 random offices against a separate model of README.md's rules, with synonyms, nearby places, ignored
  words, decisions and margins. Every ranking, score, kind of verdict and `Already gone` item agreed.
- Lists with byte-order marks, CR LF, CR alone, comments, quotes and unseen characters. Words in other
  scripts, and with accents, ligatures and control characters.
- CSV that's cut short, doubled, swapped, not UTF-8, or has stray quotes or cells of several lines.
  Clashing decisions, the limits of the options, a list from a pipe, and a full disk.
- Size: 1,000 claims against 20,000 items took 1 to 9 seconds, and a million ignored words under 1. Synonym
  lines that share words slow down faster than they grow: 20,000 took 0.6 seconds, and 50,000 took 5.
