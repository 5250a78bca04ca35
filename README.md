# debateflow

Reads a debate flow, links its notes into an argument graph, and reports what each side dropped and in which speech.

    stet build                           # writes tmp/main
    tmp/main examples/carbon-tax.flow    # with no file, it reads standard input
    tmp/main --ballot FILE               # just the drops that decide the round
    tmp/main --through 2AC FILE          # the round as it stood when the 2AC ended

That flow is

```
# A Lincoln-Douglas round on a carbon tax.
order: ld

1AC.1: A carbon tax cuts emissions
1AC.2: Its revenue funds rebates
1AC.3: Cleaner air saves lives

1NC.1 >1AC.1-2: Industry just moves abroad
1NC.2: Energy prices hurt the poor

1AR.1 >1NC.1: A border fee stops the flight
1AR.2 ^1AC.1: Extend emissions
1AR.3 ^1AC.3: Extend clean air

2NR.1 ^1NC.1: Industry still moves abroad
2NR.2 >1AR.3: The air study is flawed

2AR.1 ^1AR.1: The border fee answers that
```

and its report begins

```
Order: 1AC 1NC 1AR 2NR 2AR

Dropped by aff: 1
  in 1AR
    1NC.2  Energy prices hurt the poor

Dropped by neg: 3
  in 1NC
    1AC.3  Cleaner air saves lives
  in 2NR
    1AR.1  A border fee stops the flight
        first made after neg's last chance for a new response
    1AR.3  Extend clean air
        repeats 1AC.3

Disallowed: 1
  2NR.2  The air study is flawed
      disallowed: new response to 1AR.3 in a final speech

Covered: 5
  1AC.1  A carbon tax cuts emissions
      covered by 1NC.1 (grouped)
  1AC.2  Its revenue funds rebates
      covered by 1NC.1 (grouped)
  ...
```

## Writing a flow
A note is one line: its codes, a colon, and any text. Lines can be in any order, so you can go speech by speech or argument by argument.

| Write | Meaning |
|-|-|
| `order: policy` | The speaking order: 1AC 1NC 2AC 2NC 1NR 1AR 2NR 2AR, for `aff` and `neg` |
| `order: ld` | 1AC 1NC 1AR 2NR 2AR |
| `order: PM=gov LO=opp MG=gov MO=opp LOR=opp PMR=gov` | Your own speeches, each with its side |
| `1AC.3: text` | Point 3 of the 1AC. The speech gives the side |
| `1NC.1 >1AC.3: text` | Answers 1AC.3, an earlier point of the other side's |
| `2AC.1 ^1AC.3: text` | Repeats (extends) 1AC.3, an earlier point of its own side's |
| `2AC.1 ^1AC.3 >1NC.1: text` | Does both |
| `1NC.2 >1AC.1-2,1AC.5: text` | Groups 1AC.1, 1AC.2 and 1AC.5 under one answer |
| `group econ: 1AC.1-2 1AC.5` | Names a group, for `>econ` or `^econ` |
| `# text` | A comment |

### A link after the colon
Links go before the colon. One that's written after it would be lost, and pass for a drop, so it's an error. Text can't always be told from a link, so this is the rule:
- Invisible characters are ignored. After a `>` or `^`, so are spaces, opening brackets and quotation marks.
- If a code in one of the order's speeches comes next, it's an error, as in `no link >(1AC.1)`.
- If a group's name comes next, it's an error when no letter or digit comes earlier in the text, as in `-> econ`, or an opening bracket lies between the last one and the sign, as in `no link (> econ)`.
- It's also an error if the sign touches a group's name or ends the text's first word just before one, unless it's joined to a word, `-` or `=` on its left. So `warming >econ` and `no:> econ` are refused. So are `>, 1AC.1`, and a whole word that has a link's shape, whatever its speech, such as `>3AC.1` or `^PM2.5`.

The rest is text, such as `warming > econ`, `(warming) > "econ"` and `tax->econ`. **That's the rule's limit:** `no link > econ` is text too, and so is a mistyped link such as `>ecno` or `>1AC1`. They get no warning, and the point that they were meant for may be reported as dropped.

## How it's judged
- **Drops.** A note is dropped unless the other side answers it in their next turn. Speeches in a row by one side, such as the 2NC and 1NR, are one turn. A later answer to a point that was left unanswered is shown, and the drop stands. An answer is a point too, and can be dropped.
- **Repeats.** A repeat is the same point made again, and has to be answered again: by a link to it or to the same point in another speech, or by repeating an earlier answer. It carries forward the answers of the notes that it repeats. If it repeats several points, all of them need an answer.
- **Repeating and answering at once.** A note with both `^` and `>` makes a point of its own, besides those that it repeats, so an old answer doesn't cover it. A link to the note or to a repeat of it does. It makes no such point in a final speech, or when the other side has only one speech left, since no new response would be allowed. So LD rounds and the policy 1AR have none.
- **Neighbors.** If a note's `>` links name a note that makes some point, it doesn't answer that point for another note of the same speech that they leave out, by an old answer or by another link. The one exception is where it carries forward a link to that very note. This holds in final speeches too, and a later repeat carries only what the note did answer. A repeat with no `>` leaves nobody out.
- **Final speeches.** In a side's last speech, a note answers only what it carries forward with `^`. A `>` link there is allowed if its own note carries an answer to at least one of the target's points, and its turn as a whole answers all of them. Any other response is disallowed: it covers nothing, and is owed no answer. That includes a response to a point that was new in the speech just before.
- **Errors.** A link to a point that's missing, later, in the same speech or on the wrong side is an error, and so is one that's written after the colon. Errors go to standard error as `FILE:LINE: message`, and there's then no report.

## The round so far
Between speeches, or to replay a round, `--through SPEECH` reports the round as it stood when that speech ended. For the flow above, `--through 1NC` gives

```
Order: 1AC 1NC 1AR 2NR 2AR
Through: 1NC

Dropped by aff: 0

Dropped by neg: 1
  in 1NC
    1AC.3  Cleaner air saves lives

Disallowed: 0

Covered: 2
  1AC.1  A carbon tax cuts emissions
      covered by 1NC.1 (grouped)
  1AC.2  Its revenue funds rebates
      covered by 1NC.1 (grouped)

Still to answer: 2
  1NC.1  Industry just moves abroad
  1NC.2  Energy prices hurt the poor

No speech left to answer: 0
```

- **Later notes** aren't listed and answer nothing, and their speeches aren't called silent. An error in one is still an error.
- **Still to answer** has each note that the other side has yet to answer, in a turn that's to come or only half given. So through the 2NC, a 2AC note is either covered or still to answer, since the 1NR may take it. If it's been answered in part so far, "answered only in part by" names those answers, and "left unanswered" the points that are left. A note that's only a disallowed response stays under "Disallowed".
- The speech's name ignores case. One that isn't in the order is a wrong option, and so is `--through` with `--ballot`, since a ballot needs a finished round.

## The ballot
A judge only counts a drop if the point is extended to the end. `--ballot` prints a ballot in place of the report, which lists each dropped point once, under the note that first made it. For the flow above, that's

```
Order: 1AC 1NC 1AR 2NR 2AR

Stands for aff: 0

Stands for neg: 0

Let go by aff: 1
  1AC.3  Cleaner air saves lives
      dropped in 1NC, 2NR
      extended by 1AR.3
      let go in 2AR

Let go by neg: 1
  1NC.2  Energy prices hurt the poor
      dropped in 1AR
      let go in 2NR

Too late to answer: 1
  1AR.1  A border fee stops the flight
      dropped in 2NR
      extended by 2AR.1
```

- **Dropped.** A point is dropped in a turn if the turn just before has a note that makes it, and it's left unanswered for every such note. A note that's only a disallowed response makes no point, but one that also repeats a point extends it.
- **Kept or let go.** A dropped point stands if each later turn of its own side makes it, counting from where it was first made, and so does that side's final speech. Otherwise it's let go, in the first turn that lacks it or else in the final speech. Bringing it back doesn't mend that.
- **Too late.** A dropped point that was first made after the other side's last chance for a new response is only listed under "Too late to answer", kept or not.
- **Answers.** "Answered earlier by" and "answered later by" name the notes that answer the point, for any note that makes it, before and after its first drop. They don't undo the drop, and a disallowed response is no answer.

## Exit codes and speed
It exits with 0 after a report or a ballot, 1 for errors in the flow, 2 for a wrong option or an unreadable file, 3 if the output couldn't be written, and 141 if its reader went away, as after `| head`.

Time and memory grow in step with the number of notes while each note makes a few points and each point is in a few notes. The report is slow when many notes each make many points, and each of those has many answers: doubling such a flow takes ten to fifteen times as long. A thousand notes are enough for that, and so is a single wide note that many others extend. These times were measured:

| Flow | Notes | Report | Ballot |
|-|-:|-:|-:|
| In seven speeches, each note answers one note and repeats one | 245,000 | 0.6 s | 0.6 s |
| In seven speeches, each note answers all of the last and repeats all of the one before | 490 | 0.5 s | 0.1 s |
| The same | 980 | 7 s | 0.7 s |
| The same | 1,960 | 83 s | 4 s |
| One 2AC note extends all of the 1AC and answers all of the 1NC. Each 2NC note answers it, each 1AR note extends it, and the final speeches carry those on | 1,201 | 1.3 s | under 0.1 s |
| The same | 2,401 | 19 s | 0.1 s |
| One argument is extended and answered in each of 500 speeches | 500 | 0.8 s | under 0.1 s |
| The same, in 2,000 speeches | 2,000 | 95 s | 0.3 s |
| 4,000 notes extend one point, and 4,000 repeat its answer (430 MB) | 8,002 | 2 s | under 0.1 s |
| 4,000 notes each repeat the same 4,000 points (1.1 GB) | 8,000 | 4 s | 3 s |

`--through` takes up to as long as the report.

## What's checked
The proofs begin once the notes, groups and order have been read from the file. They end with the *outline* of the report or the ballot: its headings, the notes under each, and the notes that each remark names. They don't show that the program finishes, or how soon. Every rule goes by a note's links, so a new argument that's only in its text isn't noticed.

**Proved of the links** (src/references.stet and src/faults.stet):
- The graph has each of the flow's notes once, in speaking order, with its own text. A note's links go to exactly the notes that its codes, ranges and groups name: no member is lost, and no neighbor is taken in.
- A flow that was read is refused exactly when it has one of these mistakes:
  - a link to a point that's missing, later, in the same speech or on the wrong side
  - a group that's missing or has a missing member
  - a note in an unknown speech
  - two notes with one code, or two groups with one name
- A refused flow gets no report, and exit code 1. A `--through` speech that isn't in the order gets no report, and exit code 2. Otherwise standard output holds just the report or the ballot, and the exit code is 0 unless the write fails.

**Proved of drops and covers** (src/rules.stet and src/fairness.stet). "The next turn" is the other side's. These rules leave aside a note that's only a disallowed response, which is neither dropped nor covered. With `--through`, read "still to answer" for "dropped" until that turn is over.
- A note is dropped exactly when the next turn leaves one of its points unanswered.
- A `>` link from the next turn, outside a final speech, covers every note that it names, alone or in a group.
- A note that repeats nothing and gets no such link is dropped, whatever is said to its neighbors or in later speeches. The exception is one that's repeated before the next turn, since answering the repeat covers it.
- Old answers don't cover a new one. A note with a `>` link is dropped if the next turn only repeats old answers, or links to other notes from that note's speech or before. This holds outside a final speech, while the other side has two speeches left.
- A note with no `>` links answers only what the notes that it repeats did. So repeating a timely answer never makes a late one.

**Proved of a note that an answer leaves out**, on the same terms. Its neighbors are the other notes of its speech.
- An answer that repeats nothing, and links only to the note's neighbors, never counts for the note. If the whole next turn is like that, the note is dropped.
- Nor does an answer count if it names a neighbor that makes all of the note's points, unless it carries forward a link to the note itself.
- If every note of the next turn leaves the note out, and names a neighbor that shares one particular point with it, that point is left unanswered and the note is dropped.

**Proved of final speeches** (src/fairness.stet and src/flags.stet):
- A link is flagged exactly when "Final speeches" above disallows it. So a link to a note from the turn just before is allowed exactly when that note is covered with this answer's help, unless that note is itself only a disallowed response.
- A note in a final speech answers only what the notes that it repeats did. If it repeats none, all of its links are flagged.
- A final speech rescues nothing: each point of a covered note was answered outside a final speech, though perhaps for an earlier note that made it.
- A flagged link never turns a drop into a cover: a covered note would still be covered if any or all of the flagged links were struck out.
- An answer can be carried forward, even into a final speech. Say that `1NC.1 >1AC.1` is followed by `1AR.1 ^1AC.1` and, in the next turn, `2NR.1 ^1NC.1`. Then 2NR.1 is never flagged for a link to 1AC.1. It also covers 1AR.1, and may link to it, provided that:
  - 1AR.1 repeats nothing else, and makes no point of its own
  - neither 1NC.1 nor 2NR.1 leaves 1AR.1 out for a neighbor that shares a point with it

**Proved of the report's outline** (src/outline.stet):
- Every note is listed once under its verdict. The only second listing is under Disallowed, for a repeat that adds a new response.
- A drop is listed under the side that failed to answer, with the turn that it passed up.
- "Covered by" names exactly the notes that answered in the next turn, and there's always one. "Answered later by" names exactly those that came after that turn and answered a point that it had left unanswered. The other remarks also appear exactly when they should, and stand for exactly the right notes.

**Proved of the round so far** (src/fairness.stet and src/replay.stet):
- Every note up to the `--through` speech is listed under its one verdict, as above. No later note is listed, or named in a remark.
- A note is still to answer exactly when the other side's next turn is yet to come or to finish, and the note is neither covered nor only a disallowed response. It's never covered before they speak, or dropped before their turn is over.
- If such a note has been answered in part, its remarks name exactly the turn's answers so far, and the points that they leave.
- Any other note has the verdict that it has in the whole round, and every note has the same flags.
- Without `--through`, no note is left out, and there's no "Still to answer" section.

**Proved of the ballot** (src/ballot.stet and src/history.stet, with the terms in src/rules.stet):
- A point stands for its side exactly when the other side dropped it, having had a chance for a new response, and its own side kept it to the end. Any other dropped point is let go or too late, as above. Each is listed once, in speaking order, and no other point is listed.
- Each remark stands for exactly the right turns or notes.
- Every drop on the ballot is a drop in the report, by the same side in the same turn, of a note that makes that point.
- A turn doesn't drop a point if it has a `>` link, outside a final speech, to any note that makes the point.
- Striking out flagged links changes none of the ballot's drops, except that a note that's left with no links becomes a point.

**Only tested:**
- Reading the file: its lines, codes and speaking order, which spellings count as one name, and catching a link after the colon or an unusual line break.
- Printing the errors, each one's wording and line, and which mistakes are reported when there are several. One can hide another until it's mended.
- That `--ballot` chooses the ballot, that `--through` passes on its speech, and that the two together exit with 2.
- That the report through the last speech has the usual report's remarks.
- Turning either outline into text and printing it. That includes the `Through:` line, the silent speeches, the counts, the "in 1NC" lines, the "(grouped)" mark, and the order of the headings and of the remarks and their codes.
- That shuffling the file's lines changes nothing, and that no input crashes the program. Some positions in lists are checked at run time, where a bug would stop it with exit code 101.

Whole reports, ballots and errors, and the report through each speech, are compared with a separate, plain model on generated rounds, which are shuffled and use the notation's different forms. A script runs the report and the ballot on an LD flow and on policy flows, each of about 250,000 notes, and `--through` on one of them. Another gives all three 10 s each on flows of 70 notes a speech, with many mixes of wide and narrow links. The rule for a link after the colon is tried on generated texts from both sides of it.
