# debateflow

debateflow is a terminal command for debate coaches. It reads your notes on a round, and reports which arguments each side left unanswered, and in which speech.

Those notes are a *flow*: they track each argument from speech to speech. An argument is *dropped* when the other side passes up its next chance to answer it, and *covered* when they take that chance.

## Getting a report
This flow is in examples/carbon-tax.flow. `1AC.1` is the first note of the speech 1AC, `>` means "answers", and `^` means "repeats".

```
# A Lincoln-Douglas round on a carbon tax.
order: ld

1AC.1: A carbon tax cuts emissions
1AC.2: Its revenue funds rebates
1AC.3: Cleaner air saves lives

1NC.1 >1AC.1-2: Industry just moves abroad
1NC.2: Energy prices hurt the poor

1AR.1 >1NC.1: A border fee stops the flight
1AR.2 ^1AC.1: Extend emissions
1AR.3 ^1AC.3: Extend clean air

2NR.1 ^1NC.1: Industry still moves abroad
2NR.2 >1AR.3: The air study is flawed

2AR.1 ^1AR.1: The border fee answers that
```

From the top of this project, build the program and run it on that file:

    stet build
    tmp/main examples/carbon-tax.flow

It prints this report:

```
Order: 1AC 1NC 1AR 2NR 2AR

Dropped by aff: 1
  in 1AR
    1NC.2  Energy prices hurt the poor

Dropped by neg: 3
  in 1NC
    1AC.3  Cleaner air saves lives
  in 2NR
    1AR.1  A border fee stops the flight
        first made after neg's last chance for a new response
    1AR.3  Extend clean air
        repeats 1AC.3

Disallowed: 1
  2NR.2  The air study is flawed
      disallowed: new response to 1AR.3 in a final speech

Covered: 5
  1AC.1  A carbon tax cuts emissions
      covered by 1NC.1 (grouped)
  1AC.2  Its revenue funds rebates
      covered by 1NC.1 (grouped)
  1NC.1  Industry just moves abroad
      covered by 1AR.1
  1AR.2  Extend emissions
      repeats 1AC.1
      covered by 2NR.1
  2NR.1  Industry still moves abroad
      repeats 1NC.1
      covered by 2AR.1

No speech left to answer: 1
  2AR.1  The border fee answers that
      repeats 1AR.1
```

With no file, it reads standard input. It can also report on [the round so far](#the-round-so-far), or print a [ballot](#the-ballot) of the drops that decide the round.

## The words that this page uses
- A **note** is one line of a flow, for one thing that a speech said.
- A **link** is a `>` or a `^` from a note to an earlier one, which is its *target*. To repeat a note is also called *extending* it.
- A **point** is an argument, known by the note that first made it. A note that repeats others makes all of their points again.
- A **turn** is all the speeches that one side gives in a row. It's usually one speech, but in policy debate the 2NC and the 1NR are one turn.
- A **group** is several notes that are answered or repeated at once.
- A note's **neighbors** are the other notes of its speech.
- A side's **final speech** is the last one that it gives.
- A link is **flagged** if it gives a new response in a final speech, which debate doesn't allow. The report lists its note under "Disallowed".

## Writing a flow
A note has its codes, a colon, and any text. Lines can be in any order, so you can go speech by speech or argument by argument.

| Write | Meaning |
|-|-|
| `order: policy` | The speaking order: 1AC 1NC 2AC 2NC 1NR 1AR 2NR 2AR, for `aff` and `neg` |
| `order: ld` | 1AC 1NC 1AR 2NR 2AR |
| `order: PM=gov LO=opp MG=gov MO=opp LOR=opp PMR=gov` | Your own speeches, each with its side |
| `1AC.3: text` | Point 3 of the 1AC. The speech gives the side |
| `1NC.1 >1AC.3: text` | Answers 1AC.3, an earlier point of the other side's |
| `2AC.1 ^1AC.3: text` | Repeats (extends) 1AC.3, an earlier point of its own side's |
| `2AC.1 ^1AC.3 >1NC.1: text` | Does both |
| `1NC.2 >1AC.1-2,1AC.5: text` | Groups 1AC.1, 1AC.2 and 1AC.5 under one answer |
| `group econ: 1AC.1-2 1AC.5` | Names a group, for `>econ` or `^econ` |
| `# text` | A comment |

A link to a note that's missing, later, in the same speech or on the wrong side is an error. So is a note in an unknown speech, a group that's missing or has a missing member, and a code or a group's name that's defined twice. Errors go to standard error as `FILE:LINE: message`, and there's then no report.

The program exits with 0 after a report or a ballot, 1 for errors in the flow, 2 for a wrong option or an unreadable file, 3 if the output couldn't be written, and 141 if its reader went away, as after `| head`.

### A link after the colon
Links go before the colon. One that's written after it would be lost, and pass for a drop, so it's an error too. Text can't always be told from a link, so the program ignores invisible characters, and takes a `>` or `^` sign for a link in just these cases:
1. A code in one of the order's speeches comes next. Spaces may lie between, along with either commas, as in `>, 1AC.1`, or opening brackets and quotation marks, as in `no link >(1AC.1)`. A whole word that has a link's shape counts whatever its speech, such as `>3AC.1` or `^PM2.5`.
2. The sign touches a group's name, as in `warming >econ`, or it ends the text's first word and that name comes next, as in `no:> econ`. Neither counts if the sign is joined to a word, `-` or `=` on its left.
3. A group's name comes next, after any spaces, opening brackets and quotation marks, and the sign doesn't follow a word. That is, there's no letter or digit before it, as in `-> econ`, or none since an opening bracket, as in `no link (> econ)`.

The rest is text, such as `warming > econ`, `(warming) > "econ"` and `tax->econ`.

## How it's judged
- **Drops.** A note is dropped unless the other side answers it in their next turn. A later answer to a point that was left unanswered is shown, and the drop stands. An answer is a point too, and can be dropped.
- **Repeats.** A repeat is the same point made again, and has to be answered again: by a link to it or to the same point in another speech, or by repeating an earlier answer. It carries forward the answers of the notes that it repeats. If it repeats several points, all of them need an answer.
- **Repeating and answering at once.** A note with both `^` and `>` makes a point of its own, besides those that it repeats, so an old answer doesn't cover it. A link to the note or to a repeat of it does. It makes no such point in a final speech, or when the other side has only one speech left, since no new response would be allowed. So LD rounds and the policy 1AR have none.
- **Neighbors.** If a note's `>` links name a note that makes some point, it doesn't answer that point for another note of the same speech that they leave out, by an old answer or by another link. The one exception is where it carries forward a link to that very note. This holds in final speeches too, and a later repeat carries only what the note did answer. A repeat with no `>` leaves nobody out.
- **Final speeches.** In a final speech, a note answers only what it carries forward with `^`. A `>` link there is allowed if its own note carries an answer to at least one of the target's points, and its turn as a whole answers all of them. Any other is flagged as a disallowed response: it covers nothing, and is owed no answer. That includes a response to a point that was new in the speech just before.

## The round so far
Between speeches, or to replay a round, `--through SPEECH` reports the round as it stood when that speech ended.

    tmp/main --through 1NC examples/carbon-tax.flow

```
Order: 1AC 1NC 1AR 2NR 2AR
Through: 1NC

Dropped by aff: 0

Dropped by neg: 1
  in 1NC
    1AC.3  Cleaner air saves lives

Disallowed: 0

Covered: 2
  1AC.1  A carbon tax cuts emissions
      covered by 1NC.1 (grouped)
  1AC.2  Its revenue funds rebates
      covered by 1NC.1 (grouped)

Still to answer: 2
  1NC.1  Industry just moves abroad
  1NC.2  Energy prices hurt the poor

No speech left to answer: 0
```

- **Later notes** aren't listed and answer nothing, and their speeches aren't called silent. An error in one is still an error.
- **Still to answer** has each note that the other side has yet to answer, in a turn that's to come or only half given. So through the 2NC, a 2AC note is either covered or still to answer, since the 1NR may take it. If it's been answered in part so far, "answered only in part by" names those answers, and "left unanswered" the points that are left. A note that's only a disallowed response stays under "Disallowed".
- The speech's name ignores case. One that isn't in the order is a wrong option, and so is `--through` with `--ballot`, since a ballot needs a finished round.

## The ballot
A judge only counts a drop if the point is extended to the end. `--ballot` prints a ballot in place of the report, which lists each dropped point once, under the note that first made it.

    tmp/main --ballot examples/carbon-tax.flow

```
Order: 1AC 1NC 1AR 2NR 2AR

Stands for aff: 0

Stands for neg: 0

Let go by aff: 1
  1AC.3  Cleaner air saves lives
      dropped in 1NC, 2NR
      extended by 1AR.3
      let go in 2AR

Let go by neg: 1
  1NC.2  Energy prices hurt the poor
      dropped in 1AR
      let go in 2NR

Too late to answer: 1
  1AR.1  A border fee stops the flight
      dropped in 2NR
      extended by 2AR.1
```

- **Dropped.** A point is dropped in a turn if the turn just before has a note that makes it, and it's left unanswered for every such note. A note that's only a disallowed response makes no point, but one that also repeats a point extends it.
- **Kept or let go.** A dropped point stands if each later turn of its own side makes it, counting from where it was first made, and so does that side's final speech. Otherwise it's let go, in the first turn that lacks it or else in the final speech. Bringing it back doesn't mend that.
- **Too late.** A dropped point that was first made after the other side's last chance for a new response is only listed under "Too late to answer", kept or not.
- **Answers.** "Answered earlier by" and "answered later by" name the notes that answer the point, for any note that makes it, before and after its first drop. They don't undo the drop, and a disallowed response is no answer.

## Limits
- **Only links count.** A new argument that's only in a note's text isn't noticed.
- **Some links after the colon pass for text.** `no link > econ` does, and so does a mistyped one such as `>ecno` or `>1AC1`. They get no warning, and the point that they were meant for may be reported as dropped.
- **Every turn owes answers to the one before it.** So a format that opens with a case from each side, such as Public Forum, charges the second speech with dropping whatever it doesn't answer of the first.
- **A ballot needs a finished flow.** A speech with no notes is taken as silent, so it drops all that it had to answer and extends nothing. The only warning is a line at the top that names those speeches. The report treats them the same way, so use `--through` on a round that isn't over.
- **A flagged link can turn a cover into a drop,** by leaving a neighbor out. In an LD round with `1NC.1 >1AC.1`, `1AR.1 ^1AC.1` and `1AR.2 ^1AC.1-2`, the note `2NR.1 ^1NC.1` covers 1AR.1. Add `>1AR.2` to it, which is flagged, and 1AR.1 is dropped, with no remark to say why.
- **A side with only one speech can't respond at all,** since that speech is its final one.

### Speed
Time and memory grow in step with the number of notes while each note makes a few points and each point is in a few notes. The report is slow when many notes each make many points, and each of those has many answers: doubling such a flow takes ten to fifteen times as long. A thousand notes are enough for that, and so is a single wide note that many others extend. These times were measured:

| Flow | Notes | Report | Ballot |
|-|-:|-:|-:|
| In seven speeches, each note answers one note and repeats one | 245,000 | 0.6 s | 0.6 s |
| In seven speeches, each note answers all of the last and repeats all of the one before | 490 | 0.5 s | 0.1 s |
| The same | 980 | 7 s | 0.7 s |
| The same | 1,960 | 83 s | 4 s |
| One 2AC note extends all of the 1AC and answers all of the 1NC. Each 2NC note answers it, each 1AR note extends it, and the final speeches carry those on | 1,201 | 1.3 s | under 0.1 s |
| The same | 2,401 | 19 s | 0.1 s |
| One argument is extended and answered in each of 500 speeches | 500 | 0.8 s | under 0.1 s |
| The same, in 2,000 speeches | 2,000 | 95 s | 0.3 s |
| 4,000 notes extend one point, and 4,000 repeat its answer (430 MB) | 8,002 | 2 s | under 0.1 s |
| 4,000 notes each repeat the same 4,000 points (1.1 GB) | 8,000 | 4 s | 3 s |

`--through` takes up to as long as the report.

## What's proved and what's only tested
The proofs begin once the file's lines have been read. They end with the *outline* of the report or the ballot: its headings, the notes under each, and the notes that each remark names. Between those ends, these hold for every flow. Each file in [src/proof/promises](src/proof/promises) has the exact terms for its subject, and the rules of judging that they build on are in [rules.stet](src/proof/rules.stet).
- **Links.** Each link goes to exactly the notes that it names. A flow with a link to a note that's missing, later, in the same speech or on the wrong side gets no report, and exit code 1 (bad_links.stet, and the claims in src/graph.stet and src/main.stet).
- **Drops.** A note is dropped exactly when the other side's next turn is over, and has left one of its points unanswered. A `>` link from that turn, outside a final speech, covers every note that it names. Neither applies to a note that's only a disallowed response (drops.stet, and src/coverage.stet).
- **Neighbors.** An answer that repeats nothing, and links only to a note's neighbors, never counts for that note (neighbors.stet).
- **Final speeches.** A link is flagged exactly when the rule above disallows it, and a flagged link never turns a drop into a cover (final_speeches.stet, flagged_links.stet, and src/flags.stet).
- **The report.** Every note is listed once under its verdict, each drop is charged to the right side and turn, and each remark stands for exactly the right notes (listings.stet, and src/outline.stet).
- **The round so far.** No later note appears, and a note that isn't still to answer has the verdict that it has in the whole round (round_so_far.stet).
- **The ballot.** A point stands exactly when it was dropped, wasn't too late to answer, and was kept to the end. Every drop on the ballot is a drop in the report, by the same side in the same turn (ballots.stet, and src/ballot.stet).

These are only tested:
- Reading the file and the options is tested, including which spellings count as one name, and catching a link after the colon.
- The wording and the line of each error are tested. One mistake can hide another until it's mended.
- Turning an outline into text is tested, including the lines at the top, the counts, the order of the headings, remarks and codes, and the "(grouped)" mark.
- Tests show that shuffling a file's lines changes nothing, that damaged input doesn't crash the program, and that it finishes on large flows. Some positions in lists are checked as it runs, where a bug would stop it with exit code 101.

The tests also compare whole reports, ballots and errors with those of a separate, plain model, on generated rounds.

## Working on the code
Before you commit a change, run `stet prove --thorough` and then `stet test --thorough --scripts`.

| Where | What's there |
|-|-|
| src/*.stet | The code that runs, with its own claims. `notation` reads a flow, `graph` links it, `coverage` and `flags` judge it, `outline` or `ballot` arranges the result, and `report` words it |
| src/*.tests | The tests of each module |
| src/proof/ | Files that only prove, and never run: the terms that claims use, and lemmas |
| src/proof/promises/ | The claims that a coach can rely on, with a file for each subject |
| src/tests/ | Tests of the whole program, with a file for each subject, and the model |
| test/ | Scripts that run the built program, on flows of up to 250,000 notes |
| proofs/found/ | Long proofs that `stet prove` has saved |

The spec functions, the promises and the model each restate the rules in order to check the code. Keep them apart from it, however alike they look.
