# Reviews

## 2027-01-06, at 5112126
Two bugs, both on unusual input. No verdict was wrong for the links that were read, and nothing crashed.

### Bugs
**1. An arrow to a group at the start of a note's text is lost, and passes for a drop.**

    order: ld
    1AC.1: The tax helps growth
    group econ: 1AC.1
    1NC.1: -> econ no link

This should be an error on line 4, with exit code 1. NOTES.md makes a `>` before a group's name an error unless it stands between a word and the name, and here no word comes before it. `> econ` and `-> 1AC.1` in that place are both refused. The program exits with 0, and says that neg dropped 1AC.1 in the 1NC. It does the same with `->econ`, `=> econ` and `- > econ`, and where only the target is in brackets or quotes, as in `>(1AC.1)` and `>"econ"`.

**2. The report on 490 heavily grouped notes takes two minutes.** Here each note answers the other side's last speech as a group, and extends its own side's. The file is 13 KB.

    awk -v n=70 'BEGIN {
      print "order: policy"; split("1AC 1NC 2AC 2NC 1AR 2NR 2AR", s)
      for (k = 1; k <= 7; k++) for (i = 1; i <= n; i++)
        print s[k] "." i (k > 1 ? " >" s[k-1] ".1-" n : "") (k > 2 ? " ^" s[k-2] ".1-" n : "") ": x"
    }' | tmp/main

This should take seconds at most, since README.md says that time grows in step with the notes "unless thousands of them share points". It took 0.9 s with n=25, 23 s with n=50 and 117 s with n=70. On the last, `--through 2NR` took 51 s, and `--ballot` just 0.1 s. A real round is unlikely to group so much: 100 notes a speech took 0.15 s in groups of 10, and 1.2 s in groups of 20.

### For the owner to decide
README.md or NOTES.md gives each of these, and each was tried. Those that a ticket has already settled are left out.
- **Half a turn.** `--through 2NC` puts an unanswered 2AC note under "Still to answer", where the ticket's words would have it dropped (the open question in NOTES.md). That fits SPEC.md. But a note that the 2NC answered in part looks just like one that it ignored, so a coach can't see what's left for the 1NR.
- **A group's name later in the text.** `1NC.1: no link > econ` is taken as prose. If a link was meant, the whole group is reported as dropped, with no warning.
- **Prose that looks like a link.** `coal ^PM2.5` or `costs >USD1.5 trillion` gets the flow refused, though the order has no such speech. So does `warming >econ`, with a group of that name, though NOTES.md's exception seems to allow it.
- **A side with one speech.** With `order: A=aff N=neg R=aff`, `N.1 >A.1` is disallowed, so neg drops the whole case whatever it says.
- **A ballot on an unfinished flow.** An LD flow that stops after the 1AR gets "dropped in 1NC, 2NR" and "let go in 2AR". The only warning is the line that names the silent speeches.
- **A mistake in a later speech.** A bad link in the 1AR stops `--through 2AC` from giving any report.

### What was tried
- 4,000 random rounds in LD, policy and made-up orders, shuffled, with groups and mixed case. The report, the ballot and the report through each speech all matched a model written for this review (32,834 outputs). 12,000 damaged copies each got a report or a refusal.
- Odd text: byte order marks, CR LF, UTF-16, control characters, names in other alphabets, huge numbers and ranges, and prose that resembles a link.
- Files: the example cut short at every byte, a flow given twice over, a report piped back in, a symbolic link, a folder, closed input and output, and a full disk.
- `--through` with a missing, empty, unknown or second name, and with `--ballot`.
- Size: 245,000 notes, 200,000 errors and an 8 MB line each took under a second.

## 2027-01-06, at 74f2f1c
A second review of the same code. It found one minor bug, of the same kind as bug 1 above, and no other. Nothing crashed.

### Bugs
**1. Two more forms of a link after the colon are lost without a word.** The first is a bracketed link to a group, with a space after its sign.

    order: ld
    1AC.1: The tax helps growth
    group econ: 1AC.1
    1AR.1 ^econ: extend
    2AR.1: extend (^ econ)

This should be an error on line 5, with exit code 1. NOTES.md only excepts a sign that follows a word, and this one follows a bracket. `extend (^econ)` and `(^ econ) extend` are both refused. The program exits with 0, and `--ballot` has 1AC.1 "let go in 2AR", though with the link it would stand for aff. `extend [^ econ]` and `no link (> econ)` are lost too.

The second has an invisible character after the sign, as pasted text may. Here it's U+200B, and U+2060 does the same.

    printf 'order: ld\n1AC.1: growth\n1NC.1: >\342\200\2131AC.1 no link\n' | tmp/main

This should be an error on line 3, since it looks just like `>1AC.1`, and NOTES.md makes what looks like a link there an error. Before the colon it's refused. The program exits with 0, and says that neg dropped 1AC.1.

### For the owner to decide
Each was tried, and none is in the list above.
- **A left-out neighbor that's called grouped.** After `1NC.1 >1AC.1-3`, the 2AC extends those points as 2AC.1, 2AC.2 and 2AC.3. Then `2NC.1 ^1NC.1 >2AC.1-2` gives 2AC.3 "covered by 2NC.1 (grouped)". The cover comes from the old answer, as the rules have it, but it reads as if the 2NC's group took in the note that it left out.
- **A flagged link can turn a cover into a drop.** In LD, take `1NC.1 >1AC.1`, `1AR.1 ^1AC.1` and `1AR.2 ^1AC.1-2`. `2NR.1 ^1NC.1` covers 1AR.1. Add `>1AR.2`, which is disallowed, and 1AR.1 is dropped as a left-out neighbor, with no remark to say why. The claim only rules out the opposite change.
- **Formats that open with a case from each side**, such as Public Forum. The second speech isn't meant to answer the first, but drops whatever it leaves unanswered. An extended point then stands on the ballot, though the rebuttal answered it. The order has no way to say that a speech owes no answers.
- **Joining files, when one lacks its last line break.** The next file's first note is lost, with exit code 0, if it runs into a comment, or if it has no links and runs into a note's text. So `# end of 1AC1NC.1 >1AC.1: no link` has 1AC.1 dropped.
- **A mistyped link after the colon** is taken as text, so its point is dropped: `>1AC1`, `>1AC. 1`, `>ecno` for `>econ`, and `＞1AC.1` with a full-width sign.
- **Turkish names don't wholly ignore case.** With a speech `Açılış`, `--through AÇILIŞ` is refused as unknown.

### What was tried
- The rules against themselves, with no model, on 3,000 random rounds in seven orders:
  - Merging two unrelated flows, renumbering the notes, and striking out notes that are only disallowed changed no other verdict, in the report or the ballot.
  - Deleting later speeches didn't change `--through`, and adding a note never undid a cover.
  - Splitting a grouped answer into single ones changed a cover in 3 of 750 rounds, each time for a neighbor that the group had left out, as intended.
- Parliamentary and Public Forum rounds by hand, and repeats within the 2NC/1NR turn.
- About 60 slips in codes and links, speeches named `order`, `group`, `1` and `_`, and direction marks in text.
- Arguments: `-`, `--`, an empty name, two files, a file name that isn't UTF-8, and a shortened or doubled option.
- Size: README.md's figures for 4,000 repeats and for 500 speeches hold. 100,000 groups, and 70,000 notes with an overview of everything in each speech, each took half a second.
- The slow report (bug 2 above) needs only one grouped note. With `2AC.1 ^1AC.1-n >1NC.1-n`, which n notes each answer or extend, and n more in each later speech, it took 0.1 s on 600 notes, 1.7 s on 1,200 and 34 s on 2,400. That's more than a real round has.
