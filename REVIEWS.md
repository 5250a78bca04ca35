# Reviews

## 2027-01-06, at 5112126
Two bugs, both on unusual input. No verdict was wrong for the links that were read, and nothing crashed.

### Bugs
**1. An arrow to a group at the start of a note's text is lost, and passes for a drop.**

    order: ld
    1AC.1: The tax helps growth
    group econ: 1AC.1
    1NC.1: -> econ no link

This should be an error on line 4, with exit code 1. NOTES.md makes a `>` before a group's name an error unless it stands between a word and the name, and here no word comes before it. `> econ` and `-> 1AC.1` in that place are both refused. The program exits with 0, and says that neg dropped 1AC.1 in the 1NC. It does the same with `->econ`, `=> econ` and `- > econ`, and where only the target is in brackets or quotes, as in `>(1AC.1)` and `>"econ"`.

**2. The report on 490 heavily grouped notes takes two minutes.** Here each note answers the other side's last speech as a group, and extends its own side's. The file is 13 KB.

    awk -v n=70 'BEGIN {
      print "order: policy"; split("1AC 1NC 2AC 2NC 1AR 2NR 2AR", s)
      for (k = 1; k <= 7; k++) for (i = 1; i <= n; i++)
        print s[k] "." i (k > 1 ? " >" s[k-1] ".1-" n : "") (k > 2 ? " ^" s[k-2] ".1-" n : "") ": x"
    }' | tmp/main

This should take seconds at most, since README.md says that time grows in step with the notes "unless thousands of them share points". It took 0.9 s with n=25, 23 s with n=50 and 117 s with n=70. On the last, `--through 2NR` took 51 s, and `--ballot` just 0.1 s. A real round is unlikely to group so much: 100 notes a speech took 0.15 s in groups of 10, and 1.2 s in groups of 20.

### For the owner to decide
README.md or NOTES.md gives each of these, and each was tried. Those that a ticket has already settled are left out.
- **Half a turn.** `--through 2NC` puts an unanswered 2AC note under "Still to answer", where the ticket's words would have it dropped (the open question in NOTES.md). That fits SPEC.md. But a note that the 2NC answered in part looks just like one that it ignored, so a coach can't see what's left for the 1NR.
- **A group's name later in the text.** `1NC.1: no link > econ` is taken as prose. If a link was meant, the whole group is reported as dropped, with no warning.
- **Prose that looks like a link.** `coal ^PM2.5` or `costs >USD1.5 trillion` gets the flow refused, though the order has no such speech. So does `warming >econ`, with a group of that name, though NOTES.md's exception seems to allow it.
- **A side with one speech.** With `order: A=aff N=neg R=aff`, `N.1 >A.1` is disallowed, so neg drops the whole case whatever it says.
- **A ballot on an unfinished flow.** An LD flow that stops after the 1AR gets "dropped in 1NC, 2NR" and "let go in 2AR". The only warning is the line that names the silent speeches.
- **A mistake in a later speech.** A bad link in the 1AR stops `--through 2AC` from giving any report.

### What was tried
- 4,000 random rounds in LD, policy and made-up orders, shuffled, with groups and mixed case. The report, the ballot and the report through each speech all matched a model written for this review (32,834 outputs). 12,000 damaged copies each got a report or a refusal.
- Odd text: byte order marks, CR LF, UTF-16, control characters, names in other alphabets, huge numbers and ranges, and prose that resembles a link.
- Files: the example cut short at every byte, a flow given twice over, a report piped back in, a symbolic link, a folder, closed input and output, and a full disk.
- `--through` with a missing, empty, unknown or second name, and with `--ballot`.
- Size: 245,000 notes, 200,000 errors and an 8 MB line each took under a second.
