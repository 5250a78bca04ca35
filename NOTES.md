# Notes

## Rules that must always hold
1. A point is reported as dropped exactly when the other side had a next turn and didn't answer it there. The drop is charged to that side and that turn, and a later answer doesn't undo it.
2. A grouped answer covers every note in its group. It never answers the same point for a neighbor that it left out, unless it carries a link to that neighbor, and it's never shown as grouped under a note that its links left out.
3. A side's final speech may carry forward its earlier answers. A new response there is always flagged, and it never covers anything or turns a drop into a cover.
4. Nobody is blamed for a point after which they had no speech, or for ignoring a disallowed response.
5. A broken link can't pass for a drop. A reference to a missing or later point is always an error, and so is what README.md's rule takes for a link after the colon. A flow with an error gets no report.
6. Every note appears in the report with one verdict, and the order of the file's lines doesn't change it. With `--through`, that's every note up to that speech, and no later note appears anywhere.
7. A note that makes a point of its own is never covered by merely repeating answers from before it.
8. On the ballot, a point stands exactly when the other side dropped it, having had a chance for a new response, and its own side kept it to the end.
9. Every drop on the ballot is a drop in the report, by the same side in the same turn.

## Other rules
- A point that was new just before a final speech counts as dropped there, and the report says that no new response was allowed.
- With `--through`, the whole order still decides which speeches are final, and which repeats make a point of their own.
- A flow's errors come before an unknown `--through` speech, and `--through` with `--ballot` is refused before the file is read.
- A point with no links is allowed in a final speech. Only responses are disallowed there.
- A note that repeats a point and adds a disallowed response is listed twice: under Disallowed, and under the verdict on what it repeats. It has the same remarks in both places, even while it's still to answer.
- Leaving a neighbor out only affects that note. If it's extended in a later speech, a repeat of the grouped answer covers the extension, as any old answer to that point does.
- A flagged link still names its target, so that note isn't left out. What the flagged note carries can then answer it in part, but never helps to cover it. On the ballot, the flagged note is still listed as an answer to the points whose old answers it carries.
- An answer is marked "(grouped)" under a note that its own `>` links name, if they name another note too. Flagged links count.
- Names of speeches, sides and groups are letters, digits and `_`, and ignore case. A mark that doesn't combine with its letter into one character is refused, so most Hindi and Thai words are. A group's name needs a letter, and its members are points and ranges, not other groups.
- The order has exactly two sides. Notes' numbers may have gaps, but every number in a range has to exist.
- In looking for a link after the colon, the invisible characters are those that Unicode calls default ignorable. Letters, digits, brackets and quotation marks may be of any script. A backtick is a quotation mark, and `<` isn't a bracket.
- If a note's text holds several links, the error quotes the first that's written much as it would be before the colon, such as `>econ`, or else the first of any kind, such as `>(1AC.1)`. One that invisible characters don't hide goes ahead of one that they do, if both are of that plain kind.
- Links are only checked once every line can be read. A range or a group gets one error for each use, at its first fault. A note or a group whose own code or name is refused has its links or members checked only once that's mended.
- A line ends with LF or CR LF. Any other line break in the middle of one, such as a lone CR or U+2028, is an error, even in a comment. Other control characters from the file are shown as U+FFFD, and a tab in a note's text as a space.
