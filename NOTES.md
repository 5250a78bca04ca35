# Notes

## Open questions about the spec
- **May a final speech answer a point that was first made just before it?** Many judges let the 2NR answer what was new in the 1AR. The spec says that a new response in a final speech is disallowed, and gives no exception, so it's flagged and the point counts as dropped. The report says, beside such a drop, that no new response was allowed.
- **Are two speeches in a row by one side one chance to answer, or two?** They're taken as one, since in policy debate the 2NC and the 1NR share out the 2AC's points between them.
- **Is a "named group" a list of points that an answer names, or a group that has a name?** Both are accepted.

## Rules that must always hold
1. A point is reported as dropped exactly when the other side had a next turn and didn't answer it there. The drop is charged to that side and that turn, and a later answer doesn't undo it.
2. A grouped answer covers every point in its group, and no point that was left out.
3. A side's final speech may carry forward its earlier answers. A new response there is always flagged, and never covers anything.
4. Nobody is blamed for a point after which they had no speech, or for ignoring a disallowed response.
5. A reference to a missing or later point is always an error, and a flow with an error gets no report, so a typo in a code can't pass for a drop.
6. Every note appears in the report with one verdict, and the order of the file's lines doesn't change it.
