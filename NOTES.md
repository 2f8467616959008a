# Notes

## Rules that must always hold
1. No possible read fits two samples in one lane, by their tags or by the sheet's `Index` and `Index2`, whichever way the machine reads the second tag, and even after `SHEET even` has cut them. A read fits a sample if each of its parts is within its own tolerance.
2. No lane is asked for more data than it can give.
3. Every sample is in exactly one lane or is returned. It's returned only if no lane of the sheet could take it, and with a reason that's true.
4. A sheet says just what its plan does. A final sheet, even or not, is given only while the plan that was reviewed is approved. Changing the samples, any of the four numbers of the settings, or whether the second tag is read, cancels the review and the approval, so the sheet is always for the settings and the samples as they stand.
5. `SHEET even` changes nothing, and its sheet differs from the approved one only in its indexes. Each is the start of the approved one, and as long as the shortest in its lane and column.
6. Two samples are reported as a clash exactly when some read fits both, so reading the second tag as well never makes a new clash. Samples that can all share one lane aren't split.
7. While the settings stay the same, a review never places fewer samples than remain from the last plan's lanes. If it places just that many, it uses no more lanes than they still occupy.
8. A refused command changes nothing, and `OK agreed` means that those settings are in force.
9. A client that never pauses for 30 minutes gets each reply whole, however it ends the dialogue, unless the server shuts down.

## Other rules
- A sample is never spread over several lanes. One that needs more than a lane can be submitted in parts.
- The plan that takes the samples in the order submitted is kept unless another is better. The last plan's lanes are kept only if they beat a new division.
- An empty pool can be reviewed and approved, and its sheet has no rows.
- A clash is `shortened` or `tag2-unread` even if the letters that would settle it are beyond the machine's maximum.
- One lane that can't be cut safely refuses the whole of `SHEET even`, since a sheet with that lane left uneven would be rejected too. The pair that's named is in the first such lane.
- A last line with no newline isn't carried out, since it may have been cut short.
- A client whose silence ends its dialogue has 30 more minutes to go on reading, if replies are still on their way. It keeps its place meanwhile, and `ERR idle` follows them.
- There's no limit for each address. One computer on the institute's own network can take every connection, and keep them by sending a line every half hour. Others then get `ERR server-full`.
