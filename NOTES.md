# Notes

## Open questions about the spec
None.

## Rules that must always hold
1. No possible read fits two samples in one lane, by their tags or by the sheet's `Index` and `Index2`, whichever way the machine reads the second tag, and even after `SHEET even` has cut them. A read fits a sample if each of its parts is within its own tolerance.
2. Changing the samples, any of the four numbers of the settings, or whether the second tag is read, cancels any earlier review or approval. A final sheet is always for the settings and the samples as they stand.
3. Every sample is either in exactly one lane or returned with a reason.
4. No lane is asked for more data than it can give.
5. A sample is returned only if no lane of the sheet could take it, and its reason is true.
6. Two samples are reported as a clash exactly when some read fits both, so reading the second tag as well never makes a new clash. Samples that can all share one lane aren't split.
7. A refused command changes nothing, and `OK agreed` means that those settings are in force.
8. A sheet says just what its plan does, and the final sheet has the plan that was reviewed.
9. `SHEET even` changes nothing, and gives a sheet only while it's approved.
10. On that sheet, every sample has the lane or the reason that was approved, and each index is the start of the approved one. A lane's `Index` values are all as long as its shortest approved one, and so are its `Index2` values.
11. While the settings stay the same, a review never places fewer samples than remain from the last plan's lanes. If it places just that many, it uses no more lanes than they still occupy.
12. No change to the planner gives a pool a worse plan: more samples returned, or as many on more lanes.
13. A client that never pauses for 30 minutes gets each reply whole, however it ends the dialogue, unless the server shuts down.

## Other rules
- The institute decides the number of lanes and their capacity, when it starts the server. A scientist negotiates only each tag's length and tolerance.
- A tag that's shorter than the length that's read may be followed by any letters. Only its own letters can set it apart.
- A sample is never spread over several lanes. One that needs more than a lane is returned, and the scientist can submit it in parts.
- Scientists don't share a run, and a submission ends with its connection. Each connection plans a whole run of its own, and the sheet is its only record.
- The scientist approves, after seeing the proposed division.
- When not everything fits, the server aims to return the fewest samples, which favors small ones, and then to use the fewest lanes.
- There's no limit for each address. One computer on the institute's own network can take every connection, and keep them by sending a line every half hour. Others then get `ERR server-full`.
- A clash is `shortened` or `tag2-unread` even if the letters that would settle it are beyond the machine's maximum.
- One lane that can't be cut safely refuses the whole of `SHEET even`, since a sheet with that lane left uneven would be rejected too. The refusal names one pair, in the first such lane.
- An empty pool can be reviewed and approved, and its sheet has no rows.
- A client whose silence ends its dialogue has 30 more minutes to go on reading, if replies are still on their way. It keeps its place meanwhile, and `ERR idle` follows them.
- A last line with no newline isn't carried out, since it may have been cut short.
- The plan that takes the samples in the order submitted is kept unless another is better. The last plan's lanes are kept only if they beat a new division.
