# Notes

## Open questions about the spec
- **Who decides the number of lanes and their capacity?** Here the institute does, when it starts the server. A scientist negotiates only the tag length and the tolerance.
- **What if a tag is shorter than the length that's read?** Nobody has told us which letters follow it, so they're assumed to match anything. It can share a lane only if its own letters set it apart.
- **May one sample be spread over several lanes?** Here it may not. One that needs more than a lane is returned, and the scientist can submit it in parts.
- **Do scientists share a run, and does a submission outlive its connection?** Here neither. Each connection plans a whole run of its own, and the sheet is its only record.
- **Who approves?** The scientist does, after seeing the proposed division.
- **Who is left out when not everything fits?** The server aims to return the fewest samples, which favors small ones, and then to use the fewest lanes.

## Rules that must always hold
1. No possible read lies within the agreed tolerance of two samples in one lane.
2. Changing the settings, or the samples, cancels any earlier approval. A final sheet is always for the settings and the samples as they stand.
3. Every sample is either in exactly one lane or returned with a reason.
4. No lane is asked for more data than it can give.
5. A sample is returned only if no lane of the sheet could take it, and its reason is true.
6. Two tags are reported as confusable exactly when some read could be taken for either, and samples that can all share one lane aren't split.
7. A refused command changes nothing, and `OK agreed` means that those settings are in force.
8. A sheet says just what its plan does, and the final sheet has the plan that was reviewed.

## Other rules
- A misread letter is one letter read as another. Inserted and dropped letters aren't considered.
- An empty pool can be reviewed and approved, and its sheet has no rows.
- The same pool always gets the same plan. The plan that takes the samples in the order submitted is kept unless another is better.
