# Notes

## Open questions about the spec
- **Who decides the number of lanes and their capacity?** Here the institute does, when it starts the server. A scientist negotiates only the tag length and the tolerance.
- **What if a tag is shorter than the length that's read?** Nobody has told us which letters follow it, so they're assumed to match anything. It can share a lane only if its own letters set it apart.
- **May one sample be spread over several lanes?** Here it may not. One that needs more than a lane is returned, and the scientist can submit it in parts.
- **Do scientists share a run, and does a submission outlive its connection?** Here neither. Each connection plans a whole run of its own, and the sheet is its only record.
- **Who approves?** The scientist does, after seeing the proposed division.
- **Who is left out when not everything fits?** The server aims to return the fewest samples, which favors small ones, and then to use the fewest lanes.
- **Must everything be placed whenever that's possible?** Here, beyond ten samples, it needn't be. Take eight plates with one kit's tags, each of which fits one of eight lanes, and shuffle them. With three samples to a plate, one or two were returned in 1 of 40 trials if a plate filled 85% of a lane, and in 22 of 40 at 95%. A longer search would miss less often, and make `REVIEW` slower. Or a scientist could be allowed to name a sample's lane.
- **Should one computer be able to take every connection?** Here one on the institute's own network can, and keeps them by sending a line every half hour. Others then get `ERR server-full`. A limit for each address would also limit everyone behind one gateway.
- **Is a clash `shortened` if the machine can't read the letters that would settle it?** Here it is, though no settings would help. It could be `similar` instead.

## Rules that must always hold
1. No possible read lies within the agreed tolerance of two samples in one lane.
2. Changing the settings, or the samples, cancels any earlier approval. A final sheet is always for the settings and the samples as they stand.
3. Every sample is either in exactly one lane or returned with a reason.
4. No lane is asked for more data than it can give.
5. A sample is returned only if no lane of the sheet could take it, and its reason is true.
6. Two tags are reported as confusable exactly when some read could be taken for either, and samples that can all share one lane aren't split.
7. A refused command changes nothing, and `OK agreed` means that those settings are in force.
8. A sheet says just what its plan does, and the final sheet has the plan that was reviewed.

## Other rules
- A misread letter is one letter read as another. Inserted and dropped letters aren't considered.
- An empty pool can be reviewed and approved, and its sheet has no rows.
- A last line with no newline isn't carried out, since it may have been cut short.
- The same pool, submitted in the same order, always gets the same plan. The plan that takes the samples in the order submitted is kept unless another is better.
