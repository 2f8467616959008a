# Sequencing pool submission

A TCP server that checks whether DNA samples can share a sequencing run without their tags being confused, and divides them among lanes when they can't.

    stet build
    tmp/main --listen 127.0.0.1:7400

Three options describe the machine: `--lanes` (8 by default, at most 64), `--lane-capacity` (400000000 reads) and `--max-tag-length` (32, which is also the most).

Each connection is one submission. There's no sign-in and nothing is saved, so keep the sheet.

## A dialogue
Connect with any line client, such as `nc 127.0.0.1 7400`, and type the lines that follow `>`.

    OK ready lanes=8 lane-capacity=400000000 max-tag-length=32
    > SETTINGS 6 1
    OK agreed tag-length=6 mismatches=1
    > ADD liver ACGTAAAA 150000000
    OK added liver samples=1
    > ADD lung ACGTACCC 100000000
    OK added lung samples=2
    > ADD brain GGCCTTGG 500000000
    OK added brain samples=3
    > CHECK
    CLASH liver lung cause=shortened distance=1 read=ACGTAA
    OK clashes=1 listed=1
    > REVIEW
    [Header]
    Status,draft
    TagLength,6
    Mismatches,1
    [Data]
    Lane,Sample_ID,Index,Reads
    1,liver,ACGTAA,150000000
    2,lung,ACGTAC,100000000
    [Returned]
    Reason,Sample_ID,Clashes_With
    too-large,brain,
    OK draft lanes=2 placed=2 returned=1
    > APPROVE
    [Header]
    Status,final
    …
    OK final lanes=2 placed=2 returned=1
    > SETTINGS 8 1
    NOTE approval-canceled
    OK agreed tag-length=8 mismatches=1
    > SHEET
    ERR not-approved send REVIEW and then APPROVE
    > QUIT
    OK bye

## The protocol
A command is one line of up to 1,024 bytes, and blank lines are ignored. A reply ends at the first line that begins with `OK ` or `ERR `. The word after `ERR` is a code (see src/refusal.stet), and a refused command changes nothing.

| Command | What it does |
|-|-|
| `SETTINGS tag-length mismatches` | Agrees on how many letters are read, and how many may be misread. It has to come first. If the machine can't read that many, or half of them could be misread, `ERR counteroffer` gives the nearest settings that it would accept. |
| `ADD name tag reads` | Submits one of up to 4,096 samples. A name has up to 64 letters, digits, `_` and `-`, with no `-` first. A tag has up to 32 of A, C, G and T. |
| `REMOVE name` | Withdraws a sample. |
| `CHECK [name]` | Counts the pairs that could be confused, or just one sample's, and lists up to 4,096, each with a read that fits both. The cause is `identical`, `similar`, or `shortened` if reading the whole tags would set them apart. |
| `REVIEW` | Divides the samples among the lanes, and shows the sheet, which is a draft until it's approved. |
| `APPROVE` | Approves what was reviewed, and returns the final sheet. |
| `SHEET` | Returns the final sheet again. |
| `QUIT` | Ends the dialogue. |

Only names are case-sensitive. A tag is cut to the length that's read, and a shorter one is assumed to be followed by any letters at all.

A sample is returned as `too-large` if it needs more than a whole lane, and as `no-room` if no lane has enough left. `tag-clash` means that every lane with room has a sample that it could be confused with, and names one of them.

The server closes a connection after an unknown or overlong line if no settings have been agreed yet. It also does so with `ERR idle` after 30 minutes of silence (or one minute within a line), `ERR server-full` and `ERR shutting-down`.

## What's proved
These hold for the plans and submissions inside the server.
- No possible read is within the tolerance of two samples in one lane, and no lane is over capacity (src/lanes.stet).
- Two tags count as a clash exactly when some read is within the tolerance of both (src/tags.stet). Every pair that's listed clashes, and none is missing unless the list was cut short (src/clashes.stet).
- Every sample is in exactly one lane or is returned. It's returned only if no lane of that plan could take it, and its reason is true (src/plans.stet).
- Samples that can all share one lane aren't split (src/planner.stet).
- A reviewed or approved plan is for the current settings and samples. Changing either cancels it, and only approving a new review makes the submission approved again (src/submissions.stet).

## What's only tested
- Parsing, that each command calls the right rule, the count and the causes of clashes, and the text of replies and sheets. Sheets from random dialogues are checked against every possible read.
- How good a plan is. With up to ten samples, it returns the fewest possible, and then uses the fewest lanes. With more, the search is bounded, so a cleverer division may exist.
- The largest pools, several at once. Measured by hand, reviewing one took under a second.
