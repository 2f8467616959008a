# Sequencing pool submission

A TCP server that checks whether DNA samples can share a sequencing run without their tags being confused, and divides them among lanes when they can't.

    stet build
    tmp/main --listen 127.0.0.1:7400

Four options describe the machine: `--lanes` (8 by default, at most 64), `--lane-capacity` (400000000 reads), `--max-tag-length` (32, which is also the most) and `--tag2-direction` (`forward` by default, or `reverse`).

Each connection is one submission. There's no sign-in and nothing is saved, so keep the sheet.

## A dialogue
Connect with any line client, such as `nc 127.0.0.1 7400`, and type the lines that follow `>`.

    OK ready lanes=8 lane-capacity=400000000 max-tag-length=32
    > SETTINGS 6 1
    OK agreed tag-length=6 mismatches=1
    > ADD liver ACGTAAAA 150000000
    OK added liver samples=1
    > ADD lung ACGTACCC 100000000
    OK added lung samples=2
    > ADD brain GGCCTTGG 500000000
    OK added brain samples=3
    > CHECK
    CLASH liver lung cause=shortened distance=1 read=ACGTAA
    OK clashes=1 listed=1
    > REVIEW
    [Header]
    Status,draft
    TagLength,6
    Mismatches,1
    [Data]
    Lane,Sample_ID,Index,Reads
    1,liver,ACGTAA,150000000
    2,lung,ACGTAC,100000000
    [Returned]
    Reason,Sample_ID,Clashes_With
    too-large,brain,
    OK draft lanes=2 placed=2 returned=1
    > APPROVE
    [Header]
    Status,final
    …
    OK final lanes=2 placed=2 returned=1
    > SETTINGS 8 1
    NOTE approval-canceled
    OK agreed tag-length=8 mismatches=1
    > SHEET
    ERR not-approved send REVIEW and then APPROVE
    > QUIT
    OK bye

## The protocol
A command is one line of up to 1,024 bytes, and blank lines are ignored. A longer line is refused as soon as it passes that size, and the rest of it is skipped. A reply ends at the first line that begins with `OK ` or `ERR `. The word after `ERR` is a code (see src/refusal.stet), and a refused command changes nothing. A client may send up to 1 MiB of commands before it reads their replies, which is enough for any pool.

| Command | What it does |
|-|-|
| `SETTINGS tag-length mismatches [tag2-length mismatches2]` | Agrees on how many letters of each tag are read, and how many may be misread. It has to come first. If the machine can't read that many, or half of them could be misread, `ERR counteroffer` gives the nearest settings that it would accept, with no number raised. Each pair of numbers is judged by itself. |
| `ADD name tag[+tag2] reads` | Submits one of up to 4,096 samples. A name has up to 64 letters, digits, `_` and `-`, with no `-` first. Each tag has 1 to 32 of A, C, G and T. |
| `REMOVE name` | Withdraws a sample. |
| `CHECK [name]` | Counts the pairs that could be confused, or just one sample's, and lists up to 4,096, each with its cause and a read that fits both. |
| `REVIEW` | Divides the samples among the lanes, and shows the sheet, which is a draft until it's approved. |
| `APPROVE` | Approves what was reviewed, and returns the final sheet. |
| `SHEET [even]` | Returns the final sheet again. With `even`, each lane's indexes are cut to one length. |
| `QUIT` | Ends the dialogue. |

Only names are case-sensitive. A tag is cut to the length that's read, and a shorter one is assumed to be followed by any letters at all. A misread letter is one letter read as another: inserted and dropped letters aren't considered.

The cause of a clash is the first of these that applies:
1. `identical`: the first tags as submitted are equal, and the second tags are equal or both absent.
2. `shortened`: reading the whole of each tag that's being read would set them apart.
3. `tag2-unread`: the second tag isn't read, and reading it whole, in the machine's direction and with the first's tolerance, would set them apart.
4. `tag2-missing`: the second tag is read, and just one of them has one.
5. `similar`.

A sample is returned as `too-large` if it needs more than a whole lane, and as `no-room` if no lane has enough left. `tag-clash` means that every lane with room has a sample that it could be confused with, and names one of them.

The server closes a connection after an unknown or overlong line if no settings have been agreed yet. It also does so with `ERR idle` after 30 minutes of silence, even within a line, `ERR server-full` and `ERR shutting-down`. A client that stops reading a long reply for 30 minutes is cut off with no message. The server only sees reading as the client's system reports it, in steps of up to a few hundred KB.

Replies wait for their reader in the same way once the dialogue has ended, whether by `QUIT`, by closing the sending side or by `ERR idle`, unless the server shuts down. Whatever is sent after the end is ignored. The connection closes after the last reply, and its place is free once the client has every reply or has gone.

## How good a plan is
`REVIEW` aims to return the fewest samples, and then to use the fewest lanes. The same commands always get the same plans.

A review places at least as many samples as remain from the last plan's lanes, whatever has been removed or added since. If it places just that many, it uses no more lanes than they still occupy, though they needn't be the same samples or lanes. So withdrawing the returned samples gives a clean sheet. A sample that's removed and added again counts as new. Changing the settings ends this promise, and agreeing on the same ones doesn't.

With up to ten samples, the plan is the best there is. With more, the search is bounded, and a better plan may exist. These limits were measured by hand:
- **Lanes that are almost exactly full.** Take shuffled plates of one kit, each of which fits a lane, with reads that vary tenfold. Eight plates of 3, 12 or 96 samples were placed in full on eight lanes in all 40 trials if each filled 95% of a lane. At 99%, plates of three lost one sample in 11 trials, and the others lost none. At 100%, plates of 12 or 96 always lost one, and four of them nearly always took five lanes.
- **One-tag and two-tag plates that also overfill the run.** Of 150 such pools, 143 got the best plan, and the rest returned at most four samples more than they might have. One pool of 3,840 returned 1,575, where 1,557 might do.
- **Many unrelated clashes,** as between random eight-letter tags under `SETTINGS 8 2`. The best plan isn't known for these, and the order of the samples can change how many are returned.

Reviewing 4,096 samples with one tag or two, for 1 to 64 lanes, took from 0.2 to 1.8 seconds and up to 17 MB, depending on the pool.

## A second tag
A pool may mix samples with one tag and two, under any settings. Four numbers in `SETTINGS` have the second tag read. Two mean that it isn't, whatever was agreed before, but it's kept.

When both are read, a read has two parts, and fits a sample if each part is within its own tolerance. Misread letters are never added across parts, and a sample with no second tag fits any second part.

Always submit the second tag as your kit prints it. A machine whose greeting ends with `tag2-direction=reverse` reads it from the other strand: the whole tag backwards, swapping A with T and C with G, and then cut to the agreed length. First tags are never turned.

    OK ready lanes=8 lane-capacity=400000000 max-tag-length=32 tag2-direction=reverse
    > SETTINGS 4 1 4 0
    OK agreed tag-length=4 mismatches=1 tag2-length=4 mismatches2=0
    > ADD liver AACT+AACCGT 100
    OK added liver samples=1
    > ADD lung AACT+AACCAA 100
    OK added lung samples=2
    > ADD brain AACT 100
    OK added brain samples=3
    > CHECK
    CLASH liver brain cause=tag2-missing distance=0+0 read=AACT+ACGG
    CLASH lung brain cause=tag2-missing distance=0+0 read=AACT+TTGG
    OK clashes=2 listed=2
    > REVIEW
    [Header]
    Status,draft
    TagLength,4
    Mismatches,1
    Tag2Length,4
    Mismatches2,0
    Tag2Direction,reverse
    [Data]
    Lane,Sample_ID,Index,Index2,Reads
    1,liver,AACT,ACGG,100
    1,lung,AACT,TTGG,100
    2,brain,AACT,,100
    [Returned]
    Reason,Sample_ID,Clashes_With
    OK draft lanes=2 placed=3 returned=0

`CLASH` lines and `Index2` have the second tag as the machine reads it, and a missing one is at distance 0. While it isn't read, a `CLASH` line has just one distance and one part, and the sheet has neither `Index2` nor the three lines about it.

## Indexes of one length
Some software rejects a lane whose indexes differ in length. `SHEET even` gives the final sheet with every `Index` cut to the length of its lane's shortest, keeping the first letters. `Index2` is cut in the same way by itself, as the sheet shows it, so one empty `Index2` empties the lane's others. All else is as in `SHEET`, including the header's agreed lengths, and the approval stays as it is.

    > SETTINGS 8 1
    > ADD liver AAAAAAAA 100
    > ADD lung CCCCCC 100
    > REVIEW
    > APPROVE
    …
    > SHEET even
    [Header]
    Status,final
    TagLength,8
    Mismatches,1
    [Data]
    Lane,Sample_ID,Index,Reads
    1,liver,AAAAAA,100
    1,lung,CCCCCC,100
    [Returned]
    Reason,Sample_ID,Clashes_With
    OK final lanes=1 placed=2 returned=0

The cut may drop the letters that set two samples apart. If some read would then fit both, the command is refused, and names one such pair:

    > ADD brain AAAAACCC 100
    > REVIEW
    > APPROVE
    …
    > SHEET even
    ERR cut-clash liver and brain could be confused once lane 1 is cut

`REVIEW` doesn't plan for the cut. Plain `SHEET` still gives the approved sheet, but trimming it by hand would have the same fault. To get an even one, agree on lengths that are no longer than the pool's shortest tags (here `SETTINGS 6 1`), or on two numbers if some samples have no second tag. Then review and approve again, which may take more lanes or return more samples. If only a few samples have a short or missing tag, removing those may cost far less than changing the settings.

## What's proved
Of the dialogue (`answer` in src/dialogue.stet):
- A command is carried out if the protocol allows it at that point, and is refused if not. The exception is that `CHECK`, `REVIEW` and `SHEET even` may be refused as `busy`. A refused command changes nothing.
- After `OK agreed`, the settings that were asked for are in force until others are agreed. The pool is just the samples that were added and not removed, with each second tag turned if the machine is a reverse one.
- The machine accepts its own counteroffer, and accepts no settings that are nearer to the ones asked for. Nearness is the change in a tag's length plus the change in its mismatches (src/sequencer.stet).
- Any change to the settings or the samples cancels a review or an approval, and nothing else does. The reply says when an approval was canceled, and only approving a new review gives another.
- While the settings stay the same, a review places at least as many samples as remain from the last plan's lanes, and if no more, uses no more lanes than they occupy. Only `REMOVE` takes a sample out of those lanes, and only the one that it names.
- A final sheet is given only while approved. It shows the plan (the division among lanes) that was reviewed, which is for the current settings and samples.
- `SHEET even` changes nothing. It's allowed exactly when there's an approval, and no read would fit two samples of a lane once their indexes are cut. If it's refused as `cut-clash`, some read really would fit that pair (src/cuts.stet, src/sheet_format.stet).
- In answer to a line, a connection sends only the dialogue's latest reply, a refusal or the greeting (src/talk.stet).

Of a sheet:
- Its text is exactly its plan's settings, rows, reasons and totals (src/sheet_format.stet).
- No possible read fits two samples in one lane, by their tags or by the sheet's `Index` and `Index2`, in either direction, with or without `even`, and no lane is over capacity (src/lanes.stet, src/sheet_format.stet).
- An even sheet differs from the approved one only in its indexes. Each is the start of the approved one, and as long as the shortest in its lane and column (src/sheet_format.stet).
- Every sample is in exactly one lane or is returned. It's returned only if no lane of that plan could take it, and its reason is true (src/plans.stet).
- If the whole pool can share one lane, it isn't split (src/submissions.stet).

Beyond that, it isn't proved that a plan returns few samples or uses few lanes. Another plan may have room for a sample that this one returns.

Of `CHECK`:
- Two samples count as a clash exactly when some read fits both, and reading the second tag as well never makes a new clash (src/samples.stet).
- The count is exact, even if the list was cut short. Every listed pair clashes, none is listed twice, and none is missing unless there are more than 4,096 (src/clashes.stet).
- Each line has the pair's true cause and distance, and a read that fits both (src/reports.stet).

The proofs begin at a parsed command, and end where a reply is handed to the connection. They're about the replies that are given, and don't rule out a panic, or a limit on time or memory, ending a connection.

## What's only tested
- Parsing, the options and the greeting, which code a refusal has, how a counteroffer or a `cut-clash` is worded, and how letters, causes, directions and `draft` or `final` are spelled.
- That `CHECK`, `REVIEW` and `SHEET even` are `busy` only when their work is canceled, as it is when a shutdown runs out of time. The proofs would let them always be.
- That each line is answered once, even if the client pauses or sends a whole pool before it reads, that connections don't affect each other, and when they're closed.
- That replies outlast the end of a dialogue, and that a client that has read them or gone frees its place (test/endings.stet, test/full.stet). slow/pauses.sh, which is run by hand, does the first with real pauses of 20 minutes. The cut-off after 30 minutes without reading, once a dialogue has ended, was only checked by hand.
- That a full server turns a newcomer away, and keeps the submissions that it has (test/full.stet).
- That the claims mean what this page says. A judge that shares no code with the server checks the sheets, even sheets and clashes of random dialogues against every possible read of up to four letters in each part, in both directions (src/judge.tests).
- How good a plan is (src/planner.tests), and that the same commands get the same plans. That up to ten samples get the best plan is tested on 1 to 10 lanes and on 64, and with two tags on six of those. In the larger pools that are tested:
  - plates that each fill 70% or 85% of a lane are placed in full, though their tags clash with other plates' (with two tags, only at 85%);
  - plates of one kit that each fill 95% or 99% of a lane take one each, however many lanes the machine has;
  - plates of one kit that overfill a run, and mixes of one-tag and two-tag plates, lose only what they must, whether they're added in order, backwards or shuffled;
  - 72 random pools get no worse a plan than the one that's recorded for them;
  - samples with no clashes use no more lanes than their reads need, and an overfull run of them returns at most one more than it has to.
- That checking one sample doesn't go through every pair (src/clashes.tests).
- The largest pools, several at once (test/run.stet), and the largest with two tags (test/two_tags.stet). slow/timed.sh, which is run by hand, checks that no reply to that one takes ten seconds. Measured by hand, `SHEET even` took about 0.1 seconds with all 4,096 in one lane.

## What's checked at run time
The limits on names, tags and numbers are checked as a line is parsed. Any index or sum that the compiler couldn't prove safe is checked as it runs, and a failure ends only that connection.
