# Sequencing pool submission

This TCP server checks whether DNA samples can be sequenced together without being mixed up, and writes the sample sheet that says where each one goes.

A sequencing machine reads many samples in one *run*. The run has several *lanes*, which are kept apart, and each lane gives a limited number of *reads*. A read is the letters that the machine reports for one fragment of DNA. Samples in the same lane are told apart by their *tags*, which are short sequences of A, C, G and T that were attached to each sample's fragments. The machine may read only the start of a tag, and may get a few letters wrong. So two samples *clash* if one read could be taken for either, and then they can't share a lane.

A scientist agrees with the server on how many letters are read and how many may be wrong, and submits a *pool* of samples, each with its tag and the number of reads that it needs. The server proposes a *plan*, which puts each sample in a lane or *returns* it with a reason. Once the scientist approves the plan, the server gives the final sheet.

## From starting the server to a final sheet
Build and start the server from the project's top:

    stet build
    tmp/main --listen 127.0.0.1:7400

In another terminal, connect with any line client, such as `nc 127.0.0.1 7400`, and type what follows each `>`. The other lines are the server's.

    OK ready lanes=8 lane-capacity=400000000 max-tag-length=32
    > SETTINGS 6 1
    OK agreed tag-length=6 mismatches=1
    > ADD liver ACGTAAAA 150000000
    OK added liver samples=1
    > ADD lung ACGTACCC 100000000
    OK added lung samples=2
    > ADD brain GGCCTTGG 500000000
    OK added brain samples=3
    > CHECK
    CLASH liver lung cause=shortened distance=1 read=ACGTAA
    OK clashes=1 listed=1
    > REVIEW
    [Header]
    Status,draft
    TagLength,6
    Mismatches,1
    [Data]
    Lane,Sample_ID,Index,Reads
    1,liver,ACGTAA,150000000
    2,lung,ACGTAC,100000000
    [Returned]
    Reason,Sample_ID,Clashes_With
    too-large,brain,
    OK draft lanes=2 placed=2 returned=1
    > APPROVE
    [Header]
    Status,final
    TagLength,6
    Mismatches,1
    [Data]
    Lane,Sample_ID,Index,Reads
    1,liver,ACGTAA,150000000
    2,lung,ACGTAC,100000000
    [Returned]
    Reason,Sample_ID,Clashes_With
    too-large,brain,
    OK final lanes=2 placed=2 returned=1
    > QUIT
    OK bye

Here six letters of each tag are read, and one may be wrong. In those six, liver and lung differ by just one letter, so they get separate lanes. Brain needs more reads than a lane gives, so it's returned. The sheet's `Index` is the part of the tag that's read.

Each connection is one submission, and plans a whole run of its own. There's no sign-in and nothing is saved, so keep the sheet.

The institute describes its machine with four options when it starts the server. A bad option is named on standard error, and the server exits with 2.

| Option | What it sets | Default |
|-|-|-|
| `--lanes` | The number of lanes in a run, from 1 to 64 | 8 |
| `--lane-capacity` | The number of reads that one lane gives | 400000000 |
| `--max-tag-length` | The most letters of a tag that can be read, from 1 to 32 | 32 |
| `--tag2-direction` | Whether a second tag (see below) is read `forward` or in `reverse` | `forward` |

## The protocol
A command is one line of up to 1,024 bytes, and blank lines are ignored. A longer line is refused as soon as it passes that size, and the rest of it is skipped. A reply ends at the first line that begins with `OK ` or `ERR `. The word after `ERR` is a code (see src/refusal.stet), and a refused command changes nothing. A client may send up to 1 MiB of commands before it reads their replies, which is enough for any pool. Words in brackets are optional, and those for a second tag are explained under "A second tag".

| Command | What it does |
|-|-|
| `SETTINGS tag-length mismatches [tag2-length mismatches2]` | Agrees on how many letters of each tag are read, and how many may be misread. It has to come first. If the machine can't read that many, or half of them could be misread, `ERR counteroffer` gives the nearest settings that it would accept, with no number raised. Each pair of numbers is judged by itself. |
| `ADD name tag[+tag2] reads` | Submits one of up to 4,096 samples. A name has up to 64 letters, digits, `_` and `-`, with no `-` first. Each tag has 1 to 32 of A, C, G and T. |
| `REMOVE name` | Withdraws a sample. |
| `CHECK [name]` | Counts the pairs that could be confused, or just one sample's, and lists up to 4,096, each with its cause and a read that fits both. |
| `REVIEW` | Divides the samples among the lanes, and shows the sheet, which is a draft until it's approved. |
| `APPROVE` | Approves what was reviewed, and returns the final sheet. |
| `SHEET [even]` | Returns the final sheet again. With `even`, each lane's indexes are cut to one length. |
| `QUIT` | Ends the dialogue. |

Changing the settings or the samples cancels a review or an approval. If there was an approval, the reply begins with the line `NOTE approval-canceled`.

Only names are case-sensitive. A tag is cut to the length that's read. A shorter one may be followed by any letters at all, so only its own can set it apart. A read *fits* a sample if it differs from the tag in no more letters than may be misread. A misread letter is one letter read as another: inserted and dropped letters aren't considered.

A sample is returned as `too-large` if it needs more than a whole lane, and as `no-room` if no lane has enough left. `tag-clash` means that every lane with room has a sample that it could be confused with, and names one of them.

### When a connection ends
The server closes a connection after an unknown or overlong line if no settings have been agreed yet. It closes one with `ERR idle` after 30 minutes of silence, even within a line, and with `ERR shutting-down` when it's told to stop. A client that stops reading a long reply for 30 minutes is cut off with no message. The server only sees reading as the client's system reports it, in steps of up to a few hundred KB.

Replies wait for their reader in the same way once the dialogue has ended, whether by `QUIT`, by closing the sending side or by `ERR idle`, unless the server shuts down. Whatever is sent after the end is ignored. The connection closes after the last reply, and its place is free once the client has every reply or has gone.

The server has places for as many connections as its memory allows, such as 16 with 256 MB. When they're all taken, a newcomer gets `ERR server-full` and is closed. But a connection that is five seconds old and has sent nothing at all may lose its place to the newcomer, and then it gets that reply instead.

## A second tag
Some kits attach a second tag to each sample, which can tell apart samples whose first tags clash. A pool may mix samples with one tag and two, under any settings. Four numbers in `SETTINGS` have the second tag read. Two mean that it isn't, whatever was agreed before, but it's kept.

When both are read, a read has two parts, and fits a sample if each part is within its own tolerance. Misread letters are never added across parts, and a sample with no second tag fits any second part.

Always submit the second tag as your kit prints it. A machine whose greeting ends with `tag2-direction=reverse` reads it from the other strand: the whole tag backwards, swapping A with T and C with G, and then cut to the agreed length. First tags are never turned. This dialogue is with a server that was started with `--tag2-direction reverse`:

    OK ready lanes=8 lane-capacity=400000000 max-tag-length=32 tag2-direction=reverse
    > SETTINGS 4 1 4 0
    OK agreed tag-length=4 mismatches=1 tag2-length=4 mismatches2=0
    > ADD liver AACT+AACCGT 100
    OK added liver samples=1
    > ADD lung AACT+AACCAA 100
    OK added lung samples=2
    > ADD brain AACT 100
    OK added brain samples=3
    > CHECK
    CLASH liver brain cause=tag2-missing distance=0+0 read=AACT+ACGG
    CLASH lung brain cause=tag2-missing distance=0+0 read=AACT+TTGG
    OK clashes=2 listed=2
    > REVIEW
    [Header]
    Status,draft
    TagLength,4
    Mismatches,1
    Tag2Length,4
    Mismatches2,0
    Tag2Direction,reverse
    [Data]
    Lane,Sample_ID,Index,Index2,Reads
    1,liver,AACT,ACGG,100
    1,lung,AACT,TTGG,100
    2,brain,AACT,,100
    [Returned]
    Reason,Sample_ID,Clashes_With
    OK draft lanes=2 placed=3 returned=0

`CLASH` lines and `Index2` have the second tag as the machine reads it, and a missing one is at distance 0. While it isn't read, a `CLASH` line has just one distance and one part, and the sheet has neither `Index2` nor the three lines about it.

## Why two samples clash
A `CLASH` line names the pair, and gives its cause, its distance and a read that fits both. The distance is the number of places in which the tags differ, among the letters that are read.

The cause of a clash is the first of these that applies:
1. `identical`: the first tags as submitted are equal, and the second tags are equal or both absent.
2. `shortened`: reading the whole of each tag that's being read would set them apart.
3. `tag2-unread`: the second tag isn't read, and reading it whole, in the machine's direction and with the first's tolerance, would set them apart.
4. `tag2-missing`: the second tag is read, and just one of them has one.
5. `similar`.

## Indexes of one length
Some software rejects a lane whose indexes differ in length. `SHEET even` gives the final sheet with every `Index` cut to the length of its lane's shortest, keeping the first letters. `Index2` is cut in the same way by itself, as the sheet shows it, so one empty `Index2` empties the lane's others. All else is as in `SHEET`, including the header's agreed lengths, and the approval stays as it is.

For example, submit and approve this pool:

    SETTINGS 8 1
    ADD liver AAAAAAAA 100
    ADD lung CCCCCC 100
    REVIEW
    APPROVE

Its even sheet has six letters of both tags:

    > SHEET even
    [Header]
    Status,final
    TagLength,8
    Mismatches,1
    [Data]
    Lane,Sample_ID,Index,Reads
    1,liver,AAAAAA,100
    1,lung,CCCCCC,100
    [Returned]
    Reason,Sample_ID,Clashes_With
    OK final lanes=1 placed=2 returned=0

The cut may drop the letters that set two samples apart. If some read would then fit both, the command is refused, and names one such pair. That happens here after `ADD brain AAAAACCC 100`, `REVIEW` and `APPROVE`:

    > SHEET even
    ERR cut-clash liver and brain could be confused once lane 1 is cut

`REVIEW` doesn't plan for the cut. Plain `SHEET` still gives the approved sheet, but trimming it by hand would have the same fault. To get an even one, agree on lengths that are no longer than the pool's shortest tags (here `SETTINGS 6 1`), or on two numbers if some samples have no second tag. Then review and approve again, which may take more lanes or return more samples. If only a few samples have a short or missing tag, removing those may cost far less than changing the settings.

## How good a plan is
`REVIEW` aims to return the fewest samples, which favors small ones, and then to use the fewest lanes. The same commands always get the same plans.

A review places at least as many samples as remain from the last plan's lanes, whatever has been removed or added since. If it places just that many, it uses no more lanes than they still occupy, though they needn't be the same samples or lanes. So withdrawing the returned samples gives a clean sheet. A sample that's removed and added again counts as new. Changing the settings ends this promise, and agreeing on the same ones doesn't.

With up to ten samples, the plan is the best there is. With more, the search is bounded, and a better plan may exist. A *plate* below is a batch of samples that was tagged with one kit, so that plates of the same kit repeat each other's tags. These limits were measured by hand:
- **Lanes that are almost exactly full.** Take shuffled plates of one kit, each of which fits a lane, with reads that vary tenfold. Eight plates of 3, 12 or 96 samples were placed in full on eight lanes in all 40 trials if each filled 95% of a lane. At 99%, plates of three lost one sample in 11 trials, and the others lost none. At 100%, plates of 12 or 96 always lost one, and four of them nearly always took five lanes.
- **One-tag and two-tag plates that also overfill the run.** Of 150 such pools, 143 got the best plan, and the rest returned at most four samples more than they might have. One pool of 3,840 returned 1,575, where 1,557 might do.
- **Many unrelated clashes,** as between random eight-letter tags under `SETTINGS 8 2`. The best plan isn't known for these, and the order of the samples can change how many are returned.

Reviewing 4,096 samples with one tag or two, for 1 to 64 lanes, took from 0.2 to 1.8 seconds and up to 17 MB, depending on the pool.

## What's proved
`stet prove` checks these for every input.

The dialogue keeps these rules (`answer` in src/dialogue.stet):
- A command is carried out if the protocol allows it at that point, and is refused if not. The exception is that `CHECK`, `REVIEW` and `SHEET even` may be refused as `busy`. A refused command changes nothing.
- After `OK agreed`, the settings that were asked for are in force until others are agreed. The pool is just the samples that were added and not removed, with each second tag turned if the machine is a reverse one.
- The machine accepts its own counteroffer, and accepts no settings that are nearer to the ones asked for. Nearness is the change in a tag's length plus the change in its mismatches (src/sequencer.stet).
- Any change to the settings or the samples cancels a review or an approval, and nothing else does. The reply says when an approval was canceled, and only approving a new review gives another.
- While the settings stay the same, a review places at least as many samples as remain from the last plan's lanes, and if no more, uses no more lanes than they occupy. Only `REMOVE` takes a sample out of those lanes, and only the one that it names.
- A final sheet is given only while approved. It shows the plan that was reviewed, which is for the current settings and samples.
- `SHEET even` changes nothing. It's allowed exactly when there's an approval, and no read would fit two samples of a lane once their indexes are cut. If it's refused as `cut-clash`, some read really would fit that pair (src/cuts.stet, src/sheet_format.stet).
- In answer to a line, a connection sends only the dialogue's latest reply, a refusal or the greeting (src/talk.stet).

Every sheet keeps these:
- Its text is exactly its plan's settings, rows, reasons and totals (src/sheet_format.stet).
- No possible read fits two samples in one lane, by their tags or by the sheet's `Index` and `Index2`, in either direction, with or without `even`, and no lane is over capacity (src/lanes.stet, src/sheet_format.stet).
- An even sheet differs from the approved one only in its indexes. Each is the start of the approved one, and as long as the shortest in its lane and column (src/sheet_format.stet).
- Every sample is in exactly one lane or is returned. It's returned only if no lane of that plan could take it, and its reason is true (src/plans.stet).
- If the whole pool can share one lane, it isn't split (src/submissions.stet).

Beyond that, it isn't proved that a plan returns few samples or uses few lanes. Another plan may have room for a sample that this one returns.

`CHECK` keeps these:
- Two samples count as a clash exactly when some read fits both, and reading the second tag as well never makes a new clash (src/samples.stet).
- The count is exact, even if the list was cut short. Every listed pair clashes, none is listed twice, and none is missing unless there are more than 4,096 (src/clashes.stet).
- Each line has the pair's true cause and distance, and a read that fits both (src/reports.stet).

The proofs begin at a parsed command, and end where a reply is handed to the connection. They're about the replies that are given, and don't rule out a panic, or a limit on time or memory, ending a connection.

## What's only tested
`stet test --scripts` runs the tests, and the scripts in test/, which drive the built server.
- **Parsing and wording** are tested, including the options, the greeting, each refusal's code and how a reply's words are spelled.
- **Connections** are tested: that each line is answered once, that clients don't affect each other, when they're closed, and what a full server does. So is that a command is `busy` only when its work is canceled, as in a shutdown. The cut-off after 30 minutes without reading, once a dialogue has ended, was only checked by hand.
- **How good a plan is** is tested, on small pools against the best plan, and on larger ones whose best or earlier plan is known. So is that the same commands get the same plans.
- **That the claims mean what this page says** is tested by a judge that shares no code with the server. It checks the replies in random dialogues against every possible read of up to four letters in each part.
- **The largest pools** are run through the built server, several at once. The scripts in slow/, which are run by hand, check that no reply to the largest pool with two tags takes ten seconds, and that replies outlast real pauses of 20 minutes.

## What's checked at run time
The limits on names, tags and numbers are checked as a line is parsed. Any index or sum that the compiler couldn't prove safe is checked as it runs, and a failure ends only that connection.

## Finding your way in the code
src/talk.stet handles a connection, src/dialogue.stet carries out each command, and src/submissions.stet holds one scientist's settings, samples and approval. src/planner.stet explains how a plan is chosen. NOTES.md has the rules that must always hold.
