# Reviews

## 2027-01-08, of 3caef53
One bug, in how many samples `REVIEW` returns. I saw no unsafe sheet, lost submission or panic.

### Bug: `REVIEW` can return nearly a whole pool, to keep a few one-tag samples that came first
Below, T(0), T(1), … are the eight-letter tags in alphabetical order: `AAAAAAAA`, `AAAAAAAC`, and so on. Each dialogue begins with `SETTINGS 8 0 8 0` and ends with `REVIEW`. No lane's capacity is a constraint.

| Options | Samples, in the order added | Right answer | The program |
|-|-|-|-|
| `--lanes 1` | `ADD s ACGTACGT 100000`, then `ADD d<i> ACGTACGT+T(i) 100000` for 1,536 values of i | `placed=1536 returned=1` | `placed=1 returned=1536` |
| `--lanes 1` | 24 samples `T(i)`, then a plate of 384, `T(i)+T(j)` for i below 24 and j below 16, all with 1000000 reads | `placed=384 returned=24` | `placed=249 returned=159` |
| none | eight sets of 12 samples `T(i)`, then a plate of 96, `T(i)+T(j)` for i below 12 and j below 8, all with 1000000 reads | `placed=180 returned=12` | `placed=110 returned=82` |

Why: NOTES.md says that the server aims to return the fewest samples, and it gives the right answer to each of these pools if the one-tag samples are added last. In the first, it proposes a whole run for one sample, which fills 0.025% of the lane, and returns all the others as `tag-clash`. With 1,410 two-tag samples that pool is planned rightly, and with 1,415 it isn't.

README.md and NOTES.md do say that the search is bounded, and these sheets are safe and their reasons true. I still count it as a bug, since no owner would want these plans. The loss that NOTES.md describes is one or two samples in a nearly full run, and nothing in the reply says that a far better plan exists.

### Known gaps that could hurt a user, for the owner to decide
- **`SHEET even` is often refused for the pools that it was asked for.** With 24 random eight-letter tags that don't clash and one random six-letter tag, under `SETTINGS 8 1`, 36 of 100 pools got `ERR cut-clash`. Refusing is the safe answer, and README.md gives a way round. It's the open question in NOTES.md.
- **A nearly full run may return samples that could all be placed.** Eight shuffled plates of one kit, each filling 95% of a lane, lost a sample in 2 of 10 trials with three samples to a plate, and in none with 12 or 96. At 100%, 27 of the 30 trials lost one or two.
- **One computer can shut out everyone else.** With `STET_MEMORY=256M`, 16 connections from one address left the next with `ERR server-full`.
- **A minute's pause within a line loses the whole submission,** with `ERR idle`. That matters only for a client that sends part of a line, as one that sends each key does.
- **`cause=shortened` may point to letters that the machine can't read.** With `--max-tag-length 6` and `SETTINGS 6 1`, `AAAAAAAAA` and `AAAAAACCC` are `shortened`, but `SETTINGS 9 1` gets a counteroffer.

### What I tried, with no fault found
- 3,000 random dialogues of 90 commands against the build, judged by a separate model. They had one tag and two, mixed lengths, both directions, 1 to 64 lanes, and names such as `OK` and `ERR`. It checked counteroffers, clashes and their causes, sheets, approvals, even sheets and `cut-clash`, and that each of 8,580 plans for up to ten samples was the best possible.
- Odd lines: huge and signed numbers, bad tags, tabs, CRLF, invalid UTF-8, 1,024 and 1,025 bytes, 3 MB, HTTP, and a last line cut short. Also bad options.
- Seven kinds of pool of 4,096 samples, on 1, 8 and 64 lanes. No reply took two seconds.
- 60 such reviews at once, and 16 on a full server with 256 MB. Another client got prompt replies during the 60, and while one client flooded the server with commands.
- A whole submission sent before any reading and then half closed, replies left unread for two minutes, and SIGTERM during a review.

## 2027-01-08, a second review, of 8ea1d09
The code is as it was for the review above, so I looked where that one didn't. Two new bugs, and one more input for its bug. I saw no unsafe sheet or panic. T(i) is as above.

### Bug 1: after `QUIT`, a pause of six minutes loses the final sheet of a large pool
**Input.** With no options, send all of this at once: `SETTINGS 8 0`, `ADD sample_<i> T(i) 1000` for i from 0 to 1,535, `REVIEW`, `APPROVE` and `QUIT`. Wait six minutes, and then read the replies.

**Right answer.** All 1,540 replies, ending with `OK final lanes=1 placed=1536 returned=0` and `OK bye`. README.md lets a client send a whole pool before it reads, and cuts it off only if it stops reading for 30 minutes. Nothing is saved, so the sheet is the only record.

**The program.** The final sheet stopped after the row `1,sample_1023,AAATTTTT,1000`, and the connection was reset. The other 512 rows and the last line never came. With 4,096 samples and a pause of seven minutes, neither sheet came.

- Closing the sending side in place of `QUIT`, as a client that pipes in a file may, lost the same rows after seven minutes.
- A blank line sent four seconds after `QUIT`, while the replies are unread, also resets the connection before they have all come, with no long pause.
- With neither `QUIT` nor a close, all the replies came after a pause of 25 minutes.
- The limits may vary by system. On Linux with default buffers, a pause of 330 seconds was safe and one of 360 wasn't, and pools of 384 and 768 samples weren't affected.

### Bug 2: once the returned samples are removed, `REVIEW` returns samples that it had just placed
**Input.** With no options, send `SETTINGS 8 2`, `ADD s<i> T(1009 × i mod 65536) 100000` for i from 0 to 191, and `REVIEW`, which gives `placed=163 returned=29`. `REMOVE` those 29, and send `REVIEW` again.

**Right answer.** `placed=163 returned=0`. The pool is now just the samples of the last draft's lanes, under the same settings, and NOTES.md says that the server aims to return the fewest. Withdrawing what was returned is a natural way to get a clean sheet.

**The program.** `placed=145 returned=18`, all as `tag-clash`. Removing those gives `placed=139 returned=6`. The whole pool asks for under 5% of one lane. Nor can the scientist approve the earlier draft, since `REMOVE` canceled it.

It's common where many tags clash. The second `REVIEW` returned more samples for 90 of 100 pools of 192 random eight-letter tags under `SETTINGS 8 2` (up to 13). For 384 six-letter tags under `SETTINGS 6 1`, it did for 7 of the 47 pools that had any returned (up to 4). The search is said to be bounded, but I count this since the server had itself just shown a plan for all of them.

### One more input for the first review's bug
That loss also happens with one tag throughout, when plates of one kit overfill a run. With `--lanes 2` and `SETTINGS 8 0`, add three plates in turn, each with the tags from T(0) up: 96 samples of 1000000 reads, 48 of 8000000, and 96 of 10000000. The right answer is `placed=176 returned=64`, since the program places all of the first two plates with the third's T(48) to T(79), if it's given just those. It gave `placed=148 returned=92`. With four of each of those plates, in that order, on the default eight lanes, it returned 328 where 256 would do.

### Known gaps that could hurt a user, for the owner to decide
- **A plan may use a lane more than it needs.** Of 10 shuffled pools of four 12-sample plates of one kit, each filling 85% of a lane with reads that varied up to twentyfold, 2 took five lanes. With 96 samples to a plate at 97%, 7 of 10 did.
- **One dropped letter can turn a tag into its neighbor's.** Under `SETTINGS 8 1`, `ACGTACGT` and `CGTACGTA` share a lane with no clash, though the first, less its first letter and followed by any other, is within one letter of the second. NOTES.md says that dropped letters aren't considered, and README.md doesn't.

### What I tried, with no fault found
- Real silences of 29 minutes, after the greeting, an approval, a blank line, a typo and an overlong line. Each dialogue went on, and one that was silent for just over 30 minutes was closed.
- One CRLF dialogue with lines of 1,024, 1,025 and 5,000 bytes, split into packets in 200 ways. The replies were always the same.
- Numbers such as `1,000`, `1e6` and `10M`, letters that only look like ASCII, and names that differ only in case. A byte order mark before `SETTINGS` is an unknown command, and so closes the connection.
- Six kinds of pool of 4,096 with the longest names and two tags, and reads up to the limit, on 1 and 64 lanes. No reply took two seconds. Memory stayed near 16 MB through 25 rounds of review and 240,000 `ADD` and `REMOVE` commands on one connection.
- 250 reviews of 4,096 samples at once, with 50 of the clients resetting their connections. The other 200 all got the same totals, and none was `busy`. A newcomer's one-sample `REVIEW` waited 29 seconds behind them.
- 1,200 pools of one kit's plates that each fit a lane, with equal reads within a plate, on 2, 4 and 8 lanes. All were placed in full.
- README.md's way round `cut-clash`, which worked for all of 345 refused pools, in both directions.
