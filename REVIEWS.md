# Reviews

## 2027-01-08, of 3caef53
One bug, in how many samples `REVIEW` returns. I saw no unsafe sheet, lost submission or panic.

### Bug: `REVIEW` can return nearly a whole pool, to keep a few one-tag samples that came first
Below, T(0), T(1), … are the eight-letter tags in alphabetical order: `AAAAAAAA`, `AAAAAAAC`, and so on. Each dialogue begins with `SETTINGS 8 0 8 0` and ends with `REVIEW`. No lane's capacity is a constraint.

| Options | Samples, in the order added | Right answer | The program |
|-|-|-|-|
| `--lanes 1` | `ADD s ACGTACGT 100000`, then `ADD d<i> ACGTACGT+T(i) 100000` for 1,536 values of i | `placed=1536 returned=1` | `placed=1 returned=1536` |
| `--lanes 1` | 24 samples `T(i)`, then a plate of 384, `T(i)+T(j)` for i below 24 and j below 16, all with 1000000 reads | `placed=384 returned=24` | `placed=249 returned=159` |
| none | eight sets of 12 samples `T(i)`, then a plate of 96, `T(i)+T(j)` for i below 12 and j below 8, all with 1000000 reads | `placed=180 returned=12` | `placed=110 returned=82` |

Why: NOTES.md says that the server aims to return the fewest samples, and it gives the right answer to each of these pools if the one-tag samples are added last. In the first, it proposes a whole run for one sample, which fills 0.025% of the lane, and returns all the others as `tag-clash`. With 1,410 two-tag samples that pool is planned rightly, and with 1,415 it isn't.

README.md and NOTES.md do say that the search is bounded, and these sheets are safe and their reasons true. I still count it as a bug, since no owner would want these plans. The loss that NOTES.md describes is one or two samples in a nearly full run, and nothing in the reply says that a far better plan exists.

### Known gaps that could hurt a user, for the owner to decide
- **`SHEET even` is often refused for the pools that it was asked for.** With 24 random eight-letter tags that don't clash and one random six-letter tag, under `SETTINGS 8 1`, 36 of 100 pools got `ERR cut-clash`. Refusing is the safe answer, and README.md gives a way round. It's the open question in NOTES.md.
- **A nearly full run may return samples that could all be placed.** Eight shuffled plates of one kit, each filling 95% of a lane, lost a sample in 2 of 10 trials with three samples to a plate, and in none with 12 or 96. At 100%, 27 of the 30 trials lost one or two.
- **One computer can shut out everyone else.** With `STET_MEMORY=256M`, 16 connections from one address left the next with `ERR server-full`.
- **A minute's pause within a line loses the whole submission,** with `ERR idle`. That matters only for a client that sends part of a line, as one that sends each key does.
- **`cause=shortened` may point to letters that the machine can't read.** With `--max-tag-length 6` and `SETTINGS 6 1`, `AAAAAAAAA` and `AAAAAACCC` are `shortened`, but `SETTINGS 9 1` gets a counteroffer.

### What I tried, with no fault found
- 3,000 random dialogues of 90 commands against the build, judged by a separate model. They had one tag and two, mixed lengths, both directions, 1 to 64 lanes, and names such as `OK` and `ERR`. It checked counteroffers, clashes and their causes, sheets, approvals, even sheets and `cut-clash`, and that each of 8,580 plans for up to ten samples was the best possible.
- Odd lines: huge and signed numbers, bad tags, tabs, CRLF, invalid UTF-8, 1,024 and 1,025 bytes, 3 MB, HTTP, and a last line cut short. Also bad options.
- Seven kinds of pool of 4,096 samples, on 1, 8 and 64 lanes. No reply took two seconds.
- 60 such reviews at once, and 16 on a full server with 256 MB. Another client got prompt replies during the 60, and while one client flooded the server with commands.
- A whole submission sent before any reading and then half closed, replies left unread for two minutes, and SIGTERM during a review.
