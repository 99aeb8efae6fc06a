# Reviews

## 2027-01-08, after `take_available` was added

### Tried, and found nothing

- 400,000 random runs of the scheduler, on trees up to four deep, mixing takes, requests, refunds, cancels, loans, late wakes and changes of plan. None panicked, lost the timer or left anybody asleep. In 100 million takes, no larger request that I tried would have been next to go.
- Up to 256 real threads mixing those calls while two operators kept changing the plan, with exact turns and late ones, and 25,600 tasks at once. Nothing hung, and each run's total kept within the uplink's rate and burst.
- Odd names and paths, an empty plan, a take beside an idle thread's expired loan, a second refund, and the README's three programs.

### Bugs

**1. A take sleeps for as long as another thread is busy outside the library.**

- *Input:* one show, with every rate and burst at 10^12, so that nothing is ever short. 128 real threads each find it, and call `take_available(1000)` in a loop. The last thread runs that loop in 20 tasks, and has one more task that computes for 1.5 s without waiting. Nobody calls `acquire`.
- *Right answer:* the other threads' takes go on returning "at once", as the ticket and the README say. The README lets a take wait "for other threads' calls", but that thread is doing other work. The owner let a busy thread hold up *sleepers* because there's only one timer, and a take uses none. The call exists for loops that can't sleep.
- *What it did:* in 9 of 10 runs, 11 other threads were each stuck in one take, for up to 1.5 to 1.65 s. With eight such threads computing for 5 s, 65 to 88 of the other 120 were stuck, for up to 5.1 s, in all 10 runs. It also happened in 2 of 10 runs where every loop slept 1 ms between takes, as the README's does (256 threads, eight of them with 100 tasks).
- *For comparison:* with no computing, with one taking task in each thread, or with 32 threads, no take took over 0.27 s on these four crowded cores.

**2. A canceled `acquire` is charged if the plan changes just before it leaves.** This is minor: it costs one request for each such sender.

- *Input:* a replaced clock, and an uplink with a rate and burst of 10,000. Its show a has a guarantee, ceiling and burst of 1,000. At 0, `acquire(1000)` is granted, and a second `acquire(1000)` sleeps inside `tasks.cancel_when`. The other task moves the clock to 1 s, raises a's ceiling to 2,000 by `change_plan`, and returns, which cancels the sleeper. Then a wants 1,000.
- *Right answer:* if the `acquire` fails, the take gets 1,000. The README and the comment on `acquire` both say that when it fails with a `CancelReason`, "nothing is charged". The rule that changed branches get no refund is about a grant, and this sender never had one.
- *What it did:* the `acquire` failed with `by_sibling`, and the take got 0. With no change, or one that only adds another show, the take gets 1,000.

### Gaps for the owner to decide

The README names each of these, so they aren't counted as bugs.

**A. A hit can take almost all of the guarantee of a show that only takes.** This is the open question in NOTES.md, and it's the harm that the spec sets out to prevent. The uplink has 10 MB/s. `hit` is guaranteed 1 MB/s and `daily` 9, both with a ceiling of 10, and every burst is 200,000. Each wants 16,000 at a time. Of the 27 MB that it's guaranteed in 3 s, `daily` got:

| How they ask | `daily` got |
|-|-|
| One loop takes for `hit` and then `daily` each millisecond, as in the README's third program | 0.18 MB |
| `daily` takes each millisecond, and `hit` takes without pause in another thread | 2,500 to 15,000 bytes |
| The same, but `hit` calls `acquire` | 27 MB |

**B. Large takes can starve a request that ordinary borrowers of the same size don't.** The owner settled this exception for "one small borrower's request", and the README has since stretched it to a take of any size. Does the owner agree? In this tree, the uplink has a rate of 1,000,000 and a burst of 500:

| Branch | Guarantee | Ceiling | Burst | It asks for |
|-|-|-|-|-|
| acme | 473,001 | 520,000 | 200 | |
| acme/large | 1 | 1,000,000 | 1,000 | 100, again and again |
| acme/daily | 473,000 | 473,000 | 1,892 | nine of 100 and one of 46, every 2,000 µs from 1,127 |
| daily | 274,000 | 274,000 | 1,096 | 500 and 48, every 2,000 µs from 49 |
| hit | 1 | 1,000,000 | 1,000 | a take of 500, every 100 µs |

In a run of 2 s, acme/large got nothing after 1,100 µs, while `hit` borrowed 483,000 bytes. Takes of 400 did the same. Its longest wait was 10 ms beside takes of 300, and 34 ms when `hit` kept calling `acquire(500)`. These bursts are smaller than the README asks. A search of 4,000 random trees with such clumps found seven where large takes starved a request and takes of 20 bytes didn't.

**C. One sleeping sender shuts out all of its own show's takes.** With one thread calling `acquire(1000)` in a loop at the show's ceiling, another's takes got 0 of 1,019,000 bytes in a second. A server that uses both calls for a busy show would stall every download that its loop serves.

Two gaps that the owner has settled behaved as the README says. A refund came back whole after 1,023 takes of one byte, and as nothing after 1,100. With late turns and a clock that went backward, a burst of 1,000 granted 1,240 bytes.
