# Reviews

## 2027-01-08, after `take_available` was added

### Tried, and found nothing

- 400,000 random runs of the scheduler, on trees up to four deep, mixing takes, requests, refunds, cancels, loans, late wakes and changes of plan. None panicked, lost the timer or left anybody asleep. In 100 million takes, no larger request that I tried would have been next to go.
- Up to 256 real threads mixing those calls while two operators kept changing the plan, with exact turns and late ones, and 25,600 tasks at once. Nothing hung, and each run's total kept within the uplink's rate and burst.
- Odd names and paths, an empty plan, a take beside an idle thread's expired loan, a second refund, and the README's three programs.

### Bugs

**1. A take sleeps for as long as another thread is busy outside the library.**

- *Input:* one show, with every rate and burst at 10^12, so that nothing is ever short. 128 real threads each find it, and call `take_available(1000)` in a loop. The last thread runs that loop in 20 tasks, and has one more task that computes for 1.5 s without waiting. Nobody calls `acquire`.
- *Right answer:* the other threads' takes go on returning "at once", as the ticket and the README say. The README lets a take wait "for other threads' calls", but that thread is doing other work. The owner let a busy thread hold up *sleepers* because there's only one timer, and a take uses none. The call exists for loops that can't sleep.
- *What it did:* in 9 of 10 runs, 11 other threads were each stuck in one take, for up to 1.5 to 1.65 s. With eight such threads computing for 5 s, 65 to 88 of the other 120 were stuck, for up to 5.1 s, in all 10 runs. It also happened in 2 of 10 runs where every loop slept 1 ms between takes, as the README's does (256 threads, eight of them with 100 tasks).
- *For comparison:* with no computing, with one taking task in each thread, or with 32 threads, no take took over 0.27 s on these four crowded cores.

**2. A canceled `acquire` is charged if the plan changes just before it leaves.** This is minor: it costs one request for each such sender.

- *Input:* a replaced clock, and an uplink with a rate and burst of 10,000. Its show a has a guarantee, ceiling and burst of 1,000. At 0, `acquire(1000)` is granted, and a second `acquire(1000)` sleeps inside `tasks.cancel_when`. The other task moves the clock to 1 s, raises a's ceiling to 2,000 by `change_plan`, and returns, which cancels the sleeper. Then a wants 1,000.
- *Right answer:* if the `acquire` fails, the take gets 1,000. The README and the comment on `acquire` both say that when it fails with a `CancelReason`, "nothing is charged". The rule that changed branches get no refund is about a grant, and this sender never had one.
- *What it did:* the `acquire` failed with `by_sibling`, and the take got 0. With no change, or one that only adds another show, the take gets 1,000.

### Gaps for the owner to decide

The README names each of these, so they aren't counted as bugs.

**A. A hit can take almost all of the guarantee of a show that only takes.** This is the open question in NOTES.md, and it's the harm that the spec sets out to prevent. The uplink has 10 MB/s. `hit` is guaranteed 1 MB/s and `daily` 9, both with a ceiling of 10, and every burst is 200,000. Each wants 16,000 at a time. Of the 27 MB that it's guaranteed in 3 s, `daily` got:

| How they ask | `daily` got |
|-|-|
| One loop takes for `hit` and then `daily` each millisecond, as in the README's third program | 0.18 MB |
| `daily` takes each millisecond, and `hit` takes without pause in another thread | 2,500 to 15,000 bytes |
| The same, but `hit` calls `acquire` | 27 MB |

**B. Large takes can starve a request that ordinary borrowers of the same size don't.** The owner settled this exception for "one small borrower's request", and the README has since stretched it to a take of any size. Does the owner agree? In this tree, the uplink has a rate of 1,000,000 and a burst of 500:

| Branch | Guarantee | Ceiling | Burst | It asks for |
|-|-|-|-|-|
| acme | 473,001 | 520,000 | 200 | |
| acme/large | 1 | 1,000,000 | 1,000 | 100, again and again |
| acme/daily | 473,000 | 473,000 | 1,892 | nine of 100 and one of 46, every 2,000 µs from 1,127 |
| daily | 274,000 | 274,000 | 1,096 | 500 and 48, every 2,000 µs from 49 |
| hit | 1 | 1,000,000 | 1,000 | a take of 500, every 100 µs |

In a run of 2 s, acme/large got nothing after 1,100 µs, while `hit` borrowed 483,000 bytes. Takes of 400 did the same. Its longest wait was 10 ms beside takes of 300, and 34 ms when `hit` kept calling `acquire(500)`. These bursts are smaller than the README asks. A search of 4,000 random trees with such clumps found seven where large takes starved a request and takes of 20 bytes didn't.

**C. One sleeping sender shuts out all of its own show's takes.** With one thread calling `acquire(1000)` in a loop at the show's ceiling, another's takes got 0 of 1,019,000 bytes in a second. A server that uses both calls for a busy show would stall every download that its loop serves.

Two gaps that the owner has settled behaved as the README says. A refund came back whole after 1,023 takes of one byte, and as nothing after 1,100. With late turns and a clock that went backward, a burst of 1,000 granted 1,240 bytes.

## 2027-01-08, a second look: repeated changes, replaced clocks and the largest limits

### Tried, and found nothing

- Each branch's ceiling over short stretches, on 2 to 100 real threads that mixed requests, takes and refunds in isolated calls, while the plan changed every 3 ms. None was passed, with exact turns or late ones.
- 64,000 senders stopped by real limits on memory and processor time. Nobody was left asleep or in line.
- 120,000 random runs of the scheduler with loans and changes, and limits from 1 up to 10^12 or `Int.max_value()`. The only panic was bug 2.
- 100,000 sleepers timing out or being removed together, 200,000 look-alike names, a tree 5,000 deep, odd numbers in JSON, and `acquire` inside `as_cleanup`.

### Bugs

**1. A busy show gets nothing for minutes if its guarantee keeps being raised and put back.**

- *Input:* exact turns, and an uplink of 10 MB/s with a burst of 1 MB. `hit` has a guarantee of 1 MB/s, a burst of 1 MB and four senders. 10,000 other shows share the other 9 MB/s equally, each with a burst of 200,000 and one sender. Every ceiling is 10 MB/s, and every sender calls `acquire(16_000)` in a loop from 0. From 2 s, an operator changes the plan once a second, in turn to one that gives `hit` 2 MB/s and the others 8, and back.
- *Right answer:* `hit` keeps getting turns. Both plans guarantee it at least 1 MB/s, its requests are within that, and every burst is safe. With no changes, it never went more than 16 ms without a grant. Rule 3 in NOTES.md says that a request isn't starved "however often the plan changes", and protecting a show's share is what the spec is for. The README's margin after a change doesn't rule this out, but only because it starts afresh at each change. It doesn't warn that a show can be shut out.
- *What it did:* in simulated time, `hit` got no grant from 18 s to 498 s, which is **eight minutes**, with requests waiting all along. On real threads, with 20 senders for `hit`, the others' ceilings at 1 MB/s and changes from 10 s, it got nothing from 25 s until the run ended at 90 s.
- *It also happens* beside smaller requests, and in small trees. In these simulated runs, `hit` got nothing from the time shown for as long as the changes went on:

| Other shows | Their bursts | Their requests | `hit` is raised to | A change every | No grant for |
|-|-|-|-|-|-|
| 10,000 | 200,000 | 8,000 | 2 MB/s | 500 ms | 244 s, from 10 s |
| 2,000 | 200,000 | 16,000 | 2 MB/s | 100 ms | 51 s, from 2 s |
| 200 | 2 MB | 4,000 | 5 MB/s | 2 ms | 20 s, from 2 s |
| 10 | 20 MB | 16,000 | 5 MB/s | 1 ms | 5 s, from 2 s |

**2. With late turns, a burst of `Int.max_value()` ends the whole process.** A plan has no other way to say "no limit", and `new` accepts it.

- *Input:* late turns, a replaced clock, and an uplink with a rate of 10,000,000 and a burst of `Int.max_value()`. Its show `fast` has a guarantee and ceiling of 1,000 and a burst of 10,000. Its show `slow` has a guarantee and ceiling of 1,000,000 and a burst of 10. One isolated call finds a show first, so that the sender isn't the only thread. The sender then finds both, acquires 10 of `slow` at 0, 1 of `fast` at 1 µs and again at 2 µs, and then 10 of `slow`. The clock moves to 10 µs.
- *Right answer:* that request is granted at 10 µs, as it is if the burst is half as large. Or else the plan is refused.
- *What it did:* it panicked with `Overflow at meters.stet:198`, inside the scheduler's lock. With that burst on a publisher, two real threads on the real clock ended with exit code 101 in 3 of 12 runs of one second.

**3. A sleeper misses its turn if a replaced clock moves just as it goes to sleep.** A user's test then hangs.

- *Input:* a test that says `with bandwidth`, and a show with a guarantee, ceiling and burst of 1,000. After one `acquire(1000)`, it runs `simulate(only: [], () => tasks.all(() => { _ = show.acquire(1000) }, () => ManualClock.advance(1s)))`.
- *Right answer:* it returns in any order, since the clock stands at the request's turn. Rule 5 says that nobody oversleeps, and rule 8 that a turn is exact.
- *What it did:* `Deadlock: every task is waiting for another one`, with the sender in `Timer.sleep`. On two real threads with the clock from tests/exact.tests, where one moved it on a second after each grant, the sender stuck within 255 steps in all 10 runs. In two more, it woke only when the clock was a whole second past its turn.

**4. Replacing the clock just where the README says freezes the limiter after a change of plan.** This is minor, and may need only a word in the README.

- *Input:* the README says to provide a clock "around `acquire`, `take_available` and `refund`". Do just that, for a show with a guarantee, ceiling and burst of 1,000. At 0 it takes 1,000. Then `change_plan` adds another show, and the first wants 1,000 at 0, 1 s and 60 s.
- *Right answer:* 0, 1,000 and 1,000, as with no change. The README says that a plan takes effect "by the limiter's time", and adds no tokens.
- *What it did:* 1,000, 0 and 0, with no warning. The real clock then read over 600 s.

### Gaps for the owner to decide

The README's rules allow each of these, so they aren't counted as bugs.

**D. Raising a show's guarantee just once can stop it for seconds.** In bug 1's run on real threads, a single change at 10 s raised `hit` from 1 MB/s to 5. It then got nothing for over 3 s, where with no change it kept its 1 MB/s. That's well within the margin after a change, which is 320 MB for this tree. But an operator would do this to help a show on its release day.

**E. Any change to the uplink's limits loses the refunds that are on their way.** 300 senders on a 10 MB/s uplink each held a grant of 16,000 for 5 ms, and refunded 12,000. They sent 30.0 MB in 3 s. With the uplink's rate changed by one byte a second every 100 ms, they sent 25.5 MB, and with that change once a second, 29.7 MB.
