# How the code fits together

Begin with `Show.acquire` in bandwidth.stet. Then read sleepers.stet, tree.stet and ledger.stet, in that order. Every other file serves one of those four.

## The way of a request

1. `Show.ask` draws on the thread's loan if it can. Otherwise it goes to the scheduler, through a gate if the thread has one.
2. `Limiter.ask(scheduler, …)` takes the scheduler's lock, and runs `Part.ask` in parts/scheduler.stet. `grant_at_once` is a shorter way for a request that needn't wait.
3. `Sleepers.ask` puts the request in the `Tree`, and hands over every grant that's due.
4. The `Tree` picks whose turn it is, and the `Ledger` charges each bucket on that show's path.
5. Once the lock is released, the caller does the *chores* that were left for it, which are ringing other senders' bells and recalling loans. If it has no grant yet, it sleeps in `wait_for_turn`.

## The four layers

Each layer calls only those below it. Only the first has locks, reads a clock or sleeps. The rest are plain values that are told the time.

| Layer | File | Its job |
|-|-|-|
| Threads | **bandwidth.stet** | The public calls, and sleeping for a turn |
| | parts.stet | Divides a limiter into parts, each with a lock and one of these six roles |
| | parts/scheduler.stet | Holds the other three layers under one lock |
| | parts/catalog.stet | Finds shows by path |
| | parts/planner.stet | Puts new plans in order, and carries them out |
| | parts/roster.stet | Gives each thread a seat |
| | parts/lanes.stet, desk.stet | Keep each thread's loans |
| | parts/entrances.stet, gate.stet, turnstile.stet | Keep crowds from the scheduler's lock |
| Waking | **sleepers.stet** | Decides who's woken, and who keeps the timer |
| Turns | **tree.stet** | Decides who sends next, and when |
| | offers.stet, shares.stet, ranking.stet | Order the requests at one branch |
| | earmarks.stet | Keeps a large request from starving |
| | takes.stet | Works out how much a take gets |
| | holds.stet, arrears.stet, renewals.stet | Keep a guarantee for a show that only takes |
| | loans.stet | Decides when to lend, and when to recall |
| | changes.stet, raises.stet | Put a new plan in force while requests wait |
| Tokens | **ledger.stet** | Makes every grant, loan and refund, and proves the ceilings |
| | meters.stet, levels.stet | Keep each node's two buckets, through changes of plan |
| | bucket.stet | One exact token bucket |
| | attic.stet | Packs idle buckets |
| | heirs.stet | Finds where a removed show's refunds go |

All of them read plan.stet, which checks and numbers the operator's tree, and revision.stet, which says what a new plan changes.

## Words

| Word | What it means |
|-|-|
| borrow | A *show* borrows when its own guarantee doesn't pay for a request. Nothing is paid back. |
| guarantor | The lowest node whose guarantee pays for a grant. It's named by its height. |
| loan, lend, repay | A *thread* is lent many grants' worth at once, and repays what it doesn't use. |
| charge | What a grant took from the buckets, which its refund needs to know. |
| seat | A thread's number. |
| desk | Where a thread keeps one loan. It has a main desk, and may have side desks. |
| berth, bell | Where a sender sleeps, and what wakes it. |
| ticket | Names a sender's request while it waits. |
| keeper | The one sleeper that has a timer. |
| offer | A show's first request, as it climbs toward the uplink. |
| take | A call of `take_available`. |
| arrears, hold | How far a show's takes are behind its guarantee, and what asks for that on its behalf. |

## The tests

A module's own tests are beside it, and those of the whole limiter are in tests/. These files there have no tests of their own:

| File | What it gives the others |
|-|-|
| traffic.tests | Describes a `Sender`, runs senders through the public calls, and checks the ceilings |
| stage.tests | Runs senders against `Sleepers`, with no threads |
| rig.tests | Drives a bare `Tree` |
| by_hand.tests | Moves the test clock, and expects exact turns |
| sketches.tests | Draws crowded trees with the least safe bursts |
| model.tests | A slow, plain scheduler to compare the tree with |

The model and the spec functions are kept apart from the code that they check, so that one slip can't change both.

A test with a fixed seed depends on the order in which its helpers draw random numbers. If you change that order, find a new seed that fails without the code that the test is for.
