# Turns and clocks

## Who goes next

1. Requests within their show's guarantee.
2. Requests that borrow from a publisher's unused guarantee.
3. Requests that borrow from the uplink.

In the first group, each branch divides its bytes among its children in proportion to their guarantees, so a show spends what it has saved up only when no sibling is owed anything. In the other two, shows take turns, though where one publisher is inside another, what the inner one can pay for goes first within the outer. A show's own requests always go in the order they came. When the next request is short of a branch's tokens, those behind it in that branch wait too, which is what keeps a large one from starving. Other branches carry on.

Once a branch has begun to save up for a request, it *earmarks* those tokens until the request is granted or gives up, even if the request has to wait for its publisher again. A later request can borrow from that branch only when the earmark is covered. A branch has one earmark, as large as the largest such request.

Guaranteed requests that come in large clumps can take a request's room at its publisher again and again. So if a publisher goes from short to full while one request waits, that request's earmark in each branch above starts to grow. It gains as much as each later borrower takes, up to the whole burst. Those borrowers get half of what's spare until the branch is full, and then what would overflow. A late wake loses some of that, even with safe bursts.

A borrower still gives way to every guaranteed request. If those leave it no room, it waits for its own guarantee, which takes its size divided by that rate. It can have to do that too if they leave it room with less than another borrower's request or take to spare, or if new plans keep cutting a burst and so take the room away.

## The largest grant

**The largest grant** is the smallest burst on the way from the show to the uplink. For a show under a publisher, each burst above the show's own counts as half, rounded up. Such a request needs room at several branches at once, and if it could be larger, small requests could keep taking its room at one while it waited for another.

## Exact turns, or cheaper grants

A turn comes at its exact microsecond, however many threads there are. To give that up for speed, make the limiter from an `Uplink` with `allows_late_turns: true`, or `"allows_late_turns": true` in JSON. Busy threads then draw their grants from [loans](costs.md) while there's plenty to spare, which does nothing for a full uplink. In return:

- A turn can come up to 100 µs late, but never early, and the [margins](guarantees.md) are larger.
- **The clock must never go backward.** If a replaced one does, a thread can use a loan that has expired, and pass a ceiling by up to a quarter of its burst for each such loan.

## Replacing the clock

Time comes only from the ports `Clock` and `Timer`, so provide your own around `acquire`, `take_available`, `refund` and `change_plan`. A test that says `with bandwidth` gets a clock that stands still until `bandwidth.ManualClock.advance` moves it, as in tests/manual_clock.tests.

**If a clock of your own jumps, have its `Timer.sleep` count from the caller's last reading of that clock.** Otherwise a sender that's just going to sleep can miss its turn. If in doubt, return early, which is always safe, since the sender looks at the clock again.

`ManualClock` does that. The limiter calls `Clock.monotonic` just before each sleep, and a sleep counts from such a call if there was one in the last 500 ms of the test's own time. So a test's own `Timer.sleep` can end early if the clock has moved since then. If two sleeps start around one move, one may wake only once the clock has stood still for those 500 ms. That covers every order that `simulate(only: [], …)` tries, but not a fault that holds `Timer.sleep` up for longer.

With exact turns, the ceilings hold whatever the clock does. If it goes backward, the limiter's time stands still until the clock has caught up.
