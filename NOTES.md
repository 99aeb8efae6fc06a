# Notes

## Rules that must always hold
1. No branch ever sends more than its ceiling and burst allow, in whole bytes, over any stretch of time. Takes, refunds and loans open no way around that, and with exact turns, nor does a clock that goes backward. Across changes of plan, the limit is the burst that it had at the start, plus each ceiling times the time that it was in force.
2. A request within a guarantee goes before any borrowing that competes with it, however often the plan changes.
3. A large request is never starved by small ones, in line or at a gate, up to the largest that's accepted, however often the plan changes. Spare allowance may be lost for that only where bursts aren't safe, or after a late wake while an earmark has grown to nearly a whole burst. Other borrowers aren't shut out for long.
4. An unused grant is refunded only once, even if its show is gone, and never to a branch that didn't pay for it.
5. Nobody oversleeps. A sender is woken at the exact microsecond of its turn, or at most 100 µs later if the operator has allowed late turns, and its turn is never early. That holds with any number of threads, and even if the sender that was to wake it has left or been stopped, or a replaced clock that follows the rule in docs/turns.md moves just as it goes to sleep.
6. Only one sleeper keeps the timer, and neither a grant nor a change of plan wakes a crowd of those who still have to wait.
7. With safe bursts, a busy show gets its guarantee, whatever the other shows do, and never at the cost of another's. It's busy if it always has a request waiting, or has as many senders or takes as docs/guarantees.md asks. Over any stretch of time it's short by at most the margin given there, which doesn't grow with the number of changes of plan.
8. A new plan takes effect all at once, or if it's bad, not at all. Once the call returns, nothing is granted under the old limits. It adds no tokens to any bucket, and an unchanged plan changes nobody's turn. A sender whose request it rules out is told why at once, and isn't charged.
9. Memory doesn't grow with the number of changes, or of shows that have come and gone.
10. A take never waits for allowance. It may wait briefly for other threads' calls, but not for their other work. It passes a waiting request only where an ordinary request of its size would, or with bytes that a guaranteed request has got on its show's behalf. Nothing is held for more than 10 ms after the last take that was short or needed what was held.
11. No plan that's accepted ends the program.

## Other rules that a user would notice

### Plans
- Names can't be empty, have a slash or repeat among siblings. A guarantee or a rate has to be at least one byte a second, and a burst at least one byte. A ceiling can't be below its guarantee, but may be above its parent's.
- A branch's burst is the size of both its guarantee's bucket and its ceiling's. In a new limiter, they all start full.
- A plan that's bad and also has the other choice of late turns fails for being bad.
- The order of a branch's children isn't part of the plan, so a new order changes nothing.
- A request that's due by the time of a change is granted under the old plan, even if its sender hasn't woken yet.
- A publisher whose guarantee is overdrawn stays overdrawn by as much through a change.
- If a raise can't come into force at once, the branch goes on at its old guarantee meanwhile. A publisher then holds back as much of its children's raises.

### Requests
- Shows that borrow take turns one request at a time, whatever their guarantees, so a show gains nothing by having more threads. Borrowing uses up a show's ceiling, but not its own guarantee.
- While a guaranteed request waits for its own show's or publisher's ceiling, branches outside that one may still borrow, subject to any earmark.
- A request for zero bytes is granted without waiting, unless its show has been removed. A task that's already canceled gets no grant. If its show has also been removed, a take of zero bytes fails for that, and any other take for the cancel.
- A request takes its place in line only when it reaches the scheduler, which is after any wait at a gate.
- A sender that's stopped just as it collects a grant is counted as having sent it.
- Under a publisher with more than 256 shows and branches on offer, an earmark can start to grow only about once for each round of their turns.

### Refunds
- If a bucket has refilled since a grant, a refund gives it back only what it would have now if those bytes had never been granted.
- A refund of guaranteed bytes also gives the show back its place in line for them. That can be partial if other grants were made since, so that no other show pays for it.
- A branch whose limits were changed and put back still counts as changed, so it gets nothing back from an earlier grant.
- A removed show's refund reaches only the uplink once 2,048 other removed shows have sent more recently.

### Takes
- If a branch with a growing earmark is found full while no borrower is in line, the next take that borrows there counts as having found the earmark covered.
- If part of a take is borrowed, so is any part that was held for it.
- A take that's short only of its own show's ceiling starts no hold.
- What's held for a show survives a change of plan, as far as the new bursts allow.

### Threads and loans
- The threads that skip the gates are the first 32 to use the limiter, even once they've ended. A server's request or an isolated call counts as a thread, and after 448 the count starts again.
- A loan is only made where nobody on the show's path is waiting, nothing there is earmarked, and every ceiling on it is over half full. A limiter's only thread gets none, and two requests don't earn one if they're at the same reading of the clock.
- A loan is paid for as one large grant would be. So its bytes all count against the guarantee that could pay when it was made, even if the show's own guarantee refills meanwhile. What isn't used goes back.
