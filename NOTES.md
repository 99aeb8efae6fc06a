# Notes

## Open questions about the spec
- **May a take that gets all it wants keep allowance held?** For now it may, if it would have been short without what was held. Otherwise a show that steadily wants less than its guarantee would be left short every 10 ms.

The owner has settled these:
- **Is a show that never sleeps sure of its guarantee?** It is. A *take*, which is a call of `take_available`, may hold allowance back from others for a bounded time if it comes back short.
- **How is spare allowance divided?** Shows that want it take turns, one request each, so a show gains nothing by having more threads. Shares aren't weighted by guarantee.
- **What about a request that's larger than a burst?** Granting it would break the ceiling, so it's refused at once, with the largest size that can be granted. So is one that small requests could starve, which under a publisher is more than half of a burst above the show.
- **May a guarantee be zero?** Guarantees go first, so small guaranteed requests could starve such a show forever. A guarantee has to be at least one byte a second.
- **Does a refund always come back in full?** If the bucket has refilled since the grant, a full refund would let the branch pass its ceiling. So it gets back only what it would have now if the bytes had never been granted. After 500 more grants on its path, it may get less than that, or nothing.
- **Does a show keep what it's owed while all of its senders have been granted?** It doesn't, so a show needs the number of senders that README.md gives.
- **Does a publisher's guarantee go before other shows' savings?** It doesn't, except for the part that its own shows are guaranteed. So it needs the large burst that README.md gives.
- **May one busy thread hold up every sleeper?** It may, since there's only one timer.
- **Is it worth some spare allowance to keep a large request from starving?** It is, where bursts are smaller than README.md asks, and in the one case below.
- **May spare allowance be lost with safe bursts, if that's the only way to keep a request from starving?** It may, after a late wake, while an earmark has grown to nearly a whole burst. That takes guaranteed clumps of nearly a publisher's whole burst. "Never starved" comes first.
- **May a large request wait for its own guarantee if guaranteed requests only just leave it room?** It may, where their clumps are larger than a burst and the room that's left has less than one small borrower's request to spare. The alternative is to shut the small borrowers out for as long as it waits.
- **May a turn be late, or a clock go backward?** A turn is exact, and the ceilings hold on any clock, unless the operator allows late turns.

## Rules that must always hold
1. No branch ever sends more than its ceiling and burst allow, in whole bytes, over any stretch of time, however requests and takes are mixed. Neither refunds nor loans open a way around that. With exact turns, nor does a clock that goes backward. Across changes of plan, the limit is the burst that it had at the start, plus each ceiling times the time that it was in force.
2. A request within a guarantee goes before any borrowing that competes with it, however often the plan changes.
3. A large request is never starved by small ones, in line or at a gate, up to the largest that's accepted, however often the plan changes. Spare allowance may be lost for that only where bursts are smaller than README.md asks, or after a late wake while an earmark has grown to nearly a whole burst. Other borrowers aren't shut out for long.
4. An unused grant is refunded only once, even if its show is gone, and never to a branch that didn't pay for it.
5. Nobody oversleeps: a sender is woken when its turn comes, even if the sender that was to wake it has left or been stopped, or a replaced clock moves just as it goes to sleep. A user's own clock has to follow the rule in README.md for that. If a new plan rules its request out, it's told why at once, and isn't charged.
6. Only one sleeper keeps the timer, and neither a grant nor a change of plan wakes a crowd of those who still have to wait.
7. A show that always has a request waiting gets its guarantee, whatever the other shows do, and never at the cost of another's. Over any stretch of time it's short by at most a fixed margin, given the bursts that README.md asks for. The same goes for a show whose senders keep calling `acquire`, if it has as many as README.md says, and for one that keeps taking as often and as much as it says. Changes of plan elsewhere don't add to that margin. If a limit on its own path changes, it gets its new guarantee from then on, within the larger margin that README.md gives. While guarantees on its path are raised and put back, it keeps the lowest, less a margin that doesn't grow with the number of changes.
8. A turn comes at the exact microsecond, however many threads there are, unless the operator has allowed late turns. It's then at most 100 µs late, and never early.
9. A new plan takes effect all at once, or if it's bad, not at all. Once the call returns, nothing is granted under the old limits. It adds no tokens to any bucket, and an unchanged plan changes nobody's turn.
10. Memory doesn't grow with the number of changes, or of shows that have come and gone.
11. A take never waits for allowance. It passes a waiting request only where an ordinary request of its size would, or with bytes that a guaranteed request has got on its show's behalf. So it opens no way around rules 2, 3 and 7. Nothing is held for more than 10 ms after the last take that needed it. It may wait briefly for other threads' calls, but not for their other work.
12. No plan that's accepted ends the program.

## Other rules that a user would notice
- Only a branch with no children can send.
- Names can't be empty, have a slash or repeat among siblings. A ceiling can't be below its guarantee, but may be above its parent's.
- Every bucket of a new limiter starts full. A branch's burst is the size of both its guarantee's bucket and its ceiling's.
- Borrowing doesn't use up a show's own guarantee, but it does use up its ceiling.
- While a guaranteed request waits for its own show's or publisher's ceiling, branches outside that one may still borrow, subject to any earmark.
- A request for zero bytes is granted without waiting, unless its show has been removed. A task that's already canceled gets no grant. If its show has also been removed, a take of zero bytes fails for that, and any other for the cancel.
- If a branch with a growing earmark is found full while no borrower is in line, the next take that borrows there counts as having found the earmark covered.
- A refund of guaranteed bytes also gives the show back its place in line for them. That can be partial if other grants were made since, so that no other show pays for it.
- A sender that's stopped just as it collects a grant is counted as having sent it.
- A loan is only made if late turns are allowed, and only where nobody on the show's path is waiting, nothing there is earmarked, and every ceiling on it is over half full. A limiter's only thread gets none, and two requests don't earn one if they're for different shows, or at the same reading of the clock.
- The threads that skip the gates are the first 32 to use the limiter, even once they've ended. A server's request or an isolated call counts as a thread, and after 448 the count starts again.
- A loan is paid for as one large grant would be. So its bytes all count against the guarantee that could pay when it was made, even if the show's own guarantee refills meanwhile. What isn't used goes back.
- A request takes its place in line when it reaches the scheduler. A thread that has to wait at a gate can be passed there, but it's turned away at most twice, and then has a place kept for it.
- Under a publisher with more than 256 shows and branches on offer, an earmark can start to grow only about once for each round of their turns.
- A thread's loan goes by that thread's own readings of the clock.
- A request that's due by the time of a change is granted under the old plan, even if its sender hasn't woken yet.
- A plan that's bad and also has the other choice of late turns fails for being bad.
- The order of a branch's children isn't part of the plan, so a new order changes nothing.
- A grant from before a branch's limits changed gives nothing back to that branch, even if they're changed back.
- A removed show's refund reaches only the uplink once 2,048 other removed shows have sent more recently.
- A publisher whose guarantee is overdrawn stays overdrawn by as much through a change.
- If a raise can't come into force at once, the branch goes on at its old guarantee meanwhile. A publisher then holds back as much of its children's raises.
- If part of a take is borrowed, so is any part that was held for it.
- A take that's short only of its own show's ceiling starts no hold.
- What's held for a show survives a change of plan, as far as the new bursts allow.
