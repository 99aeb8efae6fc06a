# Guarantees and safe bursts

**Over any stretch of time in which a show always has a request waiting, it's granted at least its guarantee times that time, less its margin.** That needs the show, each publisher above it and the uplink to have a burst of at least their own margins. It doesn't matter how many other shows there are, when they start or what they've saved up.

Work the margins out from the top down. They're in bytes.

| For | The margin is |
|-|-|
| The uplink | 4 × largest + rate × delay |
| A publisher | 8 × largest + guarantee × delay + share × its parent's margin |
| A show | 3 × largest + guarantee × delay + share × its parent's margin |

- *Largest* is the largest request that's ever made in that branch, which for the uplink is any request at all. If you don't know what a show's senders ask for, use its `largest_grant`. That's the only way in which other shows' bursts matter.
- *Delay* is the longest that a thread can be held up in `acquire` by waking late, waiting at a gate or losing its core, plus 2 µs with exact turns, or 102 µs if late ones are allowed. Any sleeper may be the one that keeps the timer for all. So if a thread runs several tasks, count the longest that one of them computes or blocks without waiting.
- *Share* is the branch's guarantee divided by its parent's, or by the uplink's rate.

Take a 100 MB/s uplink with requests of 16,000 bytes and a delay of 1 ms. Its margin is 64,000 + 100,000 = 164,000. A show directly under it that's guaranteed 50 MB/s has a margin of 48,000 + 50,000 + 82,000 = 180,000. So with a burst of at least that, it's never more than 180,000 bytes short. Allowing late turns makes the delay 1.1 ms, and the two margins 174,000 and 190,000.

With a smaller burst, a show can lose a little at each request, and that adds up. It still isn't starved, and other shows don't suffer for it. If the uplink or a publisher has a smaller one, all the shows under it can lose, most of all while nearly that whole burst is earmarked. Bytes that are refunded before the limiter's next grant don't count toward a show's guarantee, but ones that are refunded later may.

## Through changes of plan

**A busy show whose path keeps its limits keeps its margin,** however often the rest of the tree changes. Its path is the show, each publisher above it and the uplink.

**Any other show, new or changed, gets its new guarantee from the change on, within a larger margin.** Work out its margin under the new plan, as above. Then, for the uplink and for each publisher above the show, add:

**2 × that branch's children × its largest**

Count the most children that the branch has had, and the largest request under any of its plans. The extra is there because the children may all be owed a request under the old shares. Bursts need only cover the ordinary margins.

Say that the show in the example above is one of 10 under the uplink, and a new plan gave it that guarantee. Its margin is then 180,000 + 2 × 10 × 16,000 = 500,000 bytes.

**A raise never holds up the guarantee that a show already had.** However often guarantees on its path are raised and put back, a busy show gets at least the lowest that it has in that time, less one margin for the whole time. Work that margin out as above, with the lowest guarantee or rate of each branch on its path. Add the extra just once, and only if an earlier change added the show or raised it to that lowest guarantee. Throughout, the bursts have to be safe for every one of the plans.

So a show that goes between 1 and 2 MB/s of 10, with requests of 16,000 and a delay of 1 ms, is never more than 56,400 bytes short of 1 MB/s. The limiter keeps track of a branch's first seven and last nine raises that haven't yet come into force. If it has more, a show that's put back to a guarantee in between can count only on the first seven for a time.

A change holds the scheduler's lock for [a short time](costs.md#what-a-change-costs), which counts toward the delay.

## How many senders a show needs

A sender can't ask again until its grant has reached it and it has sent those bytes. If all of a show's senders are granted at once, it has no request waiting, and it loses what it's owed. Its *window* is enough to keep that from adding up:

**window = margin + guarantee × gap**

*Gap* is the longest time from one of a sender's grants until its next request is in line, which is the time that it takes to send, plus twice the delay.

**If a show's senders keep calling `acquire`, and their requests add up to its window or more, then over any stretch of time it's short by at most its window.** Count each sender's smallest request, less what it refunds. Larger requests help only if the margin is worked out for them too.

Take a show that's guaranteed 600 MB/s of 1,200, with requests of 16,000 bytes, a delay of 300 µs and no time spent sending. Its margin is 440,000 and its gap is 600 µs, so its window is 800,000 bytes, which takes 50 senders. Eight can count on only 128,000 bytes in each gap, which is 213 MB/s, whatever the scheduler does.

The delay depends on the machine, and is milliseconds when other work keeps its cores busy. bench/guarantee.stet runs that example on real threads. Eight senders got all of their guarantee on four idle cores, and 39% to 56% of it beside four busy processes, where 50 got 84% to 90%.

## A show that only takes

**If a show takes at least every 4 ms, and each time wants twice what its guarantee pays for between one time and the next, then over any stretch of time it's short by at most its margin.** That may be one take or several. Work out the margins, and the bursts that they call for, **with 10 ms added to the delay.** Shows that sleep need no more burst for other shows' takes.

Say that the show in this page's first example takes once a millisecond. It has to want 100,000 bytes each time, which is seven takes of 16,000. The uplink's margin is then 1,164,000, and the show's is 1,180,000. Most of that is for the worst case: in tests/holds.tests, such a show gets its guarantee with bursts of 1 MB, and by wanting just 50,000.

Count what the takes want less what they refund. A take gets nothing while its own show has a request waiting, and the show then gets its guarantee through that request. Changes of plan add to the margin as they do for any show.

## A publisher's guarantee

The part that its busy shows are guaranteed is as safe as theirs. The rest reaches them by borrowing, which waits for every guaranteed request. So when shows outside the publisher spend their savings on a full uplink, as they do after a restart, it gets only its own shows' guarantees. It saves up the difference to spend later, but loses what overflows its bucket, each time that this happens.

To prevent that, make its burst at least **its margin plus the bursts of all the shows outside it**, and do the same for each publisher above it. Beside 200 shows with bursts of 200,000, that's a little over 40 MB. Its busy shows have to be able to catch up, so give each **a ceiling of at least the uplink's rate, and a burst of at least the uplink's margin**. A show's own margin isn't enough, since others borrow whatever it can't take at once after a late wake.

Then, over any stretch of time in which one of those shows always has a request waiting, the publisher is short by at most its burst plus its own shows' bursts. Those count because what its shows spend from their savings comes out of its guarantee afterward.

If another publisher's shows borrow too, add that publisher's burst, since what it has saved can also go first. Two publishers can't both be covered against each other in that way. It's simpler, and always works, to divide a publisher's whole guarantee among the shows that will be busy.
