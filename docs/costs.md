# What it costs

One scheduler, under one lock, decides every turn. On average, its work grows with the tree's depth and the logarithm of the number of shows that are waiting. One sleeper keeps the timer, and a grant wakes only its own sender, plus one more if the timer has to change hands. A show takes little memory until it's first used.

- **For the first 32 threads,** a grant that's due at once takes that one lock, and a sender that has to sleep takes it twice more. If late turns are allowed, a thread that isn't the only one looks for its loan first, under a lock that few others share, and a sleeper takes the scheduler's only once more.
- **If late turns are allowed, and there's plenty to spare,** a thread that asks the same show twice within 20 µs gets a *loan*: up to 512 grants' worth, good for 100 µs. Each of the first 32 threads can hold loans for up to 31 shows, if it goes round them that fast. A grant from a loan takes only that second lock. Loans are recalled as soon as a request has to wait for them. The ceilings count a loan's bytes up to 100 µs late, so a turn can come that much later, but never earlier.
- **Later threads** go to the scheduler through gates that let 32 in at once, since hundreds at one lock would bring it almost to a stop. That takes two more short locks to ask, and two more each time that a sleeper wakes. A thread can be passed at a gate, but it's turned away at most twice.

Call `find_show` in the thread that will send. A `Show` that another thread found works too, but takes one more lock for each grant.

bench/release_day.stet sends episodes from 256 threads through 100,000 shows under 10,000 publishers, in grants of 16 KB. It measured these on four cores:

| Uplink | Turns | Processor time a grant, usual and worst | Uplink used, at worst | Memory | Runs |
|-|-|-|-|-|-|
| never full | exact | 2.1 µs, 2.4 µs | | 85 MB | 10 |
| never full | late | 140 ns, 190 ns | | 50 MB | 60 |
| 10 Gbit/s | exact | 16 µs, 22 µs | 99.6% | 61 MB | 20 |
| 10 Gbit/s | late | 16 µs, 20 µs | 99.6% | 61 MB | 20 |
| 40 Gbit/s | exact | 12 µs, 12 µs | 99.7% | 85 MB | 20 |
| 40 Gbit/s | late | 12 µs, 12 µs | 99.6% | 85 MB | 20 |

On a full uplink, most of that time goes to putting threads to sleep and waking them. At 40 Gbit/s it keeps all four cores busy, but two are enough to fill the uplink.

In bench/main.stet, each thread asks a different show for each grant. These are the usual times from one grant to the next, over all threads, on an uplink that's never full:

| Threads | Shows | Exact turns | Late turns |
|-|-|-|-|
| 1 | 10 | 150 ns | 165 ns |
| 4 | 100 | 300 ns | 130 ns |
| 16 | 100 | 310 ns | 36 ns |
| 4 | 1,000 | 300 ns | 360 ns |

So late turns don't pay if each thread goes round too many shows to keep loans for. Both benchmarks allow late turns if they're given the word `late`.

## What a take costs

A take holds the scheduler's lock once, even if it gets nothing, and uses no timer. Working out its size adds one walk from the show to the uplink. Like any request, it also grants and wakes the sleepers that are due. Threads after the first 32 go through a *turnstile*, which takes two more short locks, and from then on has half of a gate's places. A take may wait there for other threads' takes, and each wait lets it past one more of them. It never waits for work that other threads do outside the limiter, unless `tasks.isolated_yielding` has paused their takes partway. Even then, each wait ends after 250 ms. Each loan that it recalls takes two more.

It never draws on a loan or earns one, so late turns don't make it cheaper. Given the word `takes`, bench/main.stet measured these times from one call to the next, beside those of `acquire` in the same runs:

| Threads | Shows | `acquire`, never full | A take, never full | A take, at 10 Gbit/s |
|-|-|-|-|-|
| 1 | 10 | 90 ns | 150 ns | 150 ns |
| 4 | 100 | 290 ns | 340 ns | 490 ns |
| 16 | 100 | 290 ns | 340 ns | 410 ns |
| 256 | 100,000 | 610 ns | 1.1 µs | 1.4 µs |

Those threads never pause, and used at least 96% of the 10 Gbit/s. With the word `mixed`, half of them call `acquire` instead.

On a full uplink, each piece that's held costs a request and a refund, under that same lock. That's about half of the 1 µs that a take costs when 256 threads compete for 10 or 100 shows. Once takes have been left short, the limiter keeps about 70 more bytes for each show.

## What a change costs

The caller checks the whole new plan and compares it with the last, which holds up only other changes. It then recalls every loan, and takes the scheduler's lock to apply what differs. That looks once at each branch that has ever been used, and at each waiting request. It wakes only the senders that it grants or turns away, and at most one more to keep the timer.

These are for the release day's 100,000 shows:

| The new plan | The call takes | The scheduler is held for |
|-|-|-|
| changes 100 shows and replaces 100 | about 20 ms | 0.1 to 0.5 ms |
| changes every branch | about 40 ms | 3 to 9 ms |

Given the word `changing`, bench/release_day.stet makes the first of those changes each second. Its 256 threads then still used 99.7% of 10 Gbit/s, with exact turns or late ones, in 88 MB. That includes the operator's own copy of the tree.

The first change adds 48 bytes for each branch, and a change holds a few copies of the plan while it's made. Removed branches' memory goes to new ones, so it depends on how large the plans are, and not on how many there have been. While the plan stays as it is, being able to change it adds up to 6% to a grant's time, and about 1% to the memory. `current_largest_grant` and a request for zero bytes each take one lock, as `find_show` does.
