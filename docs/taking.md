# Taking what's there

A thread that serves many connections from one loop can't sleep on one show. It makes a *take* instead, and sends what it gets:

```stet
import podcasts/bandwidth { Branch, Limiter, Show, Uplink }
import tasks

const mb = 1_000_000

type Download { show: Show, left: Size }

fn main() {
  names = ["hit", "daily"]
  children = names.map(name => Branch { name, guarantee: mb, ceiling: 4 * mb, burst: 100_000 })
  with Limiter = bandwidth.new(Uplink { rate: 10 * mb, burst: 200_000, children }) {
    var downloads = names.map(name => Download { show: bandwidth.find_show(name), left: mb })
    while not downloads.is_empty() {
      for edit download in downloads {
        grant = download.show.take_available(min(download.left, 16_000))
        download.left -= grant.bytes
      }

      downloads.retain(download => download.left > 0)
      _ = tasks.sleep(1ms)  // Otherwise the loop would spin while there's nothing to be had.
    }
  }

  Console.print("sent 2 MB from one thread")
}
```

- **A take is the largest request that would be [next to go](turns.md#who-goes-next),** plus anything that's held for its show, up to what the sender wants, in whole bytes. It's charged and refunded as that request would be, so if it's more than the show's guarantee holds, all of it is borrowed. A grant of zero bytes costs nothing.
- **It doesn't cut in line.** It gets nothing while its own show has a request waiting. Where others wait for the same branch's tokens, it passes a borrower only with bytes that a lower guarantee pays for, and a guaranteed request only within its share. Requests that are already due are granted first, except for a borrower that it ranks above and that would use up its room.
- **A show that keeps taking [gets its guarantee](guarantees.md#a-show-that-only-takes).** Once the branches above it leave a take short, the limiter counts how far the show falls behind its guarantee. It asks for that much on the show's behalf, but for no more than its takes were short by or its largest grant, and *holds* it for the next takes. While it's in line for that among other guaranteed requests, a take gets only what's held. It never borrows, so sleeping borrowers get what's spare.
- **Allowance is held for at most 10 ms** after the show's last take that was short, or would have been without it. It then goes back to the others.
- **Ask for no more than you'd give `acquire`.** For other shows' margins, a take counts as a request for all that it wants, up to the largest grant.

**With late turns, a take may be short by what threads have been lent and haven't used.** That lasts for one call, since a take that's short recalls those loans before it returns, even from threads that are idle. If another thread has already begun to recall them, it lasts until that one has finished, which is at most the [delay](guarantees.md). What the loans did use is counted up to 100 µs late, so the last of the bytes may come that much later. A new loan can leave a later take short in the same way.
