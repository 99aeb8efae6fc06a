// A podcast network on the day of a hit episode. 200 threads download for two seconds, and 180 of
// them want the same show.

import bandwidth { Branch, Limiter, Uplink }
import cores
import tasks

const mb = 1_000_000
const chunk = 16_000
const run_time = 2s

fn branch(name: Str, guarantee: Int, ceiling: Int, take children: List<Branch> = []) -> Branch {
  Branch { name, guarantee: guarantee * mb, ceiling: ceiling * mb, burst: 20 * chunk, children }
}

fn network() -> Uplink {
  Uplink {
    rate: 100 * mb,
    burst: 60 * chunk,
    children: [
      branch("acme", 60, 100, [
        branch("hit", 10, 100),
        branch("daily", 20, 20),
        branch("archive", 30, 100),
      ]),
      branch("indie", 40, 100, [branch("jazz", 25, 25), branch("chess", 5, 5)]),
    ],
  }
}

// Nobody is listening to acme/archive, so its guarantee is there to be borrowed.
table Audience | path: Str     | threads: Size | note: Str {
  hit          | "acme/hit"    | 180           | "guaranteed 10, and borrows what's left"
  daily        | "acme/daily"  | 8             | "guaranteed 20"
  jazz         | "indie/jazz"  | 8             | "guaranteed 25"
  chess        | "indie/chess" | 4             | "guaranteed 5"
}

locked port Totals = SentBytes { add, of }

type SentBytes { bytes: Map<Audience, Int> = Map() }

fn SentBytes.add(edit self, audience: Audience, bytes: Int) {
  @bytes.get_or_insert(audience, 0) += bytes
}

fn SentBytes.of(self, audience: Audience) -> Int { @bytes.get(audience) else 0 }

// Stands in for a socket, which doesn't always take all that it's offered.
fn write(bytes: Size) -> Size {
  if Random.below(10) == 0 { bytes / 2 } else { bytes }
}

// Sends until the deadline, and returns how much it sent.
fn download(path: Str) -> Int {
  show = bandwidth.find_show(path)
  var total = 0
  loop {
    grant = show.acquire(chunk) catch tasks.CancelReason(_) { return total }
    sent = write(grant.bytes)
    grant.refund(chunk - sent)
    total += sent
  }
}

fn main() {
  threads = Audience.all.flat_map(audience => List.filled(audience.threads, audience))
  with Limiter = bandwidth.new(network()), Totals = SentBytes {} {
    tasks.limit_waits(run_time, () => cores.each(threads.size, n => {
      Totals.add(threads[n], download(threads[n].path))
    }))

    Console.print("The uplink has 100 MB/s.")
    for audience in Audience.all {
      rate = (F64(Totals.of(audience)) / F64(mb) / run_time.float_seconds()).to_fixed(1)
      threads_text = "{audience.threads}".pad_start(3)
      Console.print(
        "{audience.path.pad_end(12)} {threads_text} threads {rate.pad_start(5)} MB/s  {audience.note}"
      )
    }
  }
}
