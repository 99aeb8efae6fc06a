// Keeps the low points of idle buckets, packed into about a fifth of the space. A bucket with a
// small guarantee has one for each grant of its last episode, and any of those may yet be refunded.
//
// It seldom allocates, since each thread that does holds on to memory of its own.

import ./bucket { Bucket, Low, Micros }

// Where a bucket's low points are kept.
pub type Shelf { first: u32, pub readonly size: u16 }

const block_size = 28

// The most lists that are kept for their memory.
const max_spares = 1024

data Block { bytes: [u8; block_size], next: u32 }

pub type Attic {
  blocks: List<Block> = [],
  // The blocks that aren't in use are a chain too.
  first_free: u32 = 0,
  free_count: Size = 0,
  spares: List<List<Low>> = [],
  scratch: List<u8> = [],
}

pub fn Attic.new() -> Attic { Attic {} }

pub fn Shelf.empty() -> Shelf { Shelf { first: 0, size: 0 } }

// Until it's brought back, the bucket mustn't be given a grant or a refund.
pub fn Attic.put_away(edit self, edit bucket: Bucket, now: Micros) -> Shelf {
  @scratch.clear()
  if bucket.pack(now, edit @scratch) is some(spare) and @spares.size < max_spares {
    @spares.push(spare)
  }

  // The chain is made from its end.
  var first: u32 = 0
  for n in reverse 0..@scratch.size.ceil_div(block_size) {
    piece = @scratch[n * block_size..].first_items(block_size)
    var block = Block { bytes: [0; block_size], next: first }
    block.bytes[..piece.size].copy_from(piece)
    if @free_count == 0 {
      first = u32(@blocks.size)
      @blocks.push(block)
    } else {
      first = @first_free
      @first_free = replace(edit @blocks[first], block).next
      @free_count -= 1
    }
  }

  Shelf { first, size: u16(@scratch.size) }
}

pub fn Attic.bring_back(edit self, edit bucket: Bucket, shelf: Shelf) {
  @scratch.clear()
  var at = shelf.first
  while @scratch.size < shelf.size {
    @scratch.extend(@blocks[at].bytes.first_items(shelf.size - @scratch.size))
    next = replace(edit @blocks[at].next, @first_free)
    @first_free = at
    @free_count += 1
    at = next
  }

  bucket.unpack(@scratch, @spares.pop() else [])
}
