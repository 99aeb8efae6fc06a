// Keeps the low points of idle buckets, packed into about a fifth of the space. A bucket with a
// small guarantee has one for each grant of its last episode, and any of those may yet be refunded.
//
// It seldom allocates, since each thread that does holds on to memory of its own.

import ./bucket { Bucket, Low, Micros }

// Where a bucket's low points are kept. For proofs, it has the blocks that they're in.
pub type Shelf { first: u32, pub readonly size: u16, route: ProofOnly<List<u32>> = proof_only([]) }

// Tells one bucket's blocks from another's, in proofs.
pub type Owner = ProofOnly<Int>

const nobody = -1

const block_size = 28

// The most lists that are kept for their memory.
const max_spares = 1024

// `behind` is how many blocks follow it in its chain.
data Block { bytes: [u8; block_size], next: u32, owner: Owner, behind: ProofOnly<Int> }

pub type Attic {
  blocks: List<Block> = [],
  // The blocks that aren't in use are a chain too.
  first_free: u32 = 0,
  free_count: Size = 0,
  free: ProofOnly<List<u32>> = proof_only([]),
  spares: List<List<Low>> = [],
  scratch: List<u8> = [],
}
  claim @free.size == @free_count and is_chain(@blocks, nobody, @first_free, @free)

pub fn Attic.new() -> Attic { Attic {} }

pub fn Shelf.empty() -> Shelf { Shelf { first: 0, size: 0 } }

// Until it's brought back, the bucket mustn't be given a grant or a refund.
pub fn Attic.put_away(edit self, edit bucket: Bucket, now: Micros, owner: Owner) -> Shelf {
  proved require not bucket.is_packed() and owner >= 0
  claim @holds(owner, result, bucket.packing())
  claim bucket.is_level_with(old bucket)
  claim bucket.history() == (old bucket).history() or bucket.debt_by(now) == 0
  claim @keeps_others(old self, owner)

  var bytes = replace(edit @scratch, [])
  bytes.clear()
  if bucket.pack(now, edit bytes) is some(spare) and @spares.size < max_spares {
    @spares.push(spare)
  }

  // The chain is made from its end.
  var shelf = Shelf { first: 0, size: u16(bytes.size) }
  count = bytes.size.ceil_div(block_size)
  for n in reverse 0..count {
    invariant shelf.size == bytes.size and shelf.route.size == count - n
    invariant is_chain(@blocks, owner, shelf.first, shelf.route)
    invariant has_pieces(@blocks, shelf.route, bytes)

    piece = bytes[n * block_size..].first_items(block_size)
    var block = Block {
      bytes: [0; block_size],
      next: shelf.first,
      owner,
      behind: proof_only(count - 1 - n),
    }

    block.bytes[..piece.size].copy_from(piece)
    if @free_count == 0 {
      shelf.first = u32(@blocks.size)
      @blocks.push(block)
    } else {
      shelf.first = @first_free
      @first_free = replace(edit @blocks[shelf.first], block).next
      @free_count -= 1
      @free = proof_only(@free[..@free_count])
    }

    shelf.route = proof_only(shelf.route + [shelf.first])
  }

  @scratch = bytes
  shelf
}

pub fn Attic.bring_back(edit self, edit bucket: Bucket, shelf: Shelf, owner: Owner) {
  proved require @holds(owner, shelf, bucket.packing()) and owner >= 0
  claim not bucket.is_packed() and bucket.is_level_with(old bucket)
  claim bucket.history() == (old bucket).history()
  claim @keeps_others(old self, owner)

  var bytes = replace(edit @scratch, []), at = shelf.first
  bytes.clear()
  spec all = bucket.packing()
  count = shelf.size.ceil_div(block_size)
  for n in 0..count {
    invariant bytes == all[..min(n * block_size, all.size)]
    invariant is_chain(@blocks, owner, at, shelf.route[..count - n])

    edit block = @blocks[at]
    bytes.extend(block.bytes.first_items(shelf.size - bytes.size))
    next = replace(edit block.next, @first_free)
    block.owner = proof_only(nobody)
    block.behind = proof_only(@free_count)
    @free = proof_only(@free + [at])
    @first_free = at
    @free_count += 1
    at = next
  }

  bucket.unpack(bytes, @spares.pop() else [])
  @scratch = bytes
}

pub spec fn Shelf.is_empty(self) -> Bool { @size == 0 and @route.is_empty() }

// Whether a shelf has these bytes.
pub spec fn Attic.holds(self, owner: Int, shelf: Shelf, bytes: [u8]) -> Bool {
  shelf.size == bytes.size
    and shelf.route.size == bytes.size.ceil_div(block_size)
    and is_chain(@blocks, owner, shelf.first, shelf.route)
    and has_pieces(@blocks, shelf.route, bytes)
}

// Whether every block in use is as it was before, apart from one owner's.
pub spec fn Attic.keeps_others(self, before: Attic, owner: Int) -> Bool {
  before.blocks.size <= @blocks.size and every at, block in before.blocks {
    block.owner == nobody or block.owner == owner or identical(@blocks[at], block)
  }
}

// `route` lists a chain's blocks from its end.
spec fn is_chain(blocks: [Block], owner: Int, first: u32, route: [u32]) -> Bool {
  (route.is_empty() or route[route.size - 1] == first) and every behind, at in route {
    at < blocks.size
      and blocks[at].owner == owner
      and blocks[at].behind == behind
      and (behind == 0 or blocks[at].next == route[behind - 1])
  }
}

// Whether these blocks have the last pieces of `bytes`.
spec fn has_pieces(blocks: [Block], route: [u32], bytes: [u8]) -> Bool {
  every behind, at in route {
    at < blocks.size
      and has_piece(blocks[at].bytes, bytes, bytes.size.ceil_div(block_size) - 1 - behind)
  }
}

spec fn has_piece(block: [u8; block_size], bytes: [u8], n: Int) -> Bool {
  (start, end) = (n * block_size, min((n + 1) * block_size, bytes.size))
  0 <= start < end and block[..end - start] == bytes[start..end]
}
