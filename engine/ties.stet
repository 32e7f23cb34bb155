// Records which blocks are tied together, directly or through others. It's a union-find forest.

pub type BlockId = u32

pub type Ties {
  // Following these from any block of a group leads to its leader, which links to itself.
  links: List<BlockId>,
  // How many blocks each leader's group has. The other entries mean nothing.
  sizes: List<u32>,
  leaders: ProofOnly<List<BlockId>>,
}
  claim @leaders.size == @links.size and every id, link in @links {
    link < @links.size and @leaders[link] == @leaders[id] and (link != id or @leaders[id] == id)
  }

pub spec fn Ties.are_tied(self, a: Int, b: Int) -> Bool {
  0 <= a < @leaders.size and 0 <= b < @leaders.size and @leaders[a] == @leaders[b]
}

pub fn Ties.new(block_count: Size) -> Ties {
  claim every a: Int {
    every b: Int { result.are_tied(a, b) == (a == b and 0 <= a < block_count) }
  }

  links = List.filled_by(block_count, id => u32(id))
  Ties { links, sizes: List.filled(block_count, u32(1)), leaders: proof_only(links) }
}

// Two blocks are tied just if they have the same leader.
pub inline fn Ties.leader_of(self, id: BlockId) -> BlockId {
  require id < @links.size
  claim result < @links.size and result == @leaders[id] and @links[result] == result

  var at = id
  while @links[at] != at { at = @links[at] }

  at
}

pub inline fn Ties.tie(edit self, a: BlockId, b: BlockId) {
  // It joins the two blocks' groups. No group is split, and no other is joined.
  claim every x: Int {
    every y: Int {
      @are_tied(x, y)
        == ((old self).are_tied(x, y)
          or ((old self).are_tied(x, a) and (old self).are_tied(y, b))
          or ((old self).are_tied(x, b) and (old self).are_tied(y, a)))
    }
  }

  (first, second) = (@leader_of(a), @leader_of(b))
  if first == second { return }

  // The larger group keeps its leader, so a block's leader changes fewer than 32 times.
  (kept, other) = if @sizes[first] >= @sizes[second] { (first, second) } else { (second, first) }
  @sizes[kept] += @sizes[other]
  @links[other] = kept
  @leaders = proof_only(@leaders.map(leader => if leader == other { kept } else { leader }))
}
