// Keeps track of which quota covers each piece, for search.stet. Both are named by their positions.
import ./quotas { Piece, PieceIndex, QuotaIndex }

pub type Seating {
  pub readonly pieces: [Piece],
  pub readonly homes: List<QuotaIndex?>,  // For each piece, the quota that covers it.
  // For each quota, the pieces that it covers. Equal pieces can make the same moves, so they're
  // grouped, and only the last of each group is ever moved.
  members: List<Map<Piece, List<PieceIndex>>>,
}
  claim @homes.size == @pieces.size
  claim every home in @homes {
    if home is some(at) { at < @members.size }
  }
  claim every at in 0..@members.size { lists_members(@members[at], at, @pieces, @homes) }

spec fn group_of(groups: Map<Piece, List<PieceIndex>>, piece: Piece) -> [PieceIndex] {
  if groups.get(piece) is some(group) { group } else { [] }
}

// Each piece that the quota covers is in the group of its equals, once, and no other is.
spec fn lists_members(
  groups: Map<Piece, List<PieceIndex>>,
  at: Int,
  pieces: [Piece],
  homes: [QuotaIndex?],
) -> Bool {
  groups.entry_list().sum(entry => entry.value.size) == seated(homes, at)
    and every piece: Piece, piece_index: PieceIndex {
      group_of(groups, piece).count_of(piece_index) == Int(
        piece_index < homes.size
          and piece_index < pieces.size
          and is_at(homes[piece_index], at)
          and pieces[piece_index] == piece
      )
    }
}

pub spec fn is_at(home: QuotaIndex?, quota_index: Int) -> Bool {
  home is some(at) and at == quota_index
}

pub spec fn seated(homes: [QuotaIndex?], quota_index: Int) -> Int {
  homes.count(home => is_at(home, quota_index))
}

pub spec fn Seating.quota_count(self) -> Int { @members.size }

pub spec fn Seating.can_move(self, piece_index: PieceIndex) -> Bool {
  piece_index < @homes.size
    and if @homes[piece_index] is some(at) {
      group_of(@members[at], @pieces[piece_index]).last() == some(piece_index)
    } else {
      true
    }
}

pub fn Seating.new(pieces: [Piece], quota_count: Size) -> Seating {
  claim result.pieces == pieces and result.quota_count() == quota_count
  claim every home in result.homes { home is none }

  Seating {
    pieces,
    homes: List.filled(pieces.size, none),
    members: List.filled(quota_count, Map()),
  }
}

pub fn Seating.used(self, quota_index: QuotaIndex) -> Int {
  proved require quota_index < @quota_count()
  claim never panics
  claim result == seated(@homes, quota_index)

  @members[quota_index].map((_, group) => group.size).sum()
}

// One from each group of equal pieces that the quota covers.
pub fn Seating.movers(self, quota_index: QuotaIndex) -> List<PieceIndex> {
  proved require quota_index < @quota_count()
  claim never panics
  claim every mover in result { @can_move(mover) and is_at(@homes[mover], quota_index) }
  claim every piece_index in 0..@homes.size {
    if is_at(@homes[piece_index], quota_index) {
      any mover in result { @pieces[mover] == @pieces[piece_index] }
    }
  }

  movers = @members[quota_index].filter_map((_, group) => group.last())
  prove every piece_index in 0..@homes.size {
    if is_at(@homes[piece_index], quota_index) {
      group_of(@members[quota_index], @pieces[piece_index]).last() is some(mover)
        and movers.has(mover)
        and @pieces[mover] == @pieces[piece_index]
    }
  } by {
    spec group = group_of(@members[quota_index], @pieces[piece_index])
    prove group.count_of(group[group.size - 1]) > 0
  }

  movers
}

// Returns the quota that the piece left, if it had one.
pub fn Seating.move(edit self, piece_index: PieceIndex, target: QuotaIndex) -> QuotaIndex? {
  proved require @can_move(piece_index)
    and target < @quota_count()
    and not is_at(@homes[piece_index], target)
  claim never panics
  claim result == (old @homes)[piece_index]
    and @homes == (old @homes).with_item_at(piece_index, some(target))
  claim @pieces == old @pieces and @quota_count() == (old self).quota_count()
  claim every other: PieceIndex {
    if (old self).can_move(other) and other != piece_index and not is_at(@homes[other], target) {
      @can_move(other)
    }
  }

  @members[target].get_or_insert(@pieces[piece_index], []).push(piece_index)
  source = try replace(edit @homes[piece_index], some(target))
  edit group = @members[source].get(@pieces[piece_index]) else panic("a covered piece is a member")
  _ = group.pop()
  source
}
