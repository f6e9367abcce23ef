// Keeps track of which quota covers each layer. Both are named by their positions.
import ./quotas { Piece }

pub type Seating {
  pub readonly pieces: [Piece],     // One for each layer.
  pub readonly homes: List<Size?>,  // For each layer, the quota that covers it.
  // For each quota, the layers that it covers. Layers with equal pieces can make the same
  // moves, so they're grouped, and only the last of each group is ever moved.
  members: List<Map<Piece, List<Size>>>,
}
  claim @homes.size == @pieces.size
  claim every home in @homes {
    if home is some(at) { at < @members.size }
  }
  claim every at in 0..@members.size { lists_members(@members[at], at, @pieces, @homes) }

spec fn group_of(groups: Map<Piece, List<Size>>, piece: Piece) -> [Size] {
  if groups.get(piece) is some(group) { group } else { [] }
}

// Each layer that the quota covers is in its own piece's group, once, and no other is.
spec fn lists_members(
  groups: Map<Piece, List<Size>>,
  at: Int,
  pieces: [Piece],
  homes: [Size?],
) -> Bool {
  groups.entry_list().sum(entry => entry.value.size) == seated(homes, at)
    and every piece: Piece, layer: Size {
      group_of(groups, piece).count_of(layer) == Int(
        layer < homes.size
          and layer < pieces.size
          and is_at(homes[layer], at)
          and pieces[layer] == piece
      )
    }
}

pub spec fn is_at(home: Size?, quota: Int) -> Bool { home is some(at) and at == quota }

pub spec fn seated(homes: [Size?], quota: Int) -> Int { homes.count(home => is_at(home, quota)) }

pub spec fn Seating.quota_count(self) -> Int { @members.size }

pub spec fn Seating.can_move(self, layer: Size) -> Bool {
  layer < @homes.size
    and if @homes[layer] is some(at) {
      group_of(@members[at], @pieces[layer]).last() == some(layer)
    } else {
      true
    }
}

pub fn Seating.new(pieces: [Piece], quota_count: Size) -> Seating {
  claim result.pieces == pieces and result.quota_count() == quota_count
  claim every home in result.homes { home is none }

  Seating {
    pieces,
    homes: List.filled(pieces.size, none),
    members: List.filled(quota_count, Map()),
  }
}

pub fn Seating.used(self, quota: Size) -> Int {
  proved require quota < @quota_count()
  claim never panics
  claim result == seated(@homes, quota)

  @members[quota].map((_, group) => group.size).sum()
}

// One layer of each piece that the quota covers.
pub fn Seating.movers(self, quota: Size) -> List<Size> {
  proved require quota < @quota_count()
  claim never panics
  claim every mover in result { @can_move(mover) and is_at(@homes[mover], quota) }
  claim every layer in 0..@homes.size {
    if is_at(@homes[layer], quota) {
      any mover in result { @pieces[mover] == @pieces[layer] }
    }
  }

  movers = @members[quota].filter_map((_, group) => group.last())
  prove every layer in 0..@homes.size {
    if is_at(@homes[layer], quota) {
      group_of(@members[quota], @pieces[layer]).last() is some(mover)
        and movers.has(mover)
        and @pieces[mover] == @pieces[layer]
    }
  } by {
    spec group = group_of(@members[quota], @pieces[layer])
    prove group.count_of(group[group.size - 1]) > 0
  }

  movers
}

// Returns the quota that the layer left, if it had one.
pub fn Seating.move(edit self, layer: Size, target: Size) -> Size? {
  proved require @can_move(layer) and target < @quota_count() and not is_at(@homes[layer], target)
  claim never panics
  claim result == (old @homes)[layer] and @homes == (old @homes).with_item_at(layer, some(target))
  claim @pieces == old @pieces and @quota_count() == (old self).quota_count()
  claim every other: Size {
    if (old self).can_move(other) and other != layer and not is_at(@homes[other], target) {
      @can_move(other)
    }
  }

  @members[target].get_or_insert(@pieces[layer], []).push(layer)
  source = try replace(edit @homes[layer], some(target))
  edit group = @members[source].get(@pieces[layer]) else panic("a covered layer is a member")
  _ = group.pop()
  source
}
