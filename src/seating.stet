// Keeps track of which allowance covers each layer. Both are named by their positions.
import ./menu { Decoration }

pub type Seating {
  pub readonly decorations: [Decoration],  // One for each layer.
  pub readonly homes: List<Size?>,         // For each layer, the allowance that covers it.
  // For each allowance, the layers that it covers. Layers of one decoration can make the same
  // moves, so they're grouped, and only the last of each group is ever moved.
  members: List<Map<Decoration, List<Size>>>,
}
  claim @homes.size == @decorations.size
  claim every home in @homes {
    if home is some(at) { at < @members.size }
  }
  claim every at in 0..@members.size { lists_members(@members[at], at, @decorations, @homes) }

spec fn group_of(groups: Map<Decoration, List<Size>>, decoration: Decoration) -> [Size] {
  if groups.get(decoration) is some(group) { group } else { [] }
}

// Each layer that the allowance covers is in its own decoration's group, once, and no other is.
spec fn lists_members(
  groups: Map<Decoration, List<Size>>,
  at: Int,
  decorations: [Decoration],
  homes: [Size?],
) -> Bool {
  groups.entry_list().sum(entry => entry.value.size) == seated(homes, at)
    and every decoration: Decoration, layer: Size {
      group_of(groups, decoration).count_of(layer) == Int(
        layer < homes.size
          and layer < decorations.size
          and is_at(homes[layer], at)
          and decorations[layer] == decoration
      )
    }
}

pub spec fn is_at(home: Size?, allowance: Int) -> Bool { home is some(at) and at == allowance }

pub spec fn seated(homes: [Size?], allowance: Int) -> Int {
  homes.count(home => is_at(home, allowance))
}

pub spec fn Seating.allowance_count(self) -> Int { @members.size }

pub spec fn Seating.can_move(self, layer: Size) -> Bool {
  layer < @homes.size
    and if @homes[layer] is some(at) {
      group_of(@members[at], @decorations[layer]).last() == some(layer)
    } else {
      true
    }
}

pub fn Seating.new(decorations: [Decoration], allowance_count: Size) -> Seating {
  claim result.decorations == decorations and result.allowance_count() == allowance_count
  claim every home in result.homes { home is none }

  Seating {
    decorations,
    homes: List.filled(decorations.size, none),
    members: List.filled(allowance_count, Map()),
  }
}

pub fn Seating.used(self, allowance: Size) -> Int {
  proved require allowance < @allowance_count()
  claim never panics
  claim result == seated(@homes, allowance)

  @members[allowance].map((_, group) => group.size).sum()
}

// One layer of each decoration that the allowance covers.
pub fn Seating.movers(self, allowance: Size) -> List<Size> {
  proved require allowance < @allowance_count()
  claim never panics
  claim every mover in result { @can_move(mover) and is_at(@homes[mover], allowance) }
  claim every layer in 0..@homes.size {
    if is_at(@homes[layer], allowance) {
      any mover in result { @decorations[mover] == @decorations[layer] }
    }
  }

  movers = @members[allowance].filter_map((_, group) => group.last())
  prove every layer in 0..@homes.size {
    if is_at(@homes[layer], allowance) {
      group_of(@members[allowance], @decorations[layer]).last() is some(mover)
        and movers.has(mover)
        and @decorations[mover] == @decorations[layer]
    }
  } by {
    spec group = group_of(@members[allowance], @decorations[layer])
    prove group.count_of(group[group.size - 1]) > 0
  }

  movers
}

// Returns the allowance that the layer left, if it had one.
pub fn Seating.move(edit self, layer: Size, target: Size) -> Size? {
  proved require @can_move(layer)
    and target < @allowance_count()
    and not is_at(@homes[layer], target)
  claim never panics
  claim result == (old @homes)[layer] and @homes == (old @homes).with_item_at(layer, some(target))
  claim @decorations == old @decorations and @allowance_count() == (old self).allowance_count()
  claim every other: Size {
    if (old self).can_move(other) and other != layer and not is_at(@homes[other], target) {
      @can_move(other)
    }
  }

  @members[target].get_or_insert(@decorations[layer], []).push(layer)
  source = try replace(edit @homes[layer], some(target))
  edit group = @members[source].get(@decorations[layer]) else panic("a covered layer is a member")
  _ = group.pop()
  source
}
