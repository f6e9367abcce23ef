// What a customer asks for, finger by finger. Every name in it refers to the menu.
import json { Json }
import ./menu { Minutes }

pub type Side = left | right
pub type Finger = thumb | index | middle | ring | little

// One of the ten nails.
pub data NailId { side: Side, finger: Finger }

pub fn NailId.position(self) -> Int { 5 * Int(@side) + Int(@finger) }

pub spec fn NailId.is_before(self, other: NailId) -> Bool {
  if @side == other.side { Int(@finger) < Int(other.finger) } else { @side == :left }
}

// The nails are listed once each, in the receipt's order.
pub spec fn are_in_order(nails: [NailId]) -> Bool {
  every j in 0..nails.size {
    every i in 0..j { nails[i].is_before(nails[j]) }
  }
}

// From the left thumb to the right little finger.
pub const all_nails: List<NailId> =
  Side.all.flat_map(side => Finger.all.map(finger => NailId { side, finger }))

pub data Nail {
  layers: List<Text> = [],  // From the bottom up. Three stones are three layers.
  existing: Text? = none,   // What's on the nail now, as the name of its removal.
  damage: Text? = none,     // What's wrong with the nail, as the name of its repair.
  extension: Text? = none,
}

pub data Hand {
  thumb: Nail = Nail {},
  index: Nail = Nail {},
  middle: Nail = Nail {},
  ring: Nail = Nail {},
  little: Nail = Nail {},
}

pub data Order {
  left: Hand = Hand {},
  right: Hand = Hand {},
  first_visit: Bool = false,
  artist: Text? = none,
  extra_minutes: Minutes = 0,
}

pub Order is Json

// A hand with the same thing on every finger.
pub fn Hand.all(nail: Nail) -> Hand {
  Hand { thumb: nail, index: nail, middle: nail, ring: nail, little: nail }
}

pub fn Order.with_hands_swapped(self) -> Order {
  claim result.left == @right and result.right == @left

  Order { ..self, left: @right, right: @left }
}

// One thing to do to one nail.
pub data Request { side: Side, finger: Finger, name: Text }

pub type Work = layers | removal | repair | extension

fn Nail.names(self, work: Work) -> List<Text> {
  claim result == @wanted(work)

  name = match work {
    :layers => return @layers
    :removal => @existing
    :repair => @damage
    :extension => @extension
  }

  if name is some(only) { [only] } else { [] }
}

// Lists one kind of work, from the left thumb to the right little finger.
pub fn Order.requests(self, work: Work) -> List<Request> {
  claim result.map(request => request.name) == @wanted(work)
  claim every side: Side, finger: Finger {
    names_at(result, side, finger) == @nail(side, finger).wanted(work)
  }

  @left.requests(:left, work) + @right.requests(:right, work)
}

fn Hand.requests(self, side: Side, work: Work) -> List<Request> {
  claim result.map(request => request.name) == @wanted(work)
  claim every other: Side, finger: Finger {
    names_at(result, other, finger) == if other == side { @nail(finger).wanted(work) } else { [] }
  }

  @thumb.requests(side, :thumb, work)
    + @index.requests(side, :index, work)
    + @middle.requests(side, :middle, work)
    + @ring.requests(side, :ring, work)
    + @little.requests(side, :little, work)
}

fn Nail.requests(self, side: Side, finger: Finger, work: Work) -> List<Request> {
  claim result.map(request => request.name) == @wanted(work)
  claim every other_side: Side, other_finger: Finger {
    names_at(result, other_side, other_finger)
      == if other_side == side and other_finger == finger { @wanted(work) } else { [] }
  }

  @names(work).map(name => Request { side, finger, name })
}

pub spec fn Order.nail(self, side: Side, finger: Finger) -> Nail {
  if side == :left { @left.nail(finger) } else { @right.nail(finger) }
}

spec fn Hand.nail(self, finger: Finger) -> Nail {
  match finger {
    :thumb => @thumb
    :index => @index
    :middle => @middle
    :ring => @ring
    :little => @little
  }
}

pub spec fn Nail.wanted(self, work: Work) -> [Text] {
  match work {
    :layers => @layers
    :removal => if @existing is some(name) { [name] } else { [] }
    :repair => if @damage is some(name) { [name] } else { [] }
    :extension => if @extension is some(name) { [name] } else { [] }
  }
}

pub spec fn Hand.wanted(self, work: Work) -> [Text] {
  @thumb.wanted(work)
    + @index.wanted(work)
    + @middle.wanted(work)
    + @ring.wanted(work)
    + @little.wanted(work)
}

pub spec fn Order.wanted(self, work: Work) -> [Text] { @left.wanted(work) + @right.wanted(work) }

pub spec fn names_at(requests: [Request], side: Side, finger: Finger) -> [Text] {
  requests
    .filter(request => request.side == side and request.finger == finger)
    .map(request => request.name)
}
