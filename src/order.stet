// What a customer asks for, finger by finger. Every name in it refers to the menu.
import json { Json }
import ./menu { Minutes }

pub type Side = left | right
pub type Finger = thumb | index | middle | ring | little

pub data Nail {
  layers: List<Text> = [],  // From the bottom up. Three stones are three layers.
  existing: Text? = none,   // What's on the nail now, as the name of its removal.
  damage: Text? = none,     // What's wrong with the nail, as the name of its repair.
  extension: Text? = none,
}

pub data Hand {
  thumb: Nail = Nail {},
  index: Nail = Nail {},
  middle: Nail = Nail {},
  ring: Nail = Nail {},
  little: Nail = Nail {},
}

pub data Order {
  left: Hand = Hand {},
  right: Hand = Hand {},
  first_visit: Bool = false,
  artist: Text? = none,
  extra_minutes: Minutes = 0,
}

pub Order is Json

// A hand with the same thing on every finger.
pub fn Hand.all(nail: Nail) -> Hand {
  Hand { thumb: nail, index: nail, middle: nail, ring: nail, little: nail }
}

pub fn Order.with_hands_swapped(self) -> Order { Order { ..self, left: @right, right: @left } }

// One thing to do to one nail.
pub data Request { side: Side, finger: Finger, name: Text }

pub type Work = layers | removal | repair | extension

pub fn Nail.names(self, work: Work) -> List<Text> {
  name = match work {
    :layers => return @layers
    :removal => @existing
    :repair => @damage
    :extension => @extension
  }

  if name is some(only) { [only] } else { [] }
}

// Lists one kind of work, from the left thumb to the right little finger.
pub fn Order.requests(self, work: Work) -> List<Request> {
  @left.requests(:left, work) + @right.requests(:right, work)
}

fn Hand.requests(self, side: Side, work: Work) -> List<Request> {
  @thumb.requests(side, :thumb, work)
    + @index.requests(side, :index, work)
    + @middle.requests(side, :middle, work)
    + @ring.requests(side, :ring, work)
    + @little.requests(side, :little, work)
}

fn Nail.requests(self, side: Side, finger: Finger, work: Work) -> List<Request> {
  @names(work).map(name => Request { side, finger, name })
}
