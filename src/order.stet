// What a customer asks for, finger by finger. Every name in it refers to the menu.
import json { Json }

pub type Side = left | right
pub type Finger = thumb | index | middle | ring | little

pub data Nail {
  layers: List<Text> = [],  // From the bottom up. Three stones are three layers.
}

pub data Hand {
  thumb: Nail = Nail {},
  index: Nail = Nail {},
  middle: Nail = Nail {},
  ring: Nail = Nail {},
  little: Nail = Nail {},
}

pub data Order { left: Hand = Hand {}, right: Hand = Hand {}, first_visit: Bool = false }

pub Order is Json

// A hand with the same thing on every finger.
pub fn Hand.all(nail: Nail) -> Hand {
  Hand { thumb: nail, index: nail, middle: nail, ring: nail, little: nail }
}

// One thing to do to one nail.
pub data Request { side: Side, finger: Finger, name: Text }

// Lists what `names` finds on each nail, from the left thumb to the right little finger.
pub fn Order.requests(self, names: fn(Nail) -> List<Text>) -> List<Request> {
  @left.requests(:left, names) + @right.requests(:right, names)
}

fn Hand.requests(self, side: Side, names: fn(Nail) -> List<Text>) -> List<Request> {
  requests_on(side, :thumb, names(@thumb))
    + requests_on(side, :index, names(@index))
    + requests_on(side, :middle, names(@middle))
    + requests_on(side, :ring, names(@ring))
    + requests_on(side, :little, names(@little))
}

fn requests_on(side: Side, finger: Finger, names: [Text]) -> List<Request> {
  names.map(name => Request { side, finger, name })
}
