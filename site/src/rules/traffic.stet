// Says of each stretch of aisle whether a car can get to it, and get away again.
import ./plan { Plan }
import ./roads/legs { Leg }
import ./roads/roads { Roads }
import ./routes { Routes, has_every_way_in, has_every_way_out, is_way_in, is_way_out }

pub type Passage = flowing | trap | unreached | blocked | outside

pub type Traffic {
  pub readonly roads: Roads,
  pub readonly ways_in: Routes,
  pub readonly ways_out: Routes,
}
  claim every stop, route in @ways_in { is_way_in(@roads.links, @roads.entrances, stop, route) }
  claim every stop, route in @ways_out { is_way_out(@roads.links, @roads.exits, stop, route) }
  claim has_every_way_in(@roads.links, @roads.entrances, @ways_in)
  claim has_every_way_out(@roads.links, @roads.exits, @ways_out)

pub fn Traffic.new(plan: Plan) -> Traffic {
  network = Roads(plan)
  ways_in = routes.ways_in(network.links, network.entrances)
  ways_out = routes.ways_out(network.links, network.exits)
  Traffic { roads: network, ways_in, ways_out }
}

pub spec fn can_be_entered(network: Roads, leg: Leg) -> Bool {
  leg.surface == :open and any route: List<routes.Stop> {
    is_way_in(network.links, network.entrances, leg.entry(), route)
  }
}

pub spec fn can_be_left(network: Roads, leg: Leg) -> Bool {
  any route: List<routes.Stop> {
    is_way_out(network.links, network.exits, leg.outlet(), route)
  }
}

pub fn Traffic.passage(self, leg: Leg) -> Passage {
  claim (result == :flowing) == (can_be_entered(@roads, leg) and can_be_left(@roads, leg))
  claim (result == :trap) == (can_be_entered(@roads, leg) and not can_be_left(@roads, leg))
  claim (result == :outside) == (leg.surface == :outside)

  match leg.surface {
    :blocked => :blocked
    :outside => :outside
    :open if not @ways_in.has(leg.entry()) => :unreached
    :open if not @ways_out.has(leg.outlet()) => :trap
    :open => :flowing
  }
}
