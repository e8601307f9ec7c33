// One stream of vehicles or of pedestrians, and the times that follow from its measurements.
import json { Json }

pub type Tenths = Decimal(1)

// The spec gives no ranges. These are far wider than any real junction needs.
pub type Metres = Tenths where 0.1 <= it <= 1000
pub type KmPerHour = Tenths where 1 <= it <= 200
pub type Lanes = Int where 1 <= it <= 100
pub type PerHour = Int where 0 <= it <= 100_000

// Stages and conflicts refer to a movement by this, so that renaming it changes nothing else.
pub type Id = Int

pub type Name = Text where not it.is_blank(), "can't be blank"

// `lane_flow` is how many leave one lane in an hour of green. A crossing's lane is a metre of its
// width.
pub table Kind | lane_flow: PerHour {
  vehicle      | 1800
  pedestrian   | 3600
}

pub data Movement is Json {
  id: Id,
  name: Name,
  kind: Kind,
  // From the stop line or the kerb until it's clear of everything that it crosses.
  metres: Metres,
  km_per_hour: KmPerHour,
  lanes: Lanes,
  arrivals_per_hour: PerHour,
}

const least_amber = 3

// Returns a movement with typical measurements, for the designer to correct.
pub fn Movement.new(id: Id, take name: Name, kind: Kind) -> Movement {
  claim result.id == id and result.name == name and result.kind == kind

  match kind {
    :vehicle => Movement {
      id,
      name,
      kind,
      metres: 20,
      km_per_hour: 40,
      lanes: 1,
      arrivals_per_hour: 300,
    }
    :pedestrian => Movement {
      id,
      name,
      kind,
      metres: 10,
      km_per_hour: 4,
      lanes: 2,
      arrivals_per_hour: 100,
    }
  }
}

// Whether this many seconds at the movement's speed cover its distance.
spec fn Movement.is_across_after(self, seconds: Int) -> Bool {
  seconds * @km_per_hour.units * 1000 >= @metres.units * 3600
}

// The time to cover the distance, rounded up. For a crossing, this is its walking time.
pub fn Movement.travel_seconds(self) -> Int {
  claim @is_across_after(result) and not @is_across_after(result - 1)
  claim 1 <= result <= 3600

  (@metres.units * 36).ceil_div(@km_per_hour.units * 10)
}

spec fn Movement.is_slow_enough_for(self, amber: Int) -> Bool {
  @km_per_hour.units <= (amber - 1) * 252
}

// A driver who's too close to stop gets a second to react, and the time to reach the line from the
// distance that braking at 3.5 m/s² takes. That's a second for each 25.2 km/h.
pub fn Movement.amber_seconds(self) -> Int {
  claim if @kind is :vehicle { 3 <= result <= 9 } else { result == 0 }
  claim if @kind is :vehicle {
    @is_slow_enough_for(result) and (result == 3 or not @is_slow_enough_for(result - 1))
  }

  match @kind {
    :vehicle => max(least_amber, 1 + @km_per_hour.units.ceil_div(252))
    :pedestrian => 0
  }
}

// How long everything that crosses this movement has to wait after its green.
pub fn Movement.clearance_seconds(self) -> Int {
  // Someone who enters at the very last moment still gets across.
  claim @is_across_after(result - @amber_seconds())
  claim 1 <= result <= 3609

  @amber_seconds() + @travel_seconds()
}

// How many can leave in an hour of unbroken green.
pub fn Movement.flow_per_hour(self) -> Int { @kind.lane_flow * @lanes }
