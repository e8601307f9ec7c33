fn car(metres: Metres, km_per_hour: KmPerHour) -> Movement {
  Movement { ..Movement(1, "Car", :vehicle), metres, km_per_hour }
}

test "amber is longer for faster traffic" {
  expect car(20, 1).amber_seconds() == 3
  expect car(20, 50).amber_seconds() == 3
  expect car(20, 60).amber_seconds() == 4
  expect car(20, 80).amber_seconds() == 5
  expect car(20, 200).amber_seconds() == 9
}

test "a vehicle clears in its amber and its travel time, rounded up" {
  expect car(20, 36).clearance_seconds() == 3 + 2
  expect car(20.1, 36).clearance_seconds() == 3 + 3
  expect car(0.1, 200).clearance_seconds() == 9 + 1
  expect car(1000, 1).clearance_seconds() == 3 + 3600
}

test "a crossing has no amber, and clears in its walking time" {
  crossing = Movement(1, "Crossing", :pedestrian)
  expect crossing.travel_seconds() == 9 and crossing.clearance_seconds() == 9
}

test "each lane adds to the flow" {
  expect Movement { ..car(20, 40), lanes: 3 }.flow_per_hour() == 5400
}
