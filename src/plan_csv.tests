import /test/samples { junction_of, schedule_of }

test "the simulator gets a row for each second" {
  var junction = junction_of([:vehicle, :vehicle], [(1, 2)], [(2, [1]), (1, [2])])
  junction.replace_movement(1, Movement { ..junction.movements[1], name: "Left, then on" })
  expect to_csv(schedule_of(junction)) == """
    second,stage,M1,"Left, then on"
    0,1,green,red
    1,1,green,red
    2,1>2,amber,red
    3,1>2,amber,red
    4,1>2,amber,red
    5,1>2,red,red
    6,1>2,red,red
    7,2,red,green
    8,2>1,red,amber
    9,2>1,red,amber
    10,2>1,red,amber
    11,2>1,red,red
    12,2>1,red,red

    """
}
