import /test/samples { lights }

test "the check refuses a shared green, and a green that comes too soon" {
  expect is_clear(lights("GG......"), lights("....GG.."), 2)
  expect not is_clear(lights("GG......"), lights("....GG.."), 3)
  expect not is_clear(lights("GGG....."), lights(".G......"), 0)
}

test "the check looks past the end of the cycle" {
  expect is_clear(lights("....GGA."), lights("GG......"), 2)
  expect not is_clear(lights("....GGA."), lights("GG......"), 3)
}

test "the check refuses a short green, also over the end of the cycle" {
  shown = lights("G.GGG.G")
  expect has_lasting_greens(shown, 2) and not has_lasting_greens(shown, 3)
}
