test "an area is plain digits, from 0 to 10^30" {
  zeros = "0".repeat(30)
  expect Area.read("0") == Area { units: 0 }
  expect Area.read(zeros + zeros + "50") == Area { units: 50 }
  expect Area.read("1" + zeros) == Area { units: max_units }
  expect Area.read("9".repeat(30)) == Area { units: max_units - 1 }
  expect Area.read("1{zeros[1..]}1") is none
  expect Area.read("1" + zeros + zeros) is none
  expect Area.read(each("", "+5", "-0", "4.5", "5.", "1e3", " 5", "5 ", "1_000", "0x10", "５"))
    is none
}

test "an area reads back from its text" (area: Area) { expect Area.read("{area}") == area }

test "half a unit makes a difference, however large the area" {
  units: Units = each(1, max_units)
  expect Area { units }.exceeds(2 * units - 1)
  expect not Area { units }.exceeds(2 * units)
}
