fn bands_from(text: Str) -> Bands { Bands.read(text) else panic("the test's limits are valid") }

test "a depth on a limit is in the deeper band" {
  bands = bands_from("0.1,0.5,2")
  expect bands.band_of(0.099) is none
  expect bands.band_of(0.1) == 0
  expect bands.band_of(0.499) == 0
  expect bands.band_of(0.5) == 1
  expect bands.band_of(2.0) == 2
  expect bands.band_of(1e300) == 2
}

test "ground with no water is dry, even if the first limit is 0" {
  bands = Bands.whole_flood()
  expect bands.band_of(each(0.0, -0.0, -9999.0)) is none
  expect bands.band_of(1e-300) == 0
}

test "limits have to be rising depths" {
  expect Bands.read(each("", "1,", "1,1", "2,1", "-1,2", "deep", "nan", "1,inf", "1e999")) is none
  expect "{bands_from("0, 0.50,1e1")}" == "0,0.5,10"
  expect bands_from("1,1e9,1e300").limits == [1.0, 1e9, 1e300]
}

test "levels agree with bands" (depth: Depth) {
  bands = bands_from(each("0", "0,1", "0.1,0.5,2"))
  depths: [F64; 8] = [depth, 0.0, -0.0, 0.1, 0.499, 0.5, 1.0, 2.0]
  for k, level in bands.levels_of(depths) {
    expect level == (bands.band_of(depths[k]).map(band => band + 1) else 0)
  }
}
