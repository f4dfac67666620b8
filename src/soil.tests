test "what the soil can't hold drains away" {
  soil = Soil.new(1000, 800).watered(500)
  expect soil.water_ml == 1000 and soil.drained_ml == 300
}

test "a liter gives 8,100 W of cooling for five minutes" {
  var soil = Soil.new(5000, 5000)
  expect soil.evaporate(8100.0) == 8100.0 and soil.water_ml == 4000
  expect soil.evaporate(0.0) == 0.0 and soil.water_ml == 4000
  expect soil.evaporate(2.0).is_near(2.0, 1e-12) and soil.water_ml == 3999
}

test "the last of the water gives only its own cooling, and then there's none" {
  var soil = Soil.new(5000, 500)
  expect soil.evaporate(8100.0) == 4050.0 and soil.water_ml == 0
  expect soil.evaporate(8100.0) == 0.0
}

test "pores begin to close when the soil is half empty" {
  wetness = [1000, 500, 125, 0].map(water_ml => Soil.new(1000, water_ml).wetness())
  expect wetness == [1.0, 1.0, 0.5, 0.0] and Soil.new(0, 0).wetness() == 0.0
}

test "dry soil gives no cooling, however little or much is wanted" {
  var soil = Soil.new(5000, 0)
  expect soil.evaporate(each(0.0, 1e-9, 1e300)) == 0.0 and soil.evaporated_ml == 0
}
