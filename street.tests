import random
import ./plain/random_streets {
  add_shapes_beyond, random_section, random_section_with_gaps, random_setup, random_weather,
  step_or_dim,
}
import ./src/fixtures { Extras, at, awning, canyon, cluttered, hot_day, outline, tree, with_gaps }
import ./src/geometry { Coordinate }
import ./src/section { Awning, Cover, Layer, Material, Tree }

// A street that runs north on the equator, from midnight at the March equinox of 2027.
fn equator() -> Setup {
  Setup {
    site: Site { latitude: 0.0, longitude: 0.0, bearing: 0.0 },
    start_unix_seconds: 1_805_500_800,
    start_temperature: 33.0,
    street_wind_share: 0.5,
    patch_mm: 2500,
    band_limits: [27.0, 32.0, 41.0, 54.0],
  }
}

fn weather_at(hour: Size) -> Weather {
  if 6 <= hour % 24 < 18 { return hot_day() }
  Weather { ..hot_day(), air_temperature: 28.0, direct_normal: 0.0, diffuse_horizontal: 0.0 }
}

fn Simulation.run(edit self, hours: Size) -> List<Hour> {
  var results = List<Hour>()
  for _ in 0..hours { results.push(@step(weather_at(@hours), [])) }
  results
}

fn first_day(section: Section) -> List<Hour> {
  var simulation = Simulation.new(section, equator())
  simulation.run(24)
}

fn with_tree(water_ml: Int) -> Section {
  Section { ..canyon(), trees: [tree(at(2500, 3000), at(7500, 8000), water_ml)] }
}

// The gap spans 29.3 degrees on each side of the zenith, and the sun is highest at 12:07:30.
test "the sun is on a spot from 10:10 to 14:05" {
  day = first_day(canyon())
  minutes = day.map(hour => hour.spots[0].sunny_minutes)
  expect minutes[10..15] == [50, 60, 60, 60, 5] and minutes.sum() == 235

  for index, hour in day {
    expect (hour.spots[0].conditions.exposure.direct_sun > 0.0) == (10 <= index < 15)
    expect hour.is_day == (6 <= index <= 18)
  }
}

// At the North Pole on 21 June the sun stays 23.44 degrees up, so thin paving settles at a
// temperature t that can be worked out by hand, with no steps, patches or cells.
//   Sunlight on the ground   900 sin 23.44 + 100 = 457.95
//   The air, a               12 (t - a) = 290 (a - 30)
//   The paving               0.75 * 457.95 + 0.9 (380 - sigma t^4) = 12 (t - a) + 5 (t - 20)
// That gives t = 39.10 and a = 30.36, and the ground sends up 523.13 W/m2 of infrared.
test "open ground under a steady sun gives the hour that was worked out by hand" {
  var section = outline([at(-500_000, 0), at(500_000, 0)])
  layer = Layer { thickness_mm: 20, conductivity: 0.1, heat_capacity: 1e5 }
  section.materials[0] = Material {
    albedo: 0.25,
    emissivity: 0.9,
    layers: [layer],
    back_temperature: 20.0,
  }

  section.spots = [at(0, 1100)]
  setup = Setup {
    ..equator(),
    site: Site { latitude: 90.0, longitude: 0.0, bearing: 0.0 },
    start_unix_seconds: 1_813_579_200,
    street_wind_share: 0.4,
    patch_mm: 1_000_000,
  }

  weather = Weather {
    air_temperature: 30.0,
    relative_humidity: 40.0,
    wind_speed: 5.0,
    direct_normal: 900.0,
    diffuse_horizontal: 100.0,
    sky_infrared: 380.0,
  }

  var simulation = Simulation.new(section, setup)
  _ = simulation.step(weather, [])
  hour = simulation.step(weather, [])

  // The beam lights 0.2832 of the body, and the sky and the ground each fill half of its view.
  (reading, exposure) = (hour.spots[0], hour.spots[0].conditions.exposure)
  expect exposure.direct_sun.is_near(0.7 * 0.28324 * 900.0, 0.02)
  expect exposure.sun.is_near(178.44 + 0.7 * 100.0 / 2.0, 0.02)
  expect exposure.reflections.is_near(0.7 * 0.25 * 457.95 / 2.0, 0.02)
  expect exposure.warm_surfaces.is_near(0.97 * (380.0 + 523.13) / 2.0, 0.02)
  expect reading.conditions.air_temperature.is_near(30.36, 0.01)
  expect reading.conditions.radiant_temperature.is_near(61.70, 0.01)

  // There are 16.93 hPa of vapor, 2 m/s of wind, and 224.78 W/m2 more than in a room at 30.36 C.
  feels_like = 30.36 + 0.348 * 16.93 - 0.7 * 2.0 + 0.7 * 224.78 / 12.0 - 4.25
  expect reading.conditions.feels_like.is_near(feels_like, 0.01)
  expect reading.sunny_minutes == 60 and reading.band == 3

  // The ground is 1,000 m wide.
  expect hour.budget.sunlight_in.is_near(457_950.0, 50.0)
  expect hour.budget.sunlight_out.is_near(0.25 * 457_950.0, 50.0)
  expect hour.budget.infrared_out.is_near(523_130.0 - 380_000.0, 50.0)
  expect hour.budget.carried_off_by_air.is_near(12_000.0 * (39.10 - 30.36), 50.0)
  expect hour.budget.passed_behind.is_near(5000.0 * (39.10 - 20.0), 50.0)
  expect hour.budget.stored.abs() < 50.0
}

test "an awning over the east half of the street takes the morning's sun" {
  day = first_day(Section { ..canyon(), awnings: [awning(at(5000, 4000), at(10_000, 4000))] })
  minutes = day.map(hour => hour.spots[0].sunny_minutes)
  expect minutes[10..12] == [0, 0] and minutes[13] == 60
}

test "no sun reaches a crown through the back of the wall that it touches" {
  planted = tree(at(each(0, -1000), 3000), at(4000, 8000))
  bare = first_day(canyon())
  for index, hour in first_day(Section { ..canyon(), trees: [planted] }) {
    expect hour.budget.sunlight_in.is_near(bare[index].budget.sunlight_in, 1e-3)
  }
}

type Backing = left_wall | road | right_wall | crown_top | crown_bottom

// The canyon's tree is 3 m to 8 m up.
fn Backing.point(self, along_mm: Int, away_mm: Int) -> Point {
  match self {
    :left_wall => at(away_mm, along_mm)
    :road => at(along_mm, away_mm)
    :right_wall => at(10_000 - away_mm, along_mm)
    :crown_top => at(along_mm, 8000 + away_mm)
    :crown_bottom => at(along_mm, 3000 - away_mm)
  }
}

type Reach = Int where 1000 <= it <= 4500

// A cloth, or a hedge 400 mm thick, which lies along something.
data Lining { backing: Backing, is_hedge: Bool, cover: Cover, before_mm: Reach, after_mm: Reach }

// The hour before noon, when the lining is this far from its backing.
fn Lining.hour(self, gap_mm: Int) -> Hour {
  var section = with_tree(500_000)
  from = @backing.point(5000 - @before_mm, gap_mm)
  if @is_hedge {
    hedge = tree(from, @backing.point(5000 + @after_mm, gap_mm + 400))
    section.trees.push(Tree { ..hedge, foliage: @cover })
  } else {
    cloth = awning(from, @backing.point(5000 + @after_mm, gap_mm))
    section.awnings.push(Awning { ..cloth, cloth: @cover })
  }

  start_unix_seconds = equator().start_unix_seconds + 10 * 3600
  var simulation = Simulation.new(section, Setup { ..equator(), start_unix_seconds })
  _ = simulation.step(hot_day(), [])
  simulation.step(hot_day(), [])
}

test "a shape that touches another acts as it does from a millimeter away" (
  lining: Lining,
  overlaps: Bool,
) {
  // A cloth that's sunk into something is out of sight, but a hedge is still there.
  (touching, apart) =
    (lining.hour(if lining.is_hedge and overlaps { -1 } else { 0 }), lining.hour(1))

  // About 8,500 W of sunlight come in for each meter of street.
  expect touching.budget.sunlight_out.is_near(apart.budget.sunlight_out, 10.0)
  expect touching.budget.infrared_out.is_near(apart.budget.infrared_out, 10.0)
  expect touching.budget.stored.is_near(apart.budget.stored, 10.0)
  expect touching.budget.evaporation.is_near(apart.budget.evaporation, 10.0)

  // A spot has 720 lines of sight, each worth up to 1 W/m2, and each end can move across one.
  (found, wanted) = (touching.spots[0].conditions, apart.spots[0].conditions)
  expect found.exposure.reflections.is_near(wanted.exposure.reflections, 2.0)
  expect found.exposure.warm_surfaces.is_near(wanted.exposure.warm_surfaces, 2.0)
  expect found.air_temperature.is_near(wanted.air_temperature, 0.01)
}

test "a tree dries its soil, stops cooling, and starts again when it's watered" {
  var simulation = Simulation.new(with_tree(30_000), equator())
  hours = simulation.run(36)
  expect hours[..6].all(hour => hour.trees[0].evaporated_ml == 0)
  expect hours[7].trees[0].cooling_watts > 2000.0
  expect hours[7].budget.evaporation.is_near(hours[7].trees[0].cooling_watts / 5.0, 1e-6)
  expect hours.sum(hour => hour.trees[0].evaporated_ml) == 30_000
  expect hours[35].trees[0].cooling_watts == 0.0 and hours[35].spots[0].sunny_minutes == 0

  watered = simulation.step(hot_day(), [100_000]).trees[0]
  expect watered.cooling_watts > 3000.0
  expect watered.leaf_temperature < hours[35].trees[0].leaf_temperature - 1.0
}

test "water cools only the tree that it's given to" {
  section = Section {
    ..canyon(),
    awnings: [awning(at(0, 2500), at(2000, 2500))],
    trees: [tree(at(1000, 7000), at(4000, 10_000), 0), tree(at(6000, 7000), at(9000, 10_000), 0)],
  }

  (wet, dry) = each((0, 1), (1, 0))
  var simulation = Simulation.new(section, equator()), watering_ml = [0, 0]
  _ = simulation.run(12)
  watering_ml[wet] = 400_000
  trees = simulation.step(hot_day(), watering_ml).trees
  expect trees[wet].cooling_watts > 0.0 and trees[dry].cooling_watts == 0.0
  expect trees[wet].leaf_temperature < trees[dry].leaf_temperature - 2.0
}

test "in any street, a dry tree shades as a wet one does, and is as warm as one with shut pores" (
  seed: u64,
) {
  var rng = random.new(seed)
  var section = random_section(edit rng)
  while section.trees.is_empty() { section = random_section(edit rng) }
  (setup, chosen) = (random_setup(edit rng), rng.below(section.trees.size))

  section.trees[chosen].soil_water_ml = 0
  var dry = Simulation.new(section, setup)
  section.trees[chosen].soil_water_ml = section.trees[chosen].soil_capacity_ml
  var wet = Simulation.new(section, setup)
  section.trees[chosen].stomatal_conductance = 0.0
  var shut = Simulation.new(section, setup)

  for _ in 0..3 {
    weather = random_weather(edit rng)
    hour = step_or_dim(edit dry, weather).hour
    wet_hour = step_or_dim(edit wet, weather).hour
    shut_hour = step_or_dim(edit shut, weather).hour
    expect hour.spots == shut_hour.spots and hour.budget == shut_hour.budget
    expect hour.trees[chosen].leaf_temperature == shut_hour.trees[chosen].leaf_temperature
    expect hour.budget.sunlight_out == wet_hour.budget.sunlight_out
    for spot, reading in hour.spots {
      (found, wanted) = (reading.conditions.exposure, wet_hour.spots[spot].conditions.exposure)
      expect (found.sun, found.reflections) == (wanted.sun, wanted.reflections)
    }
  }
}

test "each hour's energy budget closes, and what's in transit is small and comes back" {
  var simulation = Simulation.new(with_tree(500_000), equator())
  budgets = simulation.run(72).map(hour => hour.budget)
  for budget in budgets {
    sent_back = budget.sunlight_out + budget.infrared_out + budget.carried_off_by_air
    kept = budget.evaporation + budget.stored + budget.passed_behind
    expect budget.sunlight_in.is_near(sent_back + kept + budget.in_transit, 1e-5)
  }

  sunlight = budgets[48..].sum(budget => budget.sunlight_in)
  expect sunlight > 50_000.0 and budgets.all(budget => budget.in_transit.abs() < 200.0)
  expect budgets[48..].sum(budget => budget.in_transit).abs() < 0.001 * sunlight
}

// Weather at the ends of its ranges.
fn wild_weather(dice: u8) -> Weather {
  Weather {
    air_temperature: if (dice & 1) == 0 { -100.0 } else { 70.0 },
    relative_humidity: if (dice & 2) == 0 { 0.0 } else { 100.0 },
    wind_speed: if (dice & 4) == 0 { 0.0 } else { 120.0 },
    direct_normal: if (dice & 8) == 0 { 0.0 } else { 1500.0 },
    diffuse_horizontal: if (dice & 16) == 0 { 0.0 } else { 1500.0 },
    sky_infrared: if (dice & 32) == 0 { 0.0 } else { 1500.0 },
  }
}

// The cluttered street, without the shapes that are refused for being buried.
fn unburied(extras: Extras) -> Section {
  cluttered(extras.filter(extra => check_section(cluttered([extra])) succeeds))
}

test "any materials in any weather give parts that add up" (
  extras: Extras,
  cover: Cover,
  layer: Layer,
  site: Site,
  dice: [u8; 4],
) {
  var section = unburied(extras)
  section.materials[0] = Material {
    albedo: cover.albedo,
    emissivity: cover.emissivity,
    layers: [layer],
    back_temperature: none,
  }

  for edit each in section.awnings { each.cloth = cover }
  for edit each in section.trees { each.foliage = cover }

  var simulation = Simulation.new(section, Setup { ..equator(), site, patch_mm: 20_000 })
  for roll in dice {
    exposure = step_or_dim(edit simulation, wild_weather(roll)).hour.spots[0].conditions.exposure
    expect exposure.total == exposure.sun + exposure.reflections + exposure.warm_surfaces
    expect 0.0 <= exposure.direct_sun <= exposure.sun and exposure.reflections >= 0.0
    expect 0.0 <= exposure.sky_infrared <= exposure.warm_surfaces < 10_000.0
  }
}

test "any materials and trees in any weather keep the energy's books" (
  extras: Extras,
  wall: Material,
  kind: Tree,
  length_mm: Length?,
  position_mm: Coordinate,
  setup: Setup,
  dice: [u8; 6],
  has_shapes_outside: Bool,
) {
  var section = unburied(extras)
  if has_shapes_outside {
    section.trees.push(tree(at(10_001, 8000), at(13_000, 11_000)))
    section.awnings.push(awning(at(-3000, 14_000), at(-500, 13_000)))
  }

  section.trees.push(tree(at(3000, 5000), at(6000, 8000)))
  section.materials[0] = wall
  for edit each in section.awnings { each.cloth = kind.foliage }
  for edit each in section.trees {
    each = Tree { ..kind, crown: each.crown, length_mm, position_mm }
  }

  var simulation = Simulation.new(section, Setup { ..setup, patch_mm: 20_000, band_limits: [] })
  for roll in dice {
    watering_ml = section.trees.map(_ => Int(roll / 64).pow(20))
    hour = step_or_dim(edit simulation, wild_weather(roll), watering_ml).hour
    b = hour.budget
    flows = [
      b.sunlight_out,
      b.infrared_out,
      b.carried_off_by_air,
      b.evaporation,
      b.stored,
      b.passed_behind,
      b.in_transit,
    ]
    slack = 1e-3 + 1e-6 * flows.sum(flow => flow.abs())
    expect b.sunlight_in.is_near(flows.sum(), slack)
    expect 0.0 <= b.sunlight_out <= b.sunlight_in
    expect b.evaporation.is_near(
      hour.trees.sum(each => each.cooling_watts) / kind.spacing_meters(),
      slack,
    )
    for each in hour.trees {
      expect 0.0 <= each.cooling_watts * 3600.0 <= 2430.001 * F64(each.evaporated_ml)
      expect each.leaf_temperature > -273.15
    }
  }
}

test "in any street, moving everything, and each row by whole spacings, changes no number" (
  seed: u64,
) {
  var rng = random.new(seed)
  (section, setup) = (random_section_with_gaps(edit rng), random_setup(edit rng))
  var moved = copy section
  distance_mm = rng.below(8_000_000) - 4_000_000
  for edit position_mm in moved.spot_positions_mm { position_mm += distance_mm }
  for edit row in moved.trees {
    row.position_mm += distance_mm + (rng.below(800) - 400) * row.spacing_mm
  }

  var before = Simulation.new(section, setup), after = Simulation.new(moved, setup)
  for _ in 0..12 {
    weather = random_weather(edit rng)
    expect step_or_dim(edit before, weather).hour == step_or_dim(edit after, weather).hour
  }
}

test "in any street, whatever is drawn far outside it changes nothing at a spot" (
  seed: u64,
  has_gaps: Bool,
) {
  var rng = random.new(seed)
  section = if has_gaps { random_section_with_gaps(edit rng) } else { random_section(edit rng) }
  var wider = copy section
  add_shapes_beyond(edit rng, edit wider, 9_000_000)

  // Means along the street are sampled between the drawing's corners, and a wider one has others.
  slack = if has_gaps { 0.01 } else { 1e-6 }
  setup = random_setup(edit rng)
  var before = Simulation.new(section, setup), after = Simulation.new(wider, setup)
  for _ in 0..3 {
    // There's no beam, since a low enough sun casts a real shadow from any distance.
    weather = Weather { ..random_weather(edit rng), direct_normal: 0.0 }
    wanted = before.step(weather, []).spots
    for spot, reading in after.step(weather, []).spots {
      (a, b) = (reading.conditions, wanted[spot].conditions)
      expect a.air_temperature.is_near(b.air_temperature, slack)
      expect a.feels_like.is_near(b.feels_like, slack)
    }
  }
}

test "however shapes overlap, gaps of a millimeter in 5 m give nearly the hedges' hours" (
  extras: Extras,
) {
  hedges = unburied(extras)
  setup = Setup {
    ..equator(),
    start_unix_seconds: equator().start_unix_seconds + 9 * 3600,
    site: Site { ..equator().site, bearing: 40.0 },
  }

  var before = Simulation.new(hedges, setup)
  var after = Simulation.new(with_gaps(hedges, [4999; 5]), setup)
  for _ in 0..3 {
    (wanted, found) = (before.step(hot_day(), []), after.step(hot_day(), []))
    (a, b) = (found.spots[0].conditions, wanted.spots[0].conditions)
    expect a.exposure.reflections.is_near(b.exposure.reflections, 0.2)
    expect a.exposure.warm_surfaces.is_near(b.exposure.warm_surfaces, 0.2)
    expect a.air_temperature.is_near(b.air_temperature, 0.005)
    for index, reading in found.trees {
      expect reading.leaf_temperature.is_near(wanted.trees[index].leaf_temperature, 0.05)
    }
  }
}

test "a street and its mirror image, seen from the other end, give the same hours" {
  var facing_north = Section { ..canyon(), spots: [at(2000, 1100)] }
  facing_north.trees = [tree(at(1000, 3000), at(4000, 7000))]
  var facing_south = Section { ..canyon(), spots: [at(8000, 1100)] }
  facing_south.trees = [tree(at(6000, 3000), at(9000, 7000))]

  // The other end sees positions grow the other way.
  if each(false, true) {
    facing_north.trees[0].length_mm = 3000
    facing_south.trees[0].length_mm = 3000
    facing_south.trees[0].position_mm = -3000
    (facing_north.spot_positions_mm, facing_south.spot_positions_mm) = ([3500], [-3500])
  }

  turned = Setup { ..equator(), site: Site { ..equator().site, bearing: 180.0 } }
  var simulation = Simulation.new(facing_south, turned)
  mirrored = simulation.run(24)
  for index, hour in first_day(facing_north) {
    feels_like = mirrored[index].spots[0].conditions.feels_like
    expect hour.spots[0].conditions.feels_like.is_near(feels_like, 1e-3)
  }
}

test "a summary counts each hour of its span in the band that it was reported in" {
  (first, end) = each((0, 30), (7, 20), (30, 30))
  section = Section { ..canyon(), spots: [at(5000, 1100), at(500, 1100)] }
  var simulation = Simulation.new(section, equator())
  span = copy simulation.run(30)[first..end]
  for spot, summary in simulation.summaries(first, end) {
    for band in 0..5 {
      in_band = span.filter(hour => hour.spots[spot].band == band)
      expect summary.day.band_hours[band] == in_band.count(hour => hour.is_day)
      expect summary.night.band_hours[band] == in_band.count(hour => not hour.is_day)
    }
  }
}

test "the parts of a mean, and of a change, add up to the last bit" {
  var baseline = Simulation.new(canyon(), equator())
  var design = Simulation.new(with_tree(0), equator())
  _ = baseline.run(24)
  _ = design.run(24)
  for summary in design.summaries(0, 24) + compare(baseline, design, 0, 24) {
    for period in [summary.day, summary.night] {
      exposure = (try period.mean).exposure
      expect exposure.total == exposure.sun + exposure.reflections + exposure.warm_surfaces
    }
  }
}

test "only hours that have been stepped can be summed up" {
  var simulation = Simulation.new(canyon(), equator())
  _ = simulation.run(2)
  (first, end) = each((-1, 1), (0, 3), (2, 1))
  expect simulation.summaries(first, end) fails :hours_not_stepped
}

// What a design does to the canyon's second day, and to its second night.
fn effect_of(section: Section) -> (Conditions, Conditions) {
  var baseline = Simulation.new(canyon(), equator()), design = Simulation.new(section, equator())
  _ = baseline.run(48)
  _ = design.run(48)
  change = compare(baseline, design, 24, 48)[0]
  (change.day.mean else panic("no day"), change.night.mean else panic("no night"))
}

test "pale paving cools the air and the night, but throws sunlight at pedestrians" {
  var pale = canyon()
  pale.materials[1].albedo = 0.5
  (day, night) = effect_of(pale)
  expect day.exposure.sun == 0.0 and day.exposure.reflections > 20.0
  expect day.exposure.warm_surfaces < 0.0 and day.air_temperature < 0.0
  expect day.radiant_temperature > 0.0 and night.radiant_temperature < 0.0
}

test "a tree cools the day, and does it better with water, but hides the night sky" {
  (wet_day, night) = effect_of(with_tree(500_000))
  (dry_day, _) = effect_of(with_tree(0))
  expect wet_day.feels_like < dry_day.feels_like < -2.0
  expect wet_day.exposure.sun == dry_day.exposure.sun
  expect wet_day.exposure.reflections == dry_day.exposure.reflections
  expect night.exposure.sky_infrared < -20.0
}

test "only like is compared with like" {
  (section, setup) = each(
    (Section { ..canyon(), spots: [] }, equator()),
    (canyon(), Setup { ..equator(), band_limits: [1.0, 2.0, 3.0, 4.0] }),
    (canyon(), Setup { ..equator(), start_unix_seconds: 0 }),
    (canyon(), Setup { ..equator(), site: Site { ..equator().site, longitude: 90.0 } }),
  )

  baseline = Simulation.new(canyon(), equator())
  expect compare(baseline, Simulation.new(section, setup), 0, 0) fails :not_comparable
}

test "a comparison names the first hour in which any measure differs" {
  dusk = Weather { ..hot_day(), direct_normal: 0.0 }
  odd = each(
    Weather { ..dusk, air_temperature: 35.000001 },
    Weather { ..dusk, relative_humidity: 30.000001 },
    Weather { ..dusk, wind_speed: 2.000001 },
    Weather { ..dusk, direct_normal: 0.000001 },
    Weather { ..dusk, diffuse_horizontal: 100.000001 },
    Weather { ..dusk, sky_infrared: 0.0 },
    Weather { ..dusk, sky_infrared: dusk.infrared_from_sky() },
  )

  var baseline = Simulation.new(canyon(), equator()), design = Simulation.new(canyon(), equator())
  for weather in [Weather { ..dusk, direct_normal: -0.0 }, odd, odd] {
    _ = (baseline.step(dusk, []), design.step(weather, []))
  }

  expect compare(baseline, design, 0, 1) succeeds
  expect compare(baseline, design, 3, 3) fails :weather_differs(1)
  expect compare(design, baseline, 0, 3) fails :weather_differs(1)
  expect compare(baseline, design, 0, 4) fails :hours_not_stepped
}

test "a bad drawing or bad bands are refused" {
  tied = Setup { ..equator(), band_limits: [32.0, 32.0] }
  expect Simulation.new(canyon(), tied) fails :band_limits_not_rising

  section = Section { ..canyon(), spots: [at(5000, 0)] }
  expect Simulation.new(section, equator()) fails :spot_not_in_open_air(0)
}

test "a bad hour is refused, and changes nothing" {
  var simulation = Simulation.new(with_tree(0), equator())
  gap = Weather { ..hot_day(), direct_normal: 9999.0 }
  expect simulation.step(gap, [5000]) fails :weather_out_of_range(:direct_normal)
  expect simulation.step(hot_day(), [5000, 5000]) fails :watering_not_one_for_each_tree
  expect simulation.step(hot_day(), [-1]) fails :watering_out_of_range(0)
  expect simulation.step(hot_day(), [5000]) fails :sunshine_at_night
  expect simulation.run(24) == first_day(with_tree(0))
}

// The sun sets at 18:07, so it's up in only the first step of that hour.
test "any beam is taken in an hour with one step of sun, and any daylight at night" {
  var simulation = Simulation.new(canyon(), equator())
  _ = simulation.run(18)
  bright = Weather { ..hot_day(), direct_normal: 1500.0, diffuse_horizontal: 1500.0 }
  expect simulation.step(bright, []).is_day
  expect simulation.step(bright, []) fails :sunshine_at_night
  expect not simulation.step(Weather { ..bright, direct_normal: 0.0 }, []).is_day
}
