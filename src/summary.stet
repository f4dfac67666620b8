// Sums up the hours of a spot, or of a whole sidewalk, by day and by night.

part proofs/summary

import ./bands { Bands }
import ./person { Conditions, Exposure }
import ./rounding { rounded_means }

// One hour at one spot.
pub data Entry { is_day: Bool, conditions: Conditions }

// The day hours or the night hours of a span.
pub data Period {
  hours: Int,
  // How many of them were in each heat band, from the coolest.
  band_hours: List<Int>,
  // None if there were no such hours.
  mean: Conditions?,
}

pub data Summary { day: Period, night: Period }

// Whether each band has just the day hours, or the night hours, whose temperature is in it.
pub spec fn Period.is_count_of(self, bands: Bands, entries: [Entry], is_day: Bool) -> Bool {
  @band_hours.size == bands.limits.size + 1
    and @band_hours.sum() == @hours
    and every band, hours in @band_hours {
      hours == entries.count(
        entry => entry.is_day == is_day and bands.has(band, entry.conditions.feels_like)
      )
    }
}

pub spec fn Summary.is_count_of(self, bands: Bands, entries: [Entry]) -> Bool {
  @day.is_count_of(bands, entries, true)
    and @night.is_count_of(bands, entries, false)
    and @day.hours + @night.hours == entries.size
}

// Whether the parts of each mean exposure make up its total.
pub spec fn Summary.adds_up(self) -> Bool { adds_up(@day.mean) and adds_up(@night.mean) }

spec fn adds_up(mean: Conditions?) -> Bool { mean?.exposure.adds_up() else true }

pub fn Summary.new(bands: Bands, entries: [Entry]) -> Summary {
  claim result.is_count_of(bands, entries) and result.adds_up()
  claim result.day.hours == entries.count(entry => entry.is_day)

  Summary { day: Period.new(bands, entries, true), night: Period.new(bands, entries, false) }
}

fn Period.new(bands: Bands, entries: [Entry], is_day: Bool) -> Period {
  claim result.is_count_of(bands, entries, is_day) and adds_up(result.mean)
  claim result.hours == entries.count(entry => entry.is_day == is_day)

  chosen = entries.filter(entry => entry.is_day == is_day)
  band_hours = bands.tally(chosen.map(entry => entry.conditions.feels_like))
  Period { hours: chosen.size, band_hours, mean: mean_of(chosen, entry => entry.conditions) }
}

spec fn hours_in_band(bands: Bands, entries: [Entry], is_day: Bool, band: Int) -> Int {
  entries.count(entry => entry.is_day == is_day and bands.has(band, entry.conditions.feels_like))
}

// Whether each band is less than an hour from the mean of the spots' hours in it, and the bands add
// up to the hours of any one spot.
spec fn Period.is_mean_count_of(self, bands: Bands, spots: [[Entry]], is_day: Bool) -> Bool {
  @band_hours.size == bands.limits.size + 1
    and @band_hours.sum() == @hours
    and (every entries in spots { @hours == entries.count(entry => entry.is_day == is_day) })
    and every band, hours in @band_hours {
      (hours - 1) * spots.size
        < spots.sum(entries => hours_in_band(bands, entries, is_day, band))
        < (hours + 1) * spots.size
    }
}

pub spec fn Summary.is_mean_count_of(self, bands: Bands, spots: [[Entry]]) -> Bool {
  @day.is_mean_count_of(bands, spots, true) and @night.is_mean_count_of(bands, spots, false)
}

// Whether it's for as many hours and bands as the other, and its bands add up to those hours.
spec fn Period.goes_with(self, other: Period) -> Bool {
  @band_hours.size == other.band_hours.size and @band_hours.sum() == @hours == other.hours
}

// One summary for several spots, whose own are for the same hours and bands.
pub fn Summary.across(spots: [Summary]) -> Summary {
  proved require not spots.is_empty() and every spot in spots {
    spot.day.goes_with(spots[0].day) and spot.night.goes_with(spots[0].night)
  }

  claim result.has_mean_hours_of(spots) and result.adds_up()

  Summary {
    day: Period.across(spots.map(spot => spot.day)),
    night: Period.across(spots.map(spot => spot.night)),
  }
}

fn Period.across(spots: [Period]) -> Period {
  proved require not spots.is_empty() and every spot in spots { spot.goes_with(spots[0]) }

  claim result.has_mean_hours_of(spots) and adds_up(result.mean)

  totals =
    List.filled_by(spots[0].band_hours.size, band => spots.sum(spot => spot.band_hours[band]))
  proof bands_add_up(spots, totals)
  Period {
    hours: spots[0].hours,
    band_hours: rounded_means(totals, spots.size),
    mean: mean_of(spots.filter_map(spot => spot.mean), mean => mean),
  }
}

// Whether each band has the hours that the design gained on the baseline.
pub spec fn Summary.is_gain_of(self, design: Summary, baseline: Summary) -> Bool {
  @day.is_gain_of(design.day, baseline.day) and @night.is_gain_of(design.night, baseline.night)
}

spec fn Period.is_gain_of(self, design: Period, baseline: Period) -> Bool {
  @hours == design.hours
    and @band_hours.size == design.band_hours.size <= baseline.band_hours.size
    and every band, hours in @band_hours {
      hours == design.band_hours[band] - baseline.band_hours[band]
    }
}

// This summary less the baseline's, which is for the same hours and bands. It keeps `hours`.
pub fn Summary.change_from(self, baseline: Summary) -> Summary {
  claim result.is_gain_of(self, baseline) and result.adds_up()

  Summary { day: @day.change_from(baseline.day), night: @night.change_from(baseline.night) }
}

fn Period.change_from(self, baseline: Period) -> Period {
  band_hours =
    List.filled_by(@band_hours.size, band => @band_hours[band] - baseline.band_hours[band])
  Period { hours: @hours, band_hours, mean: difference(@mean, baseline.mean) }
}

fn difference(design: Conditions?, baseline: Conditions?) -> Conditions? {
  combine(try design, try baseline, (a, b) => a - b)
}

fn mean_of<T>(items: [T], conditions_of: fn(T) -> Conditions) -> Conditions? {
  claim adds_up(result)

  var mean = conditions_of(try items.first())
  for index, item in items {
    mean = combine(
      mean,
      conditions_of(item),
      (so_far, next) => so_far + (next - so_far) / F64(index + 1),
    )
  }

  mean
}

fn combine(a: Conditions, b: Conditions, each: fn(F64, F64) -> F64) -> Conditions {
  sun = each(a.exposure.sun, b.exposure.sun)
  reflections = each(a.exposure.reflections, b.exposure.reflections)
  warm_surfaces = each(a.exposure.warm_surfaces, b.exposure.warm_surfaces)
  Conditions {
    exposure: Exposure {
      // Combining the two totals would round differently from the parts.
      total: sun + reflections + warm_surfaces,
      sun,
      reflections,
      warm_surfaces,
      direct_sun: each(a.exposure.direct_sun, b.exposure.direct_sun),
      sky_infrared: each(a.exposure.sky_infrared, b.exposure.sky_infrared),
    },
    air_temperature: each(a.air_temperature, b.air_temperature),
    radiant_temperature: each(a.radiant_temperature, b.radiant_temperature),
    feels_like: each(a.feels_like, b.feels_like),
  }
}
