// Heat bands, which split the "feels like" temperature at the caller's limits.

import ./person { Finite }

pub type Bands { pub readonly limits: List<Finite> }
  claim every high in 0..@limits.size {
    every low in 0..high { @limits[low] < @limits[high] }
  }

// Returns none unless each limit is above the one before.
pub fn Bands.of(limits: [Finite]) -> Bands? {
  claim if result is some(bands) { identical(bands.limits, limits) }
  claim (result is not none) == every i in 1..limits.size { limits[i - 1] < limits[i] }

  for index in 1..limits.size {
    if limits[index] <= limits[index - 1] { return none }
  }

  Bands { limits }
}

pub fn Bands.size(self) -> Int { @limits.size + 1 }

// A band runs from the limit below it up to, but not including, the limit above. The first and the
// last are open-ended.
pub spec fn Bands.has(self, band: Int, feels_like: F64) -> Bool {
  0 <= band <= @limits.size
    and (band == 0 or @limits[band - 1] <= feels_like)
    and (band == @limits.size or feels_like < @limits[band])
}

pub fn Bands.band_of(self, feels_like: Finite) -> Size {
  // It's in this band, and in no other.
  claim every band: Int { @has(band, feels_like) == (band == result) }

  @limits.find_where(limit => feels_like < limit) else @limits.size
}

// How many of the temperatures are in each band.
pub fn Bands.tally(self, temperatures: [Finite]) -> List<Int> {
  claim result.size == @size() and result.sum() == temperatures.size
  claim every band, hours in result { hours == temperatures.count(each => @has(band, each)) }

  var counts = List.filled(@size(), 0)
  for feels_like in temperatures { counts[@band_of(feels_like)] += 1 }
  counts
}
