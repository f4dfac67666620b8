// Why `Summary.across` gives the mean of the hours that its spots had in each band.

part of summary

// Whether it has as many hours as each of the spots, and the mean of their hours in each band, to
// less than an hour and with none made or lost.
spec fn Period.has_mean_hours_of(self, spots: [Period]) -> Bool {
  @band_hours.sum() == @hours
    and (every spot in spots {
      spot.hours == @hours and spot.band_hours.size == @band_hours.size
    })
    and every band, hours in @band_hours {
      (hours - 1) * spots.size < hours_in(spots, band) < (hours + 1) * spots.size
    }
}

spec fn hours_in(spots: [Period], band: Int) -> Int {
  spots.sum(spot => spot.band_hours.get(band) else 0)
}

pub spec fn Summary.has_mean_hours_of(self, spots: [Summary]) -> Bool {
  @day.has_mean_hours_of(spots.map(spot => spot.day))
    and @night.has_mean_hours_of(spots.map(spot => spot.night))
}

// Adding up the hours band by band gives what adding them spot by spot does.
proof fn bands_add_up(spots: [Period], totals: [Int]) {
  require not spots.is_empty() and every spot in spots { spot.goes_with(spots[0]) }
  require totals.size == spots[0].band_hours.size
  require every band, total in totals { total == hours_in(spots, band) }

  claim totals.sum() == spots[0].hours * spots.size

  bands = range_list(0, totals.size)
  prove every spot in spots {
    spot.hours == bands.sum(band => spot.band_hours.get(band) else 0)
  }

  sum_by_rows_or_columns(
    spots,
    bands,
    (spot, band) => spot.band_hours.get(band) else 0,
    spot => spot.hours,
    band => hours_in(spots, band),
  )
  prove bands.map(band => hours_in(spots, band)) == totals
}

// A mean of the spots' summaries is a mean of the hours that they count, which are in `spans`.
// `listed` has the same spans in the caller's order.
pub proof fn mean_of_counts(
  mean: Summary,
  spots: [Summary],
  bands: Bands,
  spans: [[Entry]],
  listed: [[Entry]],
) {
  require mean.has_mean_hours_of(spots), spots.size == spans.size > 0, is_permutation(spans, listed)
  require every i, spot in spots {
    spot.is_count_of(bands, spans[i]) and spot.day.hours == spans[i].count(entry => entry.is_day)
  }

  claim mean.is_mean_count_of(bands, listed)

  period_of_counts(mean.day, spots.map(spot => spot.day), bands, spans, listed, true)
  period_of_counts(mean.night, spots.map(spot => spot.night), bands, spans, listed, false)
}

proof fn period_of_counts(
  mean: Period,
  spots: [Period],
  bands: Bands,
  spans: [[Entry]],
  listed: [[Entry]],
  is_day: Bool,
) {
  require mean.has_mean_hours_of(spots), spots.size == spans.size > 0, is_permutation(spans, listed)
  require every i, spot in spots {
    spot.is_count_of(bands, spans[i], is_day)
      and spot.hours == spans[i].count(entry => entry.is_day == is_day)
  }

  claim mean.is_mean_count_of(bands, listed, is_day)

  prove every band in 0..mean.band_hours.size {
    hours_in(spots, band) == listed.sum(entries => hours_in_band(bands, entries, is_day, band))
  } by {
    permutation_sum(spans, listed, entries => hours_in_band(bands, entries, is_day, band))
  }
}
