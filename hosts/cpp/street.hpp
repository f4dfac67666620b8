// The library in C++ terms: vectors, exceptions and a Simulation that frees itself. The generated
// street.h gives each field's unit and range.
#pragma once

#include <concepts>
#include <memory>
#include <new>
#include <optional>
#include <stdexcept>
#include <string>
#include <vector>

// Otherwise the C types are hidden, and GCC warns of every class that has one as a field.
#ifndef STET_HIDES_NOTHING
#define STET_HIDES_NOTHING
#endif
#include "street.h"

namespace street {

using Awning = street_Awning;
using Budget = street_Budget;
using Conditions = street_Conditions;
using Cover = street_Cover;
using Layer = street_Layer;
using Point = street_Point;
using Reading = street_Reading;
using Site = street_Site;
using Stretch = street_Stretch;
using TreeReading = street_TreeReading;

struct Material {
  double albedo;
  double emissivity;
  std::vector<Layer> layers;
  std::optional<double> back_temperature = {};
};

struct Tree {
  std::vector<Point> crown;
  Cover foliage;
  int64_t spacing_mm;
  double leaf_area;
  double stomatal_conductance;
  int64_t soil_capacity_ml;
  int64_t soil_water_ml;
  std::optional<int64_t> length_mm = {};
  int64_t position_mm = 0;
};

struct Section {
  std::vector<Material> materials;
  Point start;
  std::vector<Stretch> outline;
  std::vector<Awning> awnings = {};
  std::vector<Tree> trees = {};
  std::vector<Point> spots = {};
  std::vector<int64_t> spot_positions_mm = {};
};

struct Setup {
  Site site;
  int64_t start_unix_seconds;
  double start_temperature;
  double street_wind_share = 0.4;
  int64_t patch_mm = 500;
  std::vector<double> band_limits = {27, 32, 41, 54};
};

// A std::optional<double> that can't be made from a flag. A plain one takes `{false}` and `{{}}`,
// which mean none in street.h, as the number 0.
struct OptionalNumber : std::optional<double> {
  OptionalNumber() = default;

  template <std::convertible_to<std::optional<double>> T>
    requires(!std::same_as<T, bool>)
  OptionalNumber(T given) : std::optional<double>(given) {}
};

struct Weather {
  double air_temperature;
  double relative_humidity;
  double wind_speed;
  double direct_normal;
  double diffuse_horizontal;
  OptionalNumber sky_infrared = {};
};

struct Hour {
  int64_t start_unix_seconds;
  bool is_day;
  std::vector<Reading> spots;
  std::vector<TreeReading> trees;
  Budget budget;
};

struct Period {
  int64_t hours;
  std::vector<int64_t> band_hours;
  std::optional<Conditions> mean;
};

struct Summary {
  Period day;
  Period night;
};

// The input makes no sense. Nothing has changed, and `fault` says which part to point at.
struct Refused : std::invalid_argument {
  Refused(const std::string &message, street_Fault fault) : invalid_argument(message), fault(fault) {}
  street_Fault fault;
};

// A number is outside the range that street.h gives for it, or the library has a bug.
struct Stopped : std::runtime_error {
  using runtime_error::runtime_error;
};

namespace detail {

inline void require_returned(street_TryStatus status) {
  if (status == street_OUT_OF_MEMORY) throw std::bad_alloc();
  if (status != street_RETURNED) throw Stopped(street_stopped());
}

// Drops a result of the library's when it goes out of scope.
template <class T, street_TryStatus (*drop)(street_Heap *, T *)> struct Owned {
  street_Heap *heap;
  T &value;
  ~Owned() { drop(heap, &value); }
};

[[noreturn]] inline void refuse(street_Fault fault) {
  street_Text text;
  require_returned(street_try_describe(nullptr, &fault, &text));
  Owned<street_Text, street_try_drop_Text> owned{nullptr, text};
  throw Refused(std::string(text.data, text.size), fault);
}

// A list with no capacity is only read.
template <class List, class T> List lend(const std::vector<T> &items) {
  return {const_cast<T *>(items.data()), items.size(), 0};
}

template <class List> auto to_vector(const List &list) { return std::vector(list.data, list.data + list.size); }

inline street_Material lend(const Material &material) {
  return {
      .albedo = material.albedo,
      .emissivity = material.emissivity,
      .layers = lend<street_LayerList>(material.layers),
      .back_temperature = {material.back_temperature.has_value(), material.back_temperature.value_or(0)},
  };
}

inline street_Tree lend(const Tree &tree) {
  return {
      .crown = lend<street_PointList>(tree.crown),
      .foliage = tree.foliage,
      .spacing_mm = tree.spacing_mm,
      .leaf_area = tree.leaf_area,
      .stomatal_conductance = tree.stomatal_conductance,
      .soil_capacity_ml = tree.soil_capacity_ml,
      .soil_water_ml = tree.soil_water_ml,
      .length_mm = {tree.length_mm.has_value(), tree.length_mm.value_or(0)},
      .position_mm = tree.position_mm,
  };
}

inline street_Setup lend(const Setup &setup) {
  return {
      .site = setup.site,
      .start_unix_seconds = setup.start_unix_seconds,
      .start_temperature = setup.start_temperature,
      .street_wind_share = setup.street_wind_share,
      .patch_mm = setup.patch_mm,
      .band_limits = lend<street_F64List>(setup.band_limits),
  };
}

inline street_Weather lend(const Weather &weather) {
  return {
      .air_temperature = weather.air_temperature,
      .relative_humidity = weather.relative_humidity,
      .wind_speed = weather.wind_speed,
      .direct_normal = weather.direct_normal,
      .diffuse_horizontal = weather.diffuse_horizontal,
      .sky_infrared = {weather.sky_infrared.has_value(), weather.sky_infrared.value_or(0)},
  };
}

inline Period to_period(const street_Period &period) {
  auto mean = period.mean.is_some ? std::optional(period.mean.value) : std::nullopt;
  return {period.hours, to_vector(period.band_hours), mean};
}

// Takes a result that was made with no heap.
inline std::vector<Summary> to_summaries(street_SummaryListOrFault result) {
  if (result.kind == street_SummaryListOrFault_failed) refuse(result.failed);

  Owned<street_SummaryList, street_try_drop_SummaryList> owned{nullptr, result.ok};
  std::vector<Summary> summaries;
  for (const street_Summary &each : to_vector(result.ok)) {
    summaries.push_back({to_period(each.day), to_period(each.night)});
  }
  return summaries;
}

// So does this.
inline Summary to_summary(street_SummaryOrFault result) {
  if (result.kind == street_SummaryOrFault_failed) refuse(result.failed);

  Owned<street_Summary, street_try_drop_Summary> owned{nullptr, result.ok};
  return {to_period(result.ok.day), to_period(result.ok.night)};
}

struct FreeHeap {
  void operator()(street_Heap *heap) const {
    street_free_heap(heap);
    delete heap;
  }
};

}  // namespace detail

// One design of a street, on its way through the weather. Different simulations can run on
// different threads.
class Simulation {
 public:
  // Setting up or stepping throws std::bad_alloc if it would take it past `memory_limit` bytes, where 0
  // means no limit. Such a step loses the simulation, with all its earlier hours, and every later call
  // throws Stopped. Each hour takes more memory, so read any summaries that you need as you go.
  Simulation(const Section &section, const Setup &setup, size_t memory_limit = 0) : heap_(new street_Heap{}) {
    using namespace detail;
    heap_->limit = memory_limit;

    std::vector<street_Material> materials;
    for (const Material &material : section.materials) materials.push_back(lend(material));
    std::vector<street_Tree> trees;
    for (const Tree &tree : section.trees) trees.push_back(lend(tree));
    street_Section lent = {
        .materials = lend<street_MaterialList>(materials),
        .start = section.start,
        .outline = lend<street_StretchList>(section.outline),
        .awnings = lend<street_AwningList>(section.awnings),
        .trees = lend<street_TreeList>(trees),
        .spots = lend<street_PointList>(section.spots),
        .spot_positions_mm = lend<street_IntList>(section.spot_positions_mm),
    };

    street_Setup lent_setup = lend(setup);
    street_SimulationOrFault made;
    require_returned(street_try_Simulation_new(heap_.get(), &lent, &lent_setup, &made));
    if (made.kind == street_SimulationOrFault_failed) refuse(made.failed);
    handle_ = made.ok;
  }

  // `watering_ml` has what each tree gets as the hour begins, or is empty.
  Hour step(const Weather &weather, const std::vector<int64_t> &watering_ml = {}) {
    using namespace detail;
    street_HourOrFault stepped;
    street_Weather lent = lend(weather);
    street_IntSlice watering = {watering_ml.data(), watering_ml.size()};
    require_alive();
    street_TryStatus status = street_try_Simulation_step(heap_.get(), &handle_, &lent, watering, &stepped);
    if (status != street_RETURNED) heap_.reset();
    require_returned(status);
    if (stepped.kind == street_HourOrFault_failed) refuse(stepped.failed);

    street_Hour &hour = stepped.ok;
    Owned<street_Hour, street_try_drop_Hour> owned{heap_.get(), hour};
    return {hour.start_unix_seconds, hour.is_day, to_vector(hour.spots), to_vector(hour.trees), hour.budget};
  }

  // One for each spot, over the hours from `first_hour` up to `end_hour`, counting from 0.
  std::vector<Summary> summaries(int64_t first_hour, int64_t end_hour) const {
    require_alive();
    street_SummaryListOrFault result;
    detail::require_returned(street_try_Simulation_summaries(nullptr, &handle_, first_hour, end_hour, &result));
    return detail::to_summaries(result);
  }

  // What this design changes at each spot: its summaries less the baseline's. The two need the same
  // spots at the same positions, and the same weather in every hour before `end_hour`.
  std::vector<Summary> change_from(const Simulation &baseline, int64_t first_hour, int64_t end_hour) const {
    require_alive();
    baseline.require_alive();
    street_SummaryListOrFault result;
    detail::require_returned(street_try_compare(nullptr, &baseline.handle_, &handle_, first_hour, end_hour, &result));
    return detail::to_summaries(result);
  }

  // One summary for the spots that are listed by number. It has the mean of their means, and the mean
  // of their hours in each band, rounded to whole hours that add up to one spot's.
  Summary sidewalk_summary(const std::vector<int64_t> &spots, int64_t first_hour, int64_t end_hour) const {
    require_alive();
    street_SummaryOrFault result;
    detail::require_returned(street_try_Simulation_sidewalk_summary(nullptr, &handle_, {spots.data(), spots.size()},
                                                                    first_hour, end_hour, &result));
    return detail::to_summary(result);
  }

  // What this design changes along a sidewalk: its summary for those spots less the baseline's. The
  // two have to be as alike as for `change_from`, even at the spots that aren't listed.
  Summary sidewalk_change_from(const Simulation &baseline, const std::vector<int64_t> &spots, int64_t first_hour,
                               int64_t end_hour) const {
    require_alive();
    baseline.require_alive();
    street_SummaryOrFault result;
    detail::require_returned(street_try_compare_sidewalk(nullptr, &baseline.handle_, &handle_,
                                                         {spots.data(), spots.size()}, first_hour, end_hour, &result));
    return detail::to_summary(result);
  }

 private:
  void require_alive() const {
    if (!heap_) throw Stopped("this simulation was moved, or lost when an earlier step stopped");
  }

  // Freeing the heap frees all that the handle holds.
  std::unique_ptr<street_Heap, detail::FreeHeap> heap_;
  street_Simulation handle_;
};

}  // namespace street
