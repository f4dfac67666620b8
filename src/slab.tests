import math
import ./fixtures { asphalt, brick }
import ./section { Celsius, Layer }

// Puts `flux` W/m2 into the slab for one step, and returns its surface's temperature.
fn Slab.warm(edit self, flux: F64) -> F64 {
  uptake = @begin_step()
  surface = uptake.temperature + flux / uptake.admittance
  stored = @finish_step(surface)
  expect (stored + @loss_behind()).is_near(flux, 1e-6)
  surface
}

// J/m2 that it holds, above what it would at 0 C.
fn Slab.heat(self) -> F64 {
  var total = 0.0
  for index, node in @nodes { total += node.capacity * @temperatures[index] }
  total
}

test "a thick wall under steady sun warms as the textbook's solution says" {
  steps = each(12, 72)
  var slab = Slab.new(brick(), 20.0), surface = 20.0
  for _ in 0..steps { surface = slab.warm(300.0) }
  rise = 2.0 * 300.0 * (F64(steps * step_seconds) / (math.pi * 0.8 * 1.5e6)).sqrt()
  expect (surface - 20.0).is_near(rise, 0.02 * rise)
}

test "in the end, heat flows through the layers as their resistances say" {
  var slab = Slab.new(Material { ..asphalt(), back_temperature: 18.0 }, 30.0), surface = 30.0
  for _ in 0..20_000 { surface = slab.warm(10.0) }
  expect surface.is_near(18.0 + 10.0 * (0.1 / 0.9 + 0.9 / 1.4), 1e-3)
  expect slab.loss_behind().is_near(10.0, 1e-3)
}

test "all the heat that goes in is stored or passes behind" (
  layer: Layer,
  back: Celsius?,
  fluxes: List<i8>,
) {
  material = Material { ..brick(), layers: brick().layers + [layer], back_temperature: back }
  var slab = Slab.new(material, 0.0), kept = 0.0
  for flux in fluxes {
    _ = slab.warm(F64(flux))
    kept += (F64(flux) - slab.loss_behind()) * F64(step_seconds)
  }

  expect slab.heat().is_near(kept, 0.01 + 1e-9 * kept.abs())
}
