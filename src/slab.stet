// Stores and conducts heat in the depth of a wall or of the ground, by implicit finite differences.

import ./section { Material }
import ./weather { step_seconds }

// A depth at which the temperature is kept. The first is the surface.
data Node {
  // J/(m2 K) that it stores.
  capacity: F64,
  // W/(m2 K) to the next node, or from the last one to the room behind.
  conductance: F64,
  // Over one step, this node and all behind it act like one fixed temperature behind this many
  // W/(m2 K).
  admittance: F64 = 0.0,
  // The part of the admittance that's due to what's behind it.
  admittance_behind: F64 = 0.0,
}

// One square meter of a material.
pub type Slab { nodes: List<Node>, back_temperature: F64?, temperatures: List<F64> }

// During a step, `admittance * (surface - temperature)` W/m2 flow into a slab.
pub data Uptake { admittance: F64, temperature: F64 }

// Temperature changes fastest near the surface, so cells start thin and thicken with depth.
const first_cell_meters = 0.004
const cell_growth = 0.25

pub fn Slab.new(material: Material, temperature: F64) -> Slab {
  var nodes = List<Node>(), depth = 0.0, capacity_in_front = 0.0
  for layer in material.layers {
    var left = F64(layer.thickness_mm) / 1000.0
    while left > 0.0 {
      wanted = first_cell_meters + cell_growth * depth
      cell = if left < 1.5 * wanted { left } else { wanted }
      half = layer.heat_capacity * cell / 2.0
      nodes.push(Node {
        capacity: capacity_in_front + half,
        conductance: layer.conductivity / cell,
      })

      (depth, left, capacity_in_front) = (depth + cell, left - cell, half)
    }
  }

  // A back that's held at a temperature needs no node of its own.
  if material.back_temperature is none {
    nodes.push(Node { capacity: capacity_in_front, conductance: 0.0 })
  }

  var next: F64? = none
  for edit node in reverse nodes {
    node.admittance_behind = if next is some(admittance) {
      node.conductance * admittance / (node.conductance + admittance)
    } else {
      node.conductance
    }

    node.admittance = node.capacity / F64(step_seconds) + node.admittance_behind
    next = node.admittance
  }

  temperatures = List.filled(nodes.size, temperature)
  Slab { nodes, back_temperature: material.back_temperature.map(held => F64(held)), temperatures }
}

// Begins a step. Until `finish_step`, each node holds the fixed temperature that it acts like.
pub fn Slab.begin_step(edit self) -> Uptake {
  var behind = @back_temperature else 0.0
  for index, node in reverse @nodes {
    edit own = @temperatures[index]
    own += (behind - own) * (node.admittance_behind / node.admittance)
    behind = own
  }

  Uptake { admittance: @nodes[0].admittance, temperature: behind }
}

// Ends a step, once the surface's new temperature is known. Returns the W/m2 that it stored.
pub fn Slab.finish_step(edit self, surface: F64) -> F64 {
  taken_in = @nodes[0].admittance * (surface - @temperatures[0])
  @temperatures[0] = surface
  for index in 1..@nodes.size {
    link = @nodes[index - 1].conductance
    pull = link / (link + @nodes[index].admittance)
    @temperatures[index] += (@temperatures[index - 1] - @temperatures[index]) * pull
  }

  taken_in - @loss_behind()
}

// W/m2 that pass out of its back.
pub fn Slab.loss_behind(self) -> F64 {
  back = @back_temperature else return 0.0
  last = @nodes.size - 1
  @nodes[last].conductance * (@temperatures[last] - back)
}
