// Solves for the voltages in a rectangular mesh of resistors, given the current fed into each node.
// It uses conjugate gradients, preconditioned by a multigrid cycle.
import math

// Each list has a value for every node, row by row, with a border of zeros one node wide. So a
// node's four neighbors can always be read.
pub type Mesh {
  columns: Size,
  rows: Size,
  east: List<F64>,     // the conductance to the next node in the row
  north: List<F64>,    // the conductance to the node in the next row
  total: List<F64>,    // all of a node's conductance, which includes what leads to held nodes
  inverse: List<F64>,  // 1 / total, or 0 for a held node
}

// Merging four nodes makes a mesh about twice too stiff, so its correction is scaled up.
const coarse_gain = 1.8

fn Mesh.empty(columns: Size, rows: Size) -> Mesh {
  zeros = List.filled((columns + 2) * (rows + 2), 0.0)
  Mesh { columns, rows, east: zeros, north: zeros, total: zeros, inverse: zeros }
}

// Makes a mesh of unit resistors. Its sides are insulated, and the borders above and below are
// held.
pub fn Mesh.new(columns: Size, rows: Size) -> Mesh {
  var mesh = Mesh.empty(columns, rows)
  for y in 0..rows {
    for x in 0..columns {
      at = mesh.index(x, y)
      mesh.east[at] = if x + 1 < columns { 1.0 } else { 0.0 }
      mesh.north[at] = if y + 1 < rows { 1.0 } else { 0.0 }
      mesh.total[at] = 2.0 + mesh.east[at - 1] + mesh.east[at]
      mesh.inverse[at] = 1.0 / mesh.total[at]
    }
  }

  mesh
}

pub fn Mesh.stride(self) -> Int { @columns + 2 }
pub fn Mesh.index(self, x: Int, y: Int) -> Int { (y + 1) * @stride() + x + 1 }
pub fn Mesh.zeros(self) -> List<F64> { List.filled(@total.size, 0.0) }
pub fn Mesh.is_free(self, at: Int) -> Bool { @total[at] > 0.0 }
pub fn Mesh.conductance(self, at: Int) -> F64 { @total[at] }

// Holds a node at 0 from now on. Its neighbors keep their totals, since they now leak into it.
pub fn Mesh.hold(edit self, at: Int) {
  @total[at] = 0.0
  @inverse[at] = 0.0
  @east[at] = 0.0
  @east[at - 1] = 0.0
  @north[at] = 0.0
  @north[at - @stride()] = 0.0
}

// Returns the mesh that results from wiring each square of four nodes together.
fn Mesh.merged(self) -> Mesh {
  var coarse = Mesh.empty(@columns.ceil_div(2), @rows.ceil_div(2))
  for y in 0..coarse.rows {
    for x in 0..coarse.columns {
      low = @index(2 * x, 2 * y)
      high = low + @stride()
      inner = @east[low] + @east[high] + @north[low] + @north[low + 1]
      total = @total[low] + @total[low + 1] + @total[high] + @total[high + 1] - 2.0 * inner
      at = coarse.index(x, y)
      coarse.east[at] = @east[low + 1] + @east[high + 1]
      coarse.north[at] = @north[high] + @north[high + 1]
      coarse.total[at] = total
      coarse.inverse[at] = if total > 0.0 { 1.0 / total } else { 0.0 }
    }
  }

  coarse
}

inline fn Mesh.inflow(self, voltage: [F64], at: Int) -> F64 {
  stride = @stride()
  @east[at] * voltage[at + 1]
    + @east[at - 1] * voltage[at - 1]
    + @north[at] * voltage[at + stride]
    + @north[at - stride] * voltage[at - stride]
}

// Returns the current that has to be fed into a node to keep these voltages.
inline fn Mesh.current(self, voltage: [F64], at: Int) -> F64 {
  @total[at] * voltage[at] - @inflow(voltage, at)
}

// Balances every node on one color of a checkerboard against its neighbors.
fn Mesh.relax(self, fed: [F64], edit voltage: [F64], color: Int) {
  for y in 0..@rows {
    for at in @index((y + color) % 2, y)..@index(@columns, y) by 2 {
      voltage[at] = (fed[at] + @inflow(voltage, at)) * @inverse[at]
    }
  }
}

// Returns rough voltages, from one multigrid cycle. It relaxes the colors in the opposite order
// on the way out, since conjugate gradients needs a symmetric estimate.
fn Mesh.estimate(self, fed: [F64], coarser: [Mesh]) -> List<F64> {
  decreases coarser.size

  var voltage = @zeros()
  @relax(fed, edit voltage, 0)
  @relax(fed, edit voltage, 1)
  coarse = coarser.first() else return voltage

  // Color 1 has just been balanced, so only color 0 has current left over.
  var left_over = coarse.zeros()
  for y in 0..@rows {
    for x in y % 2..@columns by 2 {
      at = @index(x, y)
      left_over[coarse.index(x / 2, y / 2)] += fed[at] - @current(voltage, at)
    }
  }

  // Color 1 needs no correction, since it's about to be worked out from color 0.
  correction = coarse.estimate(left_over, coarser[1..])
  for y in 0..@rows {
    for x in y % 2..@columns by 2 {
      voltage[@index(x, y)] += coarse_gain * correction[coarse.index(x / 2, y / 2)]
    }
  }

  @relax(fed, edit voltage, 1)
  @relax(fed, edit voltage, 0)
  voltage
}

fn Mesh.coarser_meshes(self) -> List<Mesh> {
  var meshes: List<Mesh> = [@merged()]
  while meshes.last() is some(last) and last.columns * last.rows > 1 {
    decreases meshes[meshes.size - 1].columns + meshes[meshes.size - 1].rows

    meshes.push(last.merged())
  }

  meshes
}

// Adds to `voltage` what the current `fed` causes, which has to be 0 at held nodes. It stops once
// the estimated error is within the tolerance at every node.
pub fn Mesh.add_response(self, take fed: List<F64>, edit voltage: [F64], tolerance: F64) {
  coarser = @coarser_meshes()
  var direction = @zeros(), drawn = @zeros(), previous_power = 1.0

  // A few rounds are usual. Without rounding errors, one for each node would give the exact answer.
  for _ in 0..@total.size {
    error = @estimate(fed, coarser)
    if error.all(value => value.abs() <= tolerance) { return }

    power = math.dot(fed, error)
    if not power.is_finite() { panic("the voltages diverged") }
    carried = power / previous_power
    for at, edit value in direction { value = error[at] + carried * value }
    for at in @index(0, 0)..@index(@columns, @rows - 1) { drawn[at] = @current(direction, at) }
    distance = power / math.dot(direction, drawn)
    for at, value in direction {
      voltage[at] += distance * value
      fed[at] -= distance * drawn[at]
    }

    previous_power = power
  }

  panic("the voltages didn't settle")
}
