// The voltage in the air. The cloud, which is a sheet just above the grid, and the channel are at
// 0, and all that's grounded is at 1. No current crosses the sides.
import ./grid { Grid, Point }
import ./mesh { Mesh }
import ./skyline { Skyline }

// One more point on the channel mostly changes the voltage close by. So a patch around each new
// point is relaxed at once, and the whole grid is solved again after several of them.
const points_between_solves = 8
const patch_radius = 14
const patch_sweeps = 14
const over_relaxation = 1.75

// The error that a solve may leave, as a share of one step's voltage in an undisturbed sky.
const tolerance = 0.03

pub type Field { grid: Grid, mesh: Mesh, voltages: List<F64>, points_since_solve: Int = 0 }

// Returns the solved field of a spark that has only its starting point.
pub fn Field.new(skyline: Skyline, start: Point) -> Field {
  grid = skyline.grid
  var mesh = Mesh.new(grid.width + 1, grid.height + 1), voltages = mesh.zeros()
  for x in 0..=grid.width {
    for y in 0..=skyline.top(x) {
      mesh.hold(mesh.index(x, y))
      voltages[mesh.index(x, y)] = 1.0
    }
  }

  var field = Field { grid, mesh, voltages }
  field.hold_at_zero(start)
  field.solve()
  field
}

pub fn Field.voltage(self, point: Point) -> F64 { @voltages[@mesh.index(point.x, point.y)] }

// Makes a point in the air part of the channel, and brings the voltages up to date.
pub fn Field.conduct(edit self, point: Point) {
  @hold_at_zero(point)
  @points_since_solve += 1
  if @points_since_solve == points_between_solves { @solve() } else { @relax_around(point) }
}

fn Field.hold_at_zero(edit self, point: Point) {
  at = @mesh.index(point.x, point.y)
  @mesh.hold(at)
  @voltages[at] = 0.0
}

// Returns the net current into a free point, which is 0 once the field is solved.
inline fn Field.imbalance(self, at: Int) -> F64 {
  stride = @mesh.stride()
  @voltages[at - 1]
    + @voltages[at + 1]
    + @voltages[at - stride]
    + @voltages[at + stride]
    - @mesh.conductance(at) * @voltages[at]
}

fn Field.solve(edit self) {
  fed = List.filled_by(@voltages.size, at => if @mesh.is_free(at) { @imbalance(at) } else { 0.0 })
  @mesh.add_response(fed, edit @voltages, tolerance / F64(@grid.height))
  @points_since_solve = 0
}

fn Field.relax_around(edit self, center: Point) {
  for _ in 0..patch_sweeps {
    for y in max(center.y - patch_radius, 0)..=min(center.y + patch_radius, @grid.height) {
      for x in max(center.x - patch_radius, 0)..=min(center.x + patch_radius, @grid.width) {
        at = @mesh.index(x, y)
        if @mesh.is_free(at) {
          @voltages[at] += over_relaxation / @mesh.conductance(at) * @imbalance(at)
        }
      }
    }
  }
}
