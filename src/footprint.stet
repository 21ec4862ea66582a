// Bounds on the lines that visits touch, which hold in any layout.
import ./cache { LineSize }
import ./memory { Memory }
import ./plan { Site }

// Progress is counted in fractions of a line.
pub const full_line = 1 << 14

// A stretch of the trace touches no more lines than its `time`, and no fewer different lines than
// its `progress`.
pub data Clocks { use_count: Int = 0, time: Int = 0, progress: Int = 0 }

pub inline fn Clocks.plus(self, other: Clocks) -> Clocks {
  Clocks {
    use_count: @use_count + other.use_count,
    time: @time + other.time,
    progress: @progress + other.progress,
  }
}

pub inline fn Clocks.times(self, count: Int) -> Clocks {
  Clocks { use_count: count * @use_count, time: count * @time, progress: count * @progress }
}

// How far apart two records of this size can be, and still share a line.
pub fn reach_of(size: Size, line_size: LineSize) -> Int {
  require size > 0
  claim is_enough_reach(result, size, line_size)
    and not is_enough_reach(result - 1, size, line_size)

  (line_size - 2) / size + 1
}

// Whether a line is too short to run from a record's last byte to the first that's out of reach.
pub spec fn is_enough_reach(reach: Int, size: Int, line_size: Int) -> Bool {
  1 + reach * size + 1 > line_size
}

// That's what it takes, for any two bytes of an array that starts anywhere.
pub proof fn far_records_share_no_line(
  base: Int,
  size: Int,
  low: Int,
  high: Int,
  reach: Int,
  line_size: LineSize,
) {
  require base >= 0, size > 0, low >= 0, high >= 0
  require is_enough_reach(reach, size, line_size), high / size - low / size > reach
  claim (base + low) / line_size < (base + high) / line_size
}

// What a survey knows about a site. `use_count` and `time` are for one visit.
pub data Footprint {
  array: Size,
  record_count: Size,
  is_scattered: Bool,
  step: Size,
  reach: Int where 1 <= it <= 4096,  // Records that are farther apart than this never share a line.
  use_count: Size,
  time: Size,
}

pub fn Footprint.new(site: Site, memory: Memory, reach: Size, line_size: LineSize) -> Footprint {
  claim result.array == site.array and result.reach == reach

  array = memory.arrays[site.array]
  pointer_lines = 1
  field_lines = site.uses.sum(use => {
    alignment = memory.records[array.record].fields[use.field].shape.alignment
    (line_size - alignment + use.skip % alignment + use.size).ceil_div(line_size)
  })

  Footprint {
    array: site.array,
    record_count: array.count,
    is_scattered: site.is_scattered,
    step: site.step,
    reach,
    use_count: site.uses.size,
    time: pointer_lines + field_lines,
  }
}

// The clocks for a visit that's some records above its neighbors. The first visit to a line is
// credited with up to `reach + 1` records, and the rest with at most `reach` between them.
pub fn Footprint.ascent(self, records: Size) -> Clocks {
  progress = min(records, @reach + 1) * (full_line / (2 * @reach + 1))
  Clocks { use_count: @use_count, time: @time, progress }
}

// The clocks for visits that have no neighbors, and so touch only new lines.
pub inline fn Footprint.isolated(self, count: Size) -> Clocks {
  Clocks { use_count: @use_count, time: @time, progress: full_line }.times(count)
}
