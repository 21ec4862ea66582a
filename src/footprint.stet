// Bounds on the lines that visits touch, which hold in any layout.
import ./memory { Memory }
import ./plan { Site }

// Progress is counted in fractions of a line.
pub const full_line = 1 << 14

// A stretch of the trace touches no more lines than its `time`, and no fewer different lines than
// its `progress`.
pub data Clocks { use_count: Int = 0, time: Int = 0, progress: Int = 0 }

pub inline fn Clocks.plus(self, other: Clocks) -> Clocks {
  Clocks {
    use_count: @use_count + other.use_count,
    time: @time + other.time,
    progress: @progress + other.progress,
  }
}

pub inline fn Clocks.times(self, count: Int) -> Clocks {
  Clocks { use_count: count * @use_count, time: count * @time, progress: count * @progress }
}

// What a survey knows about a site. `use_count` and `time` are for one visit.
pub data Footprint {
  array: Size,
  record_count: Size,
  is_scattered: Bool,
  step: Size,
  reach: Int where 1 <= it <= 4096,  // Records that are farther apart than this never share a line.
  use_count: Size,
  time: Size,
}

pub fn Footprint.new(site: Site, memory: Memory, reach: Size, line_size: Size) -> Footprint {
  array = memory.arrays[site.array]
  pointer_lines = 1
  field_lines = site.uses.sum(use => {
    alignment = memory.records[array.record].fields[use.field].shape.alignment
    (line_size - alignment + use.skip % alignment + use.size).ceil_div(line_size)
  })

  Footprint {
    array: site.array,
    record_count: array.count,
    is_scattered: site.is_scattered,
    step: site.step,
    reach,
    use_count: site.uses.size,
    time: pointer_lines + field_lines,
  }
}

// The clocks for a visit that's some records above its neighbors. The first visit to a line is
// credited with up to `reach + 1` records, and the rest with at most `reach` between them.
pub fn Footprint.ascent(self, records: Size) -> Clocks {
  progress = min(records, @reach + 1) * (full_line / (2 * @reach + 1))
  Clocks { use_count: @use_count, time: @time, progress }
}

// The clocks for visits that have no neighbors, and so touch only new lines.
pub inline fn Footprint.isolated(self, count: Size) -> Clocks {
  Clocks { use_count: @use_count, time: @time, progress: full_line }.times(count)
}
