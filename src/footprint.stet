// Bounds on the lines that visits touch, which hold in any layout.
import ./cache { LineSize }
import ./layout { Layout }
import ./memory { Memory, Use }
import ./plan { Site }
import ./records { Alignment }

// Progress is counted in fractions of a line.
pub const full_line = 1 << 14

// A stretch of the trace touches no more lines than its `time`, and no fewer different lines than
// its `progress`.
pub data Clocks { use_count: Int = 0, time: Int = 0, progress: Int = 0 }

pub inline fn Clocks.plus(self, other: Clocks) -> Clocks {
  Clocks {
    use_count: @use_count + other.use_count,
    time: @time + other.time,
    progress: @progress + other.progress,
  }
}

pub inline fn Clocks.times(self, count: Int) -> Clocks {
  Clocks { use_count: count * @use_count, time: count * @time, progress: count * @progress }
}

// How far apart two records of this size can be, and still share a line.
pub fn reach_of(size: Size, line_size: LineSize) -> Int {
  require size > 0
  claim is_enough_reach(result, size, line_size)
    and not is_enough_reach(result - 1, size, line_size)

  (line_size - 2) / size + 1
}

// Whether a line is too short to run from a record's last byte to the first that's out of reach.
pub spec fn is_enough_reach(reach: Int, size: Int, line_size: Int) -> Bool {
  1 + reach * size + 1 > line_size
}

// That's what it takes, for any two bytes of an array that starts anywhere.
pub proof fn far_records_share_no_line(
  base: Int,
  size: Int,
  low: Int,
  high: Int,
  reach: Int,
  line_size: LineSize,
) {
  require base >= 0, size > 0, low >= 0, high >= 0
  require is_enough_reach(reach, size, line_size), high / size - low / size > reach
  claim (base + low) / line_size < (base + high) / line_size
}

// What a survey knows about a site. `use_count` and `time` are for one visit.
pub data Footprint {
  array: Size,
  record_count: Size,
  is_scattered: Bool,
  step: Size,
  reach: Int where 1 <= it <= 4096,  // Records that are farther apart than this never share a line.
  use_count: Size,
  time: Size,
}

pub fn Footprint.new(site: Site, memory: Memory, reach: Size, line_size: LineSize) -> Footprint {
  claim result.array == site.array and result.reach == reach

  // No layout makes a visit to any record touch more lines than its time.
  claim every chosen: Layout {
    every index: Size {
      if chosen.fields == memory.records[memory.arrays[site.array].record].fields {
        Int(chosen.is_split()) + site.uses.sum(use => lines_spanned(chosen, use, index, line_size))
          <= result.time
      }
    }
  }

  array = memory.arrays[site.array]
  fields = memory.records[array.record].fields
  pointer_lines = 1
  var field_lines = 0
  for use in site.uses {
    most = most_lines(use, fields[use.field].shape.alignment, line_size)
    prove every chosen: Layout {
      every index: Size {
        if chosen.fields == fields { lines_spanned(chosen, use, index, line_size) <= most }
      }
    }

    field_lines += most
  }

  Footprint {
    array: site.array,
    record_count: array.count,
    is_scattered: site.is_scattered,
    step: site.step,
    reach,
    use_count: site.uses.size,
    time: pointer_lines + field_lines,
  }
}

// The lines that a use's own bytes are on. An array of any part begins on a line.
spec fn lines_spanned(chosen: Layout, use: Use, index: Int, line_size: LineSize) -> Int {
  slot = chosen.slots.get(use.field) else return 0
  lines_between(index * chosen.size(slot.part) + slot.offset + use.skip, use.size, line_size)
}

spec fn lines_between(address: Int, size: Int, line_size: LineSize) -> Int {
  if size == 0 { 0 } else { (address + size - 1) / line_size - address / line_size + 1 }
}

// At worst, the field is as late in a line as its alignment allows.
fn most_lines(use: Use, alignment: Alignment, line_size: LineSize) -> Int {
  claim result >= 0
  claim every field: Address {
    if field.value >= 0 and field.value % alignment == 0 {
      lines_between(field.value + use.skip, use.size, line_size) <= result
    }
  }

  (line_size - alignment + use.skip % alignment + use.size).ceil_div(line_size)
}

spec data Address { value: Int }

// The clocks for a visit that's some records above its neighbors. The first visit to a line is
// credited with up to `reach + 1` records, and the rest with at most `reach` between them.
pub fn Footprint.ascent(self, records: Size) -> Clocks {
  claim result.use_count == @use_count and result.time == @time
  claim result.progress == @credit(records)

  progress = min(records, @reach + 1) * (full_line / (2 * @reach + 1))
  Clocks { use_count: @use_count, time: @time, progress }
}

spec fn Footprint.credit(self, records: Int) -> Int {
  min(records, @reach + 1) * (full_line / (2 * @reach + 1))
}

// Ascending visits that share a line are all within reach of the first, so that line is never
// counted as more than one.
pub proof fn a_line_is_credited_once(about: Footprint, first: Size, later: [Size]) {
  require later.sum() <= about.reach
  claim about.credit(first) + later.sum(records => about.credit(records)) <= full_line

  later_credit(about, later)
}

proof fn later_credit(about: Footprint, later: [Size]) {
  claim later.sum(records => about.credit(records))
    <= later.sum() * (full_line / (2 * about.reach + 1))

  if later.size > 0 { later_credit(about, later[..later.size - 1]) }
}

// The clocks for visits that have no neighbors, and so touch only new lines.
pub inline fn Footprint.isolated(self, count: Size) -> Clocks {
  Clocks { use_count: @use_count, time: @time, progress: full_line }.times(count)
}

// The clocks for a visit that may touch no new line at all, and so makes no progress.
pub inline fn Footprint.stalled(self) -> Clocks { Clocks { use_count: @use_count, time: @time } }
