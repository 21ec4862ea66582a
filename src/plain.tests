// The plain way to take each measurement: keep the machine's whole trace, and go through it.
import ./affinity { Profile }
import ./cache { Cache }
import ./layout { Layout, Slot }
import ./machine { Program }
import ./memory { Memory, Use }
import ./replay { Cost, Geometry }

pub fn trace_of(program: Program, seed: Int) -> List<Use> {
  var found = List<Use>()
  program.trace(seed, () => {}, batch => found.extend(batch))
  found
}

pub fn profiles(memory: Memory, all: [Use], window: Int) -> List<Profile> {
  var made = memory.records.map(record => Profile(record.fields.size))
  for at, use in all {
    edit profile = made[memory.arrays[use.array].record]
    profile.add_uses(use.field, 1)
    for earlier in all[..at].last_items(window) {
      if earlier.array == use.array and earlier.index == use.index {
        profile.add_pairs(use.field, [earlier], 1)
      }
    }
  }

  made
}

pub fn cost(memory: Memory, all: [Use], layouts: [Layout], geometry: Geometry) -> Cost {
  var lines = Cache(geometry.cache_lines), pointer_loads = 0
  for use in all {
    chosen = layouts[memory.arrays[use.array].record]
    slot = chosen.slots[use.field]
    if slot.part is :cold and chosen.pointer is some(pointer) {
      pointer_loads += 1
      touch(edit lines, geometry, chosen, pointer, Use { ..use, skip: 0, size: 8 })
    }

    touch(edit lines, geometry, chosen, slot, use)
  }

  Cost { lines: lines.misses, pointer_loads }
}

// Each part of each array has a region of its own.
fn touch(edit lines: Cache, geometry: Geometry, chosen: Layout, slot: Slot, use: Use) {
  require slot.part.position() < 16

  region = 16 * use.array + slot.part.position()
  start = (region << 52) + use.index * chosen.size(slot.part) + slot.offset + use.skip
  for line in start / geometry.line_size..=(start + use.size - 1) / geometry.line_size {
    lines.touch(line)
  }
}
