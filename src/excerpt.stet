// A stretch of the trace that has to be replayed. Its counted visits reuse lines so long after the
// last time that whether they're still in the cache depends on the layouts.
import leb128
import ./plan { Site }
import ./summary { Pattern, Visit }

// An index that isn't random is packed as its distance from the last. That's kept for each array,
// though arrays may share a slot.
const slot_count = 4

// This covers an excerpt's own fields, the headers of its lists, and spare room in a summary's.
const fixed_bytes = 160
const bytes_per_neighbor = 16

pub type Excerpt {
  packed: List<u8> = [],
  last_indexes: [Int; slot_count] = [0; slot_count],
  pub lone_doubt: Pattern? = none,  // If only one visit is counted, this has it and its neighbors.
}

pub fn Excerpt.new() -> Excerpt { Excerpt {} }

// About how much memory it takes. In a small cache, the visits are the least of that.
pub fn Excerpt.size_in_bytes(self) -> Size {
  fixed_bytes + @packed.size + bytes_per_neighbor * (@lone_doubt?.earlier.size else 0)
}

pub fn Excerpt.shrink(edit self) { @packed = copy @packed[..] }

pub fn Excerpt.add_picks(edit self, site: Size, indexes: [Int], is_counted: Bool = false) {
  @add_heading(site, indexes.size, is_counted)
  for index in indexes { leb128.put(edit @packed, u64(index)) }
}

pub fn Excerpt.add_run(
  edit self,
  first: Visit,
  array: Size,
  count: Size,
  is_counted: Bool = false,
) {
  @add_heading(first.site, count, is_counted)
  last = replace(edit @last_indexes[array % slot_count], first.index)
  leb128.put_zigzag(edit @packed, first.index - last)
}

fn Excerpt.add_heading(edit self, site: Size, count: Size, is_counted: Bool) {
  leb128.put(edit @packed, u64(2 * site + Int(is_counted)))
  leb128.put(edit @packed, u64(count))
}

// Passes on each visit in order, and whether it's counted, until `consume` returns false.
pub inline fn Excerpt.each_visit_while(self, sites: [Site], consume: fn(Visit, Bool) -> Bool) {
  var at = 0, last_indexes = [0; slot_count]
  while at < @packed.size {
    (tag, count) = (Int(@unpack(edit at)), Int(@unpack(edit at)))
    Site { array, is_scattered, step, .. } = sites[tag / 2]
    edit first = last_indexes[array % slot_count]
    if not is_scattered { first += leb128.from_zigzag(@unpack(edit at)) }

    for k in 0..count {
      index = if is_scattered { Int(@unpack(edit at)) } else { first + k * step }
      if not consume(Visit { site: tag / 2, index }, tag % 2 == 1) { return }
    }
  }
}

fn Excerpt.unpack(self, edit at: Int) -> u64 {
  leb128.read(@packed, edit at) else panic("an excerpt ends after a whole group of visits")
}
