// A type's *reach* is how far apart two of its records can be, and still share a line. It depends
// on the layout, and a summary holds only for the layouts that are within the reaches it was given.
import ./affinity { Profile }
import ./cache { LineSize }
import ./footprint { is_enough_reach, reach_of }
import ./layout { Layout, pointer_shape }
import ./plan { Site }
import ./records { Record }

// A split's main record is this large with just its pointer and one small field. Few parts are
// smaller, and allowing for them would put more visits in doubt in every survey.
const smallest_usual_part = 2 * pointer_shape.size

// A survey comes before the proposals, so it has to guess. If one reaches farther, it's redone.
// `sites` are the type's own.
pub fn guess(record: Record, sites: [Site], line_size: LineSize) -> Int {
  reach_of(likely_smallest_part(record, sites), line_size)
}

fn likely_smallest_part(record: Record, sites: [Site]) -> Int {
  var site_counts = List.filled(record.fields.size, 0)
  for site in sites {
    for field in Set.of(site.uses.map(use => use.field)) { site_counts[field] += 1 }
  }

  // A main record has a pointer, and keeps the fields that every site uses.
  var main = Int(pointer_shape.size), cold = 0, whole = 0
  for at, field in record.fields {
    whole += field.shape.size
    if field.is_fixed or site_counts[at] == sites.size {
      main += field.shape.size
    } else if site_counts[at] == 0 {
      cold += field.shape.size
    }
  }

  min(whole, max(min(main.round_up(pointer_shape.alignment), cold), smallest_usual_part))
}

// The farthest reach of any part of a record that's used.
pub fn of_layout(chosen: Layout, profile: Profile, line_size: LineSize) -> Int {
  claim is_within(chosen, profile, result, line_size)

  var farthest = 0
  for field, slot in chosen.slots {
    if profile.uses[field] == 0 { continue }
    farthest = max(farthest, reach_of(chosen.size(slot.part), line_size))
    if slot.part is :cold {
      farthest = max(farthest, reach_of(chosen.size(:main), line_size))
    }
  }

  farthest
}

// The farthest that one type reaches in any of these choices of a layout for every type.
pub fn of_choices(
  choices: [List<Layout>],
  record: Size,
  profiles: [Profile],
  line_size: LineSize,
) -> Int {
  claim every layouts in choices {
    layouts.get(record) is some(chosen)
      and profiles.get(record) is some(profile)
      and is_within(chosen, profile, result, line_size)
  }

  choices.map(layouts => of_layout(layouts[record], profiles[record], line_size)).max() else 0
}

// Whether no two records that are out of reach can share a line, in any of these layouts.
pub spec fn are_within(
  choices: [List<Layout>],
  profiles: [Profile],
  reaches: [Int],
  line_size: Int,
) -> Bool {
  every record, reach in reaches {
    every layouts in choices {
      layouts.get(record) is some(chosen)
        and profiles.get(record) is some(profile)
        and is_within(chosen, profile, reach, line_size)
    }
  }
}

// A use touches its field's part, and for a cold field the main record too.
spec fn is_within(chosen: Layout, profile: Profile, reach: Int, line_size: Int) -> Bool {
  every field, slot in chosen.slots {
    if profile.uses.get(field) != 0 {
      is_enough_reach(reach, chosen.size(slot.part), line_size)
        and if slot.part == :cold { is_enough_reach(reach, chosen.size(:main), line_size) }
    }
  }
}
