// Chooses the layouts that are worth measuring. These are only guesses: the replay decides.
import ./cache { LineSize }
import ./clusters { Cluster }
import ./layout { Draft, Layout, Part }
import ./records { PartLimit, Record }

// `packed` keeps a record small. `line_aligned` spends padding to keep clusters and parts within
// lines.
pub type Style = packed | line_aligned

// What a split moves to the cold record: just the unused fields, or also each cluster whose heat is
// at most some percent of the hottest one's.
pub type Cutoff = unused | percent(Int)

// Which fields share a part of a parallel layout.
pub type Grouping = by_cluster | by_field

pub type Strategy = declared | reordered(Style) | split(Cutoff) | parallel(Grouping, Style)

const cutoffs: List<Cutoff> = [:unused, :percent(1), :percent(10), :percent(50)]

pub data Proposal { strategy: Strategy, layout: Layout }

// Returns the declared layout, and then each different one, from the least change to the most.
// `uses` has each field's.
pub fn propose(
  record: Record,
  uses: [Int],
  found: [Cluster],
  line_size: LineSize,
) -> List<Proposal> {
  claim result.size > 0 and result[0].layout == layout.declared(record)
  claim every proposal in result { proposal.layout.fields == record.fields }
  claim every proposal in result { respects_mark(record, proposal.layout) }

  // Whatever its size, a record that's used is tried in one piece at a size that suits the lines.
  claim found.is_empty() or any proposal in result { is_line_aligned(proposal.layout, line_size) }

  var proposals: List<Proposal> = [
    Proposal { strategy: :declared, layout: layout.declared(record) },
  ]
  hottest = found.map(cluster => cluster.heat).max() else return proposals

  for style in Style.all {
    arranged = Planner { style, line_size }.arrange(record, found, cold_heat: none)
    add_if_new(edit proposals, Proposal { strategy: :reordered(style), layout: arranged })
  }

  for cutoff in cutoffs {
    arranged = Planner { style: :packed, line_size }.arrange(record, found, cutoff.heat(hottest))
    if arranged.is_split() {
      add_if_new(edit proposals, Proposal { strategy: :split(cutoff), layout: arranged })
    }
  }

  if record.part_limit is some(limit) {
    proposals.append(propose_parallel(record, limit, uses, found, line_size))
  }

  proposals
}

// The most heat that a cold cluster may have. Every cluster has some.
fn Cutoff.heat(self, hottest: Int) -> Int {
  match self {
    :unused => 0
    :percent(percent) => hottest * percent / 100
  }
}

// Only a marked type is taken apart. Then just its fixed fields are in `main`, the others are in
// numbered parts, and all of those together are within its limit.
pub spec fn respects_mark(record: Record, proposed: Layout) -> Bool {
  if not proposed.is_parallel() { return true }
  limit = record.part_limit else return false
  is_apart_within(proposed, limit)
}

spec fn is_apart_within(proposed: Layout, limit: Int) -> Bool {
  has_main = any slot in proposed.slots { slot.part == :main }
  every i, slot in proposed.slots {
    match slot.part {
      :main => proposed.fields[i].is_fixed
      :cold => false
      :numbered(number) => Int(has_main) + number + 1 <= limit
    }
  }
}

spec fn is_line_aligned(proposed: Layout, line_size: Int) -> Bool {
  not proposed.is_split()
    and not proposed.is_parallel()
    and suits_lines(proposed.size(:main), line_size)
}

// Whether a record is a whole number of lines, or a line a whole number of records.
spec fn suits_lines(size: Int, line_size: Int) -> Bool {
  size % line_size == 0 or line_size % size == 0
}

fn add_if_new(edit proposals: List<Proposal>, take proposal: Proposal) {
  if not proposals.any(earlier => earlier.layout == proposal.layout) { proposals.push(proposal) }
}

data Planner { style: Style, line_size: LineSize }

// With a `cold_heat`, unused fields and the clusters that are no hotter go in a cold record.
fn Planner.arrange(self, record: Record, in_order: [Cluster], cold_heat: Int?) -> Layout {
  claim result.fields == record.fields and not result.is_parallel()
  claim if @style is :line_aligned and cold_heat is none { is_line_aligned(result, @line_size) }

  var draft = Draft(record)
  for cluster in in_order {
    invariant every placed in draft.slots { placed?.part is not some(:numbered(_)) }
    invariant cold_heat is not none
      or every placed in draft.slots { placed?.part is not some(:cold) }

    is_cold = cold_heat is some(limit) and cluster.heat <= limit
    @place_cluster(edit draft, cluster, if is_cold { :cold } else { :main })
  }

  arranged = draft.finish(rest: if cold_heat is none { :main } else { :cold })
  if @style is :line_aligned { padded_for_lines(arranged, @line_size) } else { arranged }
}

fn padded_for_lines(plain: Layout, line_size: LineSize) -> Layout {
  claim result.fields == plain.fields and result.slots == plain.slots
  claim every size in result.part_sizes { suits_lines(size, line_size) }

  var padded = copy plain
  for position, size in plain.part_sizes {
    invariant every done in padded.part_sizes[..position] { suits_lines(done, line_size) }

    padded.pad_to(Part.at(position), aligned_size(size, line_size))
  }

  padded
}

// The next size that suits the lines.
fn aligned_size(size: Size, line_size: LineSize) -> Size {
  claim result >= size and suits_lines(result, line_size)

  var step = 1
  while step < min(size, line_size) { step *= 2 }
  size.round_up(step)
}

// Tries the cluster at each promising offset, and keeps the best.
fn Planner.place_cluster(self, edit draft: Draft, cluster: Cluster, part: Part) {
  claim draft.fields == old draft.fields
  claim every i, placed in draft.slots { placed == (old draft.slots)[i] or placed?.part == part }

  // A cold cluster leaves its fixed fields behind.
  var fields = cluster.fields.filter(field => part is :main or not draft.fields[field].is_fixed)
  fields.sort_by(field => -draft.fields[field].shape.alignment)
  best = @starts(draft, fields, part).min_by(start => @score(copy draft, fields, part, start))
    else panic("0 is always a start")
  for field in fields { _ = draft.place(field, part, best) }
}

// A cluster may fill the first gaps, follow all that's placed, or sit beside its own fixed field.
fn Planner.starts(self, draft: Draft, fields: [Size], part: Part) -> List<Size> {
  var starts: List<Size> = [0]
  starts.push_unique(draft.size(part))
  if @style is :line_aligned { starts.push_unique(draft.size(part).round_up(@line_size)) }

  members = fields.map(field => draft.fields[field])
  if members.first_where(field => field.is_fixed) is some(anchor) {
    movable_size = members.sum(field => if field.is_fixed { 0 } else { field.shape.size })
    starts.push_unique(anchor.offset)
    starts.push_unique(anchor.offset - anchor.offset % @line_size)
    if anchor.offset >= movable_size {
      before = anchor.offset - movable_size
      starts.push_unique(before - before % members[0].shape.alignment)
    }
  }

  starts
}

// Lower is better: the lines that the cluster would span, then the record's size, then the bytes
// that the cluster would span.
fn Planner.score(
  self,
  take trial: Draft,
  fields: [Size],
  part: Part,
  start: Size,
) -> (Int, Int, Int) {
  var low = Int.max_value(), high = 0
  for field in fields {
    slot = trial.place(field, part, start)
    low = min(low, slot.offset)
    high = max(high, slot.end())
  }

  // A packed record can begin anywhere in a line, so only the cluster's length matters there.
  into_line = if @style is :line_aligned { low % @line_size } else { 0 }
  ((into_line + high - low).ceil_div(@line_size), trial.size(part), high - low)
}

fn propose_parallel(
  record: Record,
  limit: PartLimit,
  uses: [Int],
  found: [Cluster],
  line_size: LineSize,
) -> List<Proposal> {
  claim every proposal in result {
    proposal.layout.fields == record.fields and is_apart_within(proposal.layout, limit)
  }

  by_cluster = take_apart(record, limit, found.map(cluster => cluster.fields))
  used = List.filled_by(uses.size, field => field).filter(field => uses[field] > 0)
  singles: List<List<Size>> = used.sorted_by(field => -uses[field]).map(field => [field])

  candidates: List<(Strategy, Layout)> = [
    (:parallel(:by_cluster, :packed), by_cluster),
    (:parallel(:by_cluster, :line_aligned), padded_for_lines(by_cluster, line_size)),
    (:parallel(:by_field, :packed), take_apart(record, limit, singles)),
  ]

  var proposals = List<Proposal>()
  for (strategy, apart) in take candidates {
    is_new = proposals.all(earlier => division(earlier.layout) != division(apart))
    if is_new and apart.sizes().size >= 2 { proposals.push(Proposal { strategy, layout: apart }) }
  }

  proposals
}

// Gives each group a numbered part, apart from its fixed fields. The last part takes all that's
// left: the fields that are in no group, and any groups beyond the limit.
fn take_apart(record: Record, limit: PartLimit, groups: [List<Size>]) -> Layout {
  claim result.fields == record.fields and is_apart_within(result, limit)

  numbered_limit = limit - Int(record.fields.any(field => field.is_fixed))
  var draft = Draft(record), number: u32 = 0
  for group in groups {
    invariant draft.fields == record.fields and number < numbered_limit

    if number == numbered_limit - 1 { break }

    var movable = group.filter(field => not record.fields[field].is_fixed)
    movable.sort_by(field => (-record.fields[field].shape.alignment, field))
    for field in movable {
      invariant draft.fields == record.fields and has_parts_up_to(draft, number)

      _ = draft.place(field, :numbered(number), 0)
    }

    if not movable.is_empty() { number += 1 }
  }

  draft.finish(rest: :numbered(number))
}

spec fn has_parts_up_to(draft: Draft, last: Int) -> Bool {
  every i, field in draft.fields {
    field.is_fixed
      or if draft.slots[i] is some(slot) { slot.part is :numbered(number) and number <= last }
  }
}

// For each field, the first field in its part and that part's size. So layouts that have the same
// parts in any order have the same division.
fn division(apart: Layout) -> List<(Size, Size)> {
  var first_fields = Map<Part, Size>(), found = List<(Size, Size)>()
  for field, slot in apart.slots {
    found.push((first_fields.get_or_insert(slot.part, field), apart.size(slot.part)))
  }

  found
}
