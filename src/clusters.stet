// Groups the fields that are used together.
import graph { UnionFind }
import ./affinity { Pair, Profile }

// `heat` is the number of uses of the cluster's busiest field.
pub data Cluster { fields: List<Size>, heat: Int }

// Returns the clusters in the order in which to lay them out. A field that's never used is in none.
pub fn find(profile: Profile) -> List<Cluster> { chained(grouped(profile), profile) }

// Measuring against the busier field keeps a rare field out of a hot cluster, even if it's never
// used without that cluster.
fn is_strong(pair: Pair, profile: Profile) -> Bool {
  pair.affinity > max(profile.uses[pair.first], profile.uses[pair.second]) / 2
}

fn grouped(profile: Profile) -> List<Cluster> {
  var sets = UnionFind()
  for pair in profile.pairs() {
    if is_strong(pair, profile) { _ = sets.union(pair.first, pair.second) }
  }

  var by_root = Map<Size, Cluster>()
  for field, count in profile.uses {
    if count == 0 { continue }
    edit cluster = by_root.get_or_insert(sets.find(field), Cluster { fields: [], heat: 0 })
    cluster.fields.push(field)
    cluster.heat = max(cluster.heat, count)
  }

  by_root.values()
}

// Starts with the hottest cluster, and follows each with the one that's most often used with it.
fn chained(take left: List<Cluster>, profile: Profile) -> List<Cluster> {
  var chain = List<Cluster>(), previous = List<Size>()
  while left.find_min_by(each => (-affinity_between(previous, each.fields, profile), -each.heat))
      is some(next) {
    previous = left[next].fields
    chain.push(left.remove(next))
  }

  chain
}

fn affinity_between(these: [Size], those: [Size], profile: Profile) -> Int {
  these.sum(a => those.sum(b => profile.affinity(a, b)))
}
