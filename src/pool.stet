// The labels that a map's houses share. Millions of houses have only a few thousand numbers between
// them, so sharing saves memory, and a search finds them all in the cache. It never changes an
// answer, since a label is only ever swapped for an equal one.
//
// Each version of the map has its own pool, `Atlas.pool`. A label gets there in three steps:
// 1. As a line of an update arrives, `update.Labeler` spells it, and takes the latest pool's label
//    if there is one. The update's other houses with those names get the same label.
// 2. If another update commits meanwhile, that pool is out of date. So `Update.edits_to_commit`
//    takes the labels again, from the pool of the map that's about to be edited.
// 3. `Atlas.edited` tells a `Recount` of each house that comes or goes. That makes the next pool,
//    which a label joins with its first house and leaves with its last.
//
// Startup reads the whole saved map as if it were one update to an empty one.
import xxh
import ./label { Label, Names }

const max_leaf_size = 32

// One short line can drop millions of labels, and has to work when memory is short. So a recount
// edits the tree whenever it has this many to remove.
const max_set_aside = 100_000

const top_bit: u64 = 1 << 63

// A label, and the number of houses whose names have its hash. If two labels have the same hash,
// only one of them is shared.
data Use { hash: u64, label: Frozen<Label>, houses: Size }

// A tree that forks on each bit of the hash in turn, so that a new version of the map shares most
// of it with the last. A leaf is sorted by hash.
pub type Pool { root: Frozen<Node> }

type Node = leaf(List<Use>) | fork(zero: Frozen<Node>, one: Frozen<Node>, padding: Padding)

// This makes a node larger than a label's parts. Otherwise new labels fill the scattered gaps that
// old nodes leave, which made searching a million of them three times as slow.
type Padding = [u64; padding_words]
const padding_words = 16

// A label is found by the hash of its names.
pub fn hash_of(names: Names) -> u64 {
  var hash: u64 = 0
  for name in names { hash = xxh.xxh64(name, seed: hash) }
  hash
}

pub fn Pool.empty() -> Pool { Pool { root: leaf_of([]) } }

// Returns the pool's own copy of this label, if it has one.
pub fn Pool.shared(self, label: Frozen<Label>) -> Frozen<Label> {
  claim identical(result, label)

  if @root.find(hash_of(label.names), top_bit) is some(own) and own == label { own } else { label }
}

fn Node.find(self, hash: u64, bit: u64) -> Frozen<Label>? {
  match self {
    :leaf(uses) => uses.first_where(use => use.hash == hash)?.label
    :fork(zero, _, _) if (hash & bit) == 0 => zero.find(hash, bit >> 1)
    :fork(_, one, _) => one.find(hash, bit >> 1)
  }
}

// A pool that's being edited. It sets its changes aside, by hash, so that the tree isn't copied for
// every house.
pub type Recount {
  root: Frozen<Node>,
  houses_gained: Map<u64, Int> = Map(),  // for each label that was added or removed
  added: Map<u64, Frozen<Label>> = Map(),
}

pub fn Recount.new(pool: Pool) -> Recount { Recount { root: pool.root } }

pub fn Recount.add(edit self, houses: [Frozen<Label>]) {
  for label in houses {
    hash = hash_of(label.names)
    @houses_gained.increment(hash)
    if not @added.has(hash) { @added[hash] = label }
  }
}

// A label leaves the pool with its last house.
pub fn Recount.remove(edit self, houses: [Frozen<Label>]) {
  for label in houses { @houses_gained.get_or_insert(hash_of(label.names), 0) -= 1 }
  if @labels_only_removed() > max_set_aside { @edit_tree() }
}

// Those that were added don't count, since the size of an update already limits them.
fn Recount.labels_only_removed(self) -> Int { @houses_gained.size - @added.size }

// Makes the changes that were set aside, and carries on with none.
fn Recount.edit_tree(edit self) { self = Recount(@pool()) }

pub fn Recount.pool(self) -> Pool {
  var hashes = @houses_gained.filter_map((hash, gained) => if gained != 0 { hash } else { none })
  hashes.sort()
  Pool { root: @changed(@root, hashes, top_bit) }
}

// The hashes are sorted, and are those under this node whose number of houses has changed.
fn Recount.changed(self, node: Frozen<Node>, hashes: [u64], bit: u64) -> Frozen<Node> {
  require bit > 0  // Hashes that differ only in their last few bits fit in one leaf.
  decreases bit

  if hashes.is_empty() { return node }
  if node is :leaf(uses) {
    fresh = hashes.filter(hash => uses.all(use => use.hash != hash))
    if uses.size + fresh.size <= max_leaf_size { return leaf_of(@recounted(uses, fresh)) }
  }

  (zero, one) = node.halves(bit)
  ones = hashes.partition_point(hash => (hash & bit) == 0)
  joined(@changed(zero, hashes[..ones], bit >> 1), @changed(one, hashes[ones..], bit >> 1))
}

fn Recount.recounted(self, uses: [Use], fresh: [u64]) -> List<Use> {
  var counted = uses + fresh.map(hash => Use { hash, label: @added[hash], houses: 0 })
  for edit use in counted { use.houses += @houses_gained.get(use.hash) else 0 }
  counted.retain(use => use.houses > 0)
  counted.sort_by(use => use.hash)
  counted
}

fn Node.halves(self, bit: u64) -> (Frozen<Node>, Frozen<Node>) {
  match self {
    :fork(zero, one, _) => (zero, one)
    :leaf(uses) => {
      ones = uses.partition_point(use => (use.hash & bit) == 0)
      (leaf_of(uses[..ones]), leaf_of(uses[ones..]))
    }
  }
}

// Two small leaves become one, so the tree shrinks with the map.
fn joined(take zero: Frozen<Node>, take one: Frozen<Node>) -> Frozen<Node> {
  if zero is :leaf(low) and one is :leaf(high) and low.size + high.size <= max_leaf_size {
    return leaf_of(low + high)
  }

  Frozen.of(Node.fork(zero, one, [0; padding_words]))
}

fn leaf_of(take uses: List<Use>) -> Frozen<Node> {
  uses.shrink_to_fit()
  Frozen.of(Node.leaf(uses))
}
