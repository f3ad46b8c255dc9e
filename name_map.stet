// A map from names to fractions, whose copies share what they have in common.
//
// Each node of a tree keeps a map of all the figures below it. With a plain Map, a tree that has a
// new figure at each level would need memory for the square of its depth.

import fnv
import splitmix
import ./fraction { Fraction }

pub data Entry { name: Text, number: Fraction }

// This is a digital search tree. Each level goes left or right by the next bit of a name's hash,
// which keeps it shallow with no rebalancing.
pub type NameMap { root: Frozen<Fork>? }

type Fork { entry: Frozen<Entry>, bit: Bit, size: Size, left: NameMap, right: NameMap }
type Bit = Int where 0 <= it < 64

pub fn NameMap.empty() -> NameMap { NameMap { root: none } }

pub fn NameMap.size(self) -> Size { @root?.size else 0 }

pub fn NameMap.has(self, name: Str) -> Bool { @get(name) is not none }

pub fn NameMap.get(self, name: Str) -> read Fraction? { @find(name, hash_of(name)) }

fn NameMap.find(self, name: Str, hash: u64) -> read Fraction? {
  fork = try @root
  if fork.entry.name == name { return fork.entry.number }
  if turns_left(hash, fork.bit) { fork.left.find(name, hash) } else { fork.right.find(name, hash) }
}

// Adds an entry, or replaces the one that has this name.
pub fn NameMap.put(edit self, name: Str, take number: Fraction) {
  self = @with_entry(Frozen.of(Entry { name, number }), hash_of(name), 0)
}

fn NameMap.with_entry(self, take entry: Frozen<Entry>, hash: u64, bit: Bit) -> NameMap {
  some(fork) = @root else return join(entry, bit, NameMap.empty(), NameMap.empty())
  next = (fork.bit + 1) % 64
  if fork.entry.name == entry.name {
    join(entry, fork.bit, fork.left, fork.right)
  } else if turns_left(hash, fork.bit) {
    join(fork.entry, fork.bit, fork.left.with_entry(entry, hash, next), fork.right)
  } else {
    join(fork.entry, fork.bit, fork.left, fork.right.with_entry(entry, hash, next))
  }
}

fn join(take entry: Frozen<Entry>, bit: Bit, take left: NameMap, take right: NameMap) -> NameMap {
  size = left.size() + 1 + right.size()
  NameMap { root: Frozen.of(Fork { entry, bit, size, left, right }) }
}

// Returns each entry once, in no useful order.
pub fn NameMap.entries(self) -> List<Frozen<Entry>> {
  some(fork) = @root else return []
  fork.left.entries() + [fork.entry] + fork.right.entries()
}

fn hash_of(name: Str) -> u64 { splitmix.mix(fnv.hash_64(name.bytes)) }
fn turns_left(hash: u64, bit: Bit) -> Bool { ((hash >> bit) & 1) == 0 }
