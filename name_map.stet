// A map from names to fractions, whose copies share what they have in common.
//
// Each node of a tree keeps a map of all the figures below it. With a plain Map, a tree that has a
// new figure at each level would need memory for the square of its depth.

import fnv
import splitmix
import ./fraction { Fraction }
import ./rational { Rational }

pub data Entry { name: Text, number: Fraction }

// This is a digital search tree. Each level goes left or right by the next bit of a name's hash,
// which keeps it shallow with no rebalancing.
pub type NameMap { root: Frozen<Fork>? }

type Fork { entry: Frozen<Entry>, bit: Bit, size: Size, left: NameMap, right: NameMap }
  claim are_sorted(@entry, @bit, @left, @right)

type Bit = Int where 0 <= it < 64

pub fn NameMap.empty() -> NameMap {
  claim every name: Text { result.value_of(name) is none }

  NameMap { root: none }
}

pub fn NameMap.is_empty(self) -> Bool {
  claim if result {
    every name: Text { @value_of(name) is none }
  }

  @root is none
}

pub fn NameMap.size(self) -> Size { @root?.size else 0 }

pub fn NameMap.has(self, name: Str) -> Bool {
  claim result == (@value_of(name) is not none)

  @get(name) is not none
}

pub fn NameMap.get(self, name: Str) -> read Fraction? {
  claim result?.value() == @value_of(name)

  @find(name, hash_of(name))
}

fn NameMap.find(self, name: Str, hash: u64) -> read Fraction? {
  proved require hash == hash_of(name)
  claim result?.value() == @value_of(name)

  fork = try @root
  if fork.entry.name == name { return fork.entry.number }
  if turns_left(hash, fork.bit) { fork.left.find(name, hash) } else { fork.right.find(name, hash) }
}

// Adds an entry, or replaces the one that has this name.
pub fn NameMap.put(edit self, name: Str, take number: Fraction) {
  claim @value_of(name) == (old number).value()
  claim every other: Text {
    other == name or @value_of(other) == (old self).value_of(other)
  }

  self = @with_entry(Frozen.of(Entry { name, number }), hash_of(name), 0)
}

fn NameMap.with_entry(self, take entry: Frozen<Entry>, hash: u64, bit: Bit) -> NameMap {
  spec name = (old entry).name

  proved require hash == hash_of(entry.name)
  claim result.value_of(name) == (old entry).number.value()
  claim every other: Text { other == name or result.value_of(other) == @value_of(other) }

  some(fork) = @root else return join(entry, bit, NameMap.empty(), NameMap.empty())
  next = (fork.bit + 1) % 64
  if fork.entry.name == entry.name {
    join(entry, fork.bit, fork.left, fork.right)
  } else if turns_left(hash, fork.bit) {
    join(fork.entry, fork.bit, fork.left.with_entry(entry, hash, next), fork.right)
  } else {
    join(fork.entry, fork.bit, fork.left, fork.right.with_entry(entry, hash, next))
  }
}

fn join(take entry: Frozen<Entry>, bit: Bit, take left: NameMap, take right: NameMap) -> NameMap {
  proved require are_sorted(entry, bit, left, right)

  size = left.size() + 1 + right.size()
  NameMap { root: Frozen.of(Fork { entry, bit, size, left, right }) }
}

// Returns each entry once, in no useful order.
pub fn NameMap.entries(self) -> List<Frozen<Entry>> {
  claim every entry in result { @value_of(entry.name) == entry.number.value() }
  claim every name: Text {
    if @value_of(name) is not none {
      any entry in result { entry.name == name }
    }
  }

  claim every j in 0..result.size {
    every i in 0..j { result[i].name != result[j].name }
  }

  some(fork) = @root else return []
  fork.left.entries() + [fork.entry] + fork.right.entries()
}

fn hash_of(name: Str) -> u64 { splitmix.mix(fnv.hash_64(name.bytes)) }
fn turns_left(hash: u64, bit: Bit) -> Bool { ((hash >> bit) & 1) == 0 }

// The claims above are written in terms of these definitions, which are never compiled.

// This looks everywhere, and doesn't go by the hash.
pub spec fn NameMap.value_of(self, name: Str) -> Rational? {
  fork = try @root
  if fork.entry.name == name { return fork.entry.number.value() }
  fork.left.value_of(name) else fork.right.value_of(name)
}

// Each name below an entry differs from it, and is on the side that its hash says.
spec fn are_sorted(entry: Entry, bit: Bit, left: NameMap, right: NameMap) -> Bool {
  left.value_of(entry.name) is none and right.value_of(entry.name) is none and every name: Text {
    if turns_left(hash_of(name), bit) {
      right.value_of(name) is none
    } else {
      left.value_of(name) is none
    }
  }
}
