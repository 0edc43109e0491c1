// What's remembered of each evening that has been played.
import json { Json }
import ./gossip { Scrap }
import ./hearts { Hearts }
import ./line { Strand }
import ./rumor { Thimble }

// Hearts add up over every try. The gossip is from the last try that caused any, and the thimble is
// from the first that planted the rumor.
pub data Memory { hearts: Hearts = Hearts {}, gossip: List<Scrap> = [], thimble: Thimble? = none }
Memory is Json

// The key is the evening's number. Other modules can write to it only by `record` and `plant`.
pub type Album { pub readonly evenings: Map<Int, Memory> = Map() }
pub Album is Json

pub fn Album.new() -> Album { Album {} }

pub fn Album.memory(self, number: Int) -> Memory {
  claim if @evenings.get(number) is some(memory) {
    result == memory
  } else {
    not has_a_heart(result) and result.gossip.is_empty() and result.thimble is none
  }

  @evenings.get(number) else Memory {}
}

spec fn has_a_heart(memory: Memory) -> Bool {
  memory.hearts.upper or memory.hearts.lower or memory.hearts.bell
}

pub fn Album.record(edit self, number: Int, won: Hearts, gossip: [Scrap]) {
  spec before = old @memory(number).hearts
  claim @memory(number).hearts.upper == (before.upper or won.upper)
  claim @memory(number).hearts.lower == (before.lower or won.lower)
  claim @memory(number).hearts.bell == (before.bell or won.bell)
  claim @memory(number).gossip
    == if gossip.is_empty() { old @memory(number).gossip } else { gossip }
  claim @memory(number).thimble == old @memory(number).thimble
  claim every other, memory in old @evenings { other == number or @evenings.get(other) == memory }
  claim every other: Int {
    @evenings.has(other) == (other == number or (old @evenings).has(other))
  }

  edit memory = @evenings.get_or_insert(number, Memory {})
  if won.upper { memory.hearts.upper = true }
  if won.lower { memory.hearts.lower = true }
  if won.bell { memory.hearts.bell = true }
  if not gossip.is_empty() { memory.gossip = gossip }
}

// It takes both notes' hearts, which an evening can lack here only if the save was lost mid-try.
pub fn Album.plant(edit self, number: Int, won: Thimble) {
  spec before = old @memory(number)
  spec is_first = before.hearts.upper and before.hearts.lower and before.thimble is none
  claim @memory(number).thimble == if is_first { some(won) } else { before.thimble }

  // Nothing else changes, so the letters and the open evenings are as they were.
  claim @memory(number).hearts == before.hearts and @memory(number).gossip == before.gossip
  claim every other: Int {
    @evenings.has(other) == (old @evenings).has(other)
      and (other == number or @memory(other) == (old self).memory(other))
  }

  if edit @evenings.get(number) is some(memory) {
    if memory.hearts.keeps_both() and memory.thimble is none { memory.thimble = won }
  }
}

// The last evening that can be played. It takes one heart to move on to the next.
pub fn Album.latest(self) -> Int {
  claim result >= 1 and not has_a_heart(@memory(result))
  claim every earlier in 1..result { has_a_heart(@memory(earlier)) }

  var number = 1
  while @memory(number).hearts.count() > 0 { number += 1 }
  number
}

// The evenings that have been reached and played, in order. A save that's been edited by hand may
// name others, which count for nothing.
pub fn Album.played(self) -> List<Int> {
  latest = @latest()
  @evenings.keys().filter(number => 1 <= number <= latest).sorted()
}

pub fn Album.letter_count(self) -> Int {
  @played().sum(number => Strand.all.count(strand => @memory(number).hearts.keeps(strand)))
}

pub fn Album.thimble_count(self) -> Int {
  @played().count(number => @memory(number).thimble is not none)
}
