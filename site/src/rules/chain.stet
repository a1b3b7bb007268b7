// The chain of hands, and how it moves on a beat. Engineers know it as a linear-feedback shift
// register.
import ./group { Group, Headcount, Person, max_people }

// `tied` is those who have a string to the first person, who may be one of them.
pub data Chain { size: Headcount, squeezing: Group, tied: Group }
  where squeezing.fits(size) and tied.fits(size)

// Anyone who has no place in the row is left out.
pub fn Chain.new(size: Headcount, squeezing: Group, tied: Group) -> Chain {
  Chain { size, squeezing: squeezing.cut_to(size), tied: tied.cut_to(size) }
}

pub fn Chain.last_person(self) -> Person { @size - 1 }

// A string tugs while the person it's tied to is squeezing.
pub fn Chain.tugging(self) -> Group { @tied.shared_with(@squeezing) }

// Whether an odd number of the first `count` people are both tied and squeezing.
spec fn has_odd_tugs(chain: Chain, count: Int) -> Bool {
  require 0 <= count <= max_people

  if count == 0 { return false }
  has_odd_tugs(chain, count - 1) != (chain.tied.has(count - 1) and chain.squeezing.has(count - 1))
}

// The chain one beat later.
pub fn Chain.next(self) -> Chain {
  // Each squeeze moves exactly one person, and none appears or vanishes along the way.
  claim every person in 1..max_people {
    if person < @size { result.squeezing.has(person) == @squeezing.has(person - 1) }
  }

  claim result.squeezing.has(0) == has_odd_tugs(self, max_people)
  claim result.size == @size and result.tied == @tied

  // A squeeze never comes from nowhere, and the last person's string keeps a chain alive.
  claim if @squeezing.is_empty() { result.squeezing.is_empty() }
  claim if @tied.has(@size - 1) and result.squeezing.is_empty() { @squeezing.is_empty() }

  first: u16 = if @tugging().count() % 2 == 1 { 1 } else { 0 }
  Chain { ..self, squeezing: Group { bits: (@squeezing.bits <<% 1) | first }.cut_to(@size) }
}

// The chain some beats later. The claims about loops and rhythms are stated with this.
pub spec fn later(chain: Chain, beats: Int) -> Chain {
  claim result.size == chain.size and result.tied == chain.tied

  if beats <= 0 { chain } else { later(chain, beats - 1).next() }
}

pub fn Chain.after(self, beats: Size) -> Chain {
  claim result == later(self, beats)

  var now = self
  for beat in 0..beats {
    invariant now == later(self, beat)

    now = now.next()
  }

  now
}

// The chain on each of its next `count` beats, starting with this one.
pub fn Chain.beats(self, count: Size) -> List<Chain> {
  claim result.size == count
  claim every beat in 0..count { result[beat] == later(self, beat) }

  var beats = List<Chain>(), now = self
  for beat in 0..count {
    invariant now == later(self, beat)

    beats.push(now)
    now = now.next()
  }

  beats
}

pub fn Chain.resized(self, size: Headcount) -> Chain {
  // Those who stay keep their squeezes and strings, and a newcomer has neither.
  claim result.size == size
  claim every person in 0..max_people {
    stays = person < min(size, @size)
    result.squeezing.has(person) == (stays and @squeezing.has(person))
      and result.tied.has(person) == (stays and @tied.has(person))
  }

  Chain(size, @squeezing, @tied)
}

pub fn Chain.with_squeeze_toggled(self, person: Person) -> Chain {
  Chain(@size, @squeezing.toggled(person), @tied)
}

pub fn Chain.with_string_toggled(self, person: Person) -> Chain {
  Chain(@size, @squeezing, @tied.toggled(person))
}
