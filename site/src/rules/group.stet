// A group is some of the people in the row, such as those who are squeezing.

pub const max_people = 16

pub type Headcount = Int where 1 <= it <= max_people

// A place in the row. The first person is 0.
pub type Person = Int where 0 <= it < max_people

// Each person has a bit, so that following a loop of 65,535 beats is quick.
pub data Group { bits: u16 = 0 }

pub fn Group.of(people: [Person]) -> Group {
  claim every person in 0..max_people { result.has(person) == people.has(person) }

  var bits: u16 = 0
  for person in people { bits |= u16(1) << person }
  Group { bits }
}

pub fn Group.has(self, person: Person) -> Bool { (@bits >> person) & 1 == 1 }

pub fn Group.count(self) -> Int { @bits.count_ones() }

pub fn Group.is_empty(self) -> Bool { @bits == 0 }

// Lists the members from the front of the row to the back.
pub fn Group.members(self) -> List<Person> {
  claim result.size <= max_people
  claim every person in 0..max_people { result.has(person) == @has(person) }
  claim every second in 0..result.size {
    every first in 0..second { result[first] < result[second] }
  }

  var members = List<Person>()
  for person in 0..max_people {
    if @has(person) { members.push(person) }
  }

  members
}

pub fn Group.toggled(self, person: Person) -> Group {
  claim every other in 0..max_people { result.has(other) == (@has(other) != (other == person)) }

  Group { bits: @bits ^ (u16(1) << person) }
}

pub fn Group.shared_with(self, other: Group) -> Group {
  claim every person in 0..max_people { result.has(person) == (@has(person) and other.has(person)) }

  Group { bits: @bits & other.bits }
}

// Whether every member has a place in a row of this size.
pub fn Group.fits(self, size: Headcount) -> Bool { u32(@bits) >> size == 0 }

// Leaves out the members who have no place in a row of this size.
pub fn Group.cut_to(self, size: Headcount) -> Group {
  claim result.fits(size)
  claim every person in 0..max_people { result.has(person) == (@has(person) and person < size) }

  Group { bits: @bits & u16.wrap((u32(1) << size) - 1) }
}

// How many different groups a row of this size has, counting the empty one.
pub fn group_count(size: Headcount) -> Int { 1 << size }
