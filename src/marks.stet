// A set of names that's cheap to copy, for the answers that a watcher has yet to look at again.
//
// A change to the hub copies each row that it edits, and it may edit one for every friend of a
// whole party. So the names are kept in small batches, which the copies share.
import ./names { Name }

const batch_size = 32

pub type Marks { batches: List<Frozen<Set<Name>>> = [] }

pub fn Marks.new() -> Marks {
  claim every name: Name { not result.has(name) }

  Marks {}
}

pub fn Marks.has(self, name: Name) -> Bool { @batches.any(batch => batch.value.has(name)) }

pub fn Marks.is_empty(self) -> Bool {
  claim if result {
    every name: Name { not @has(name) }
  }

  @batches.is_empty()
}

pub fn Marks.add(edit self, name: Name) {
  proved require not @has(name)
  claim every other: Name { @has(other) == (other == name or (old self).has(other)) }

  if @batches.last() is some(last) and last.value.size < batch_size {
    @batches[@batches.size - 1].edit_value(batch => _ = batch.add(name))
  } else {
    @batches.push(Frozen.of(Set.of([name])))
  }
}

pub fn Marks.to_set(self) -> Set<Name> {
  claim every name: Name { result.has(name) == @has(name) }

  var all = Set<Name>()
  for batch in @batches { all.add_all(batch.value) }
  all
}

test "marks hold just the names that were added, and a copy doesn't see later ones" {
  var marks = Marks(), added = Set<Name>()
  for i in 0..100 {
    name = Name.of("{i}") else panic("digits make a valid name")
    earlier = copy marks
    marks.add(name)
    added.add(name)
    expect marks.has(name) and not earlier.has(name)
    expect marks.to_set() == added
    expect earlier.is_empty() == (i == 0)
  }
}
