import ./names { Name }
import ./samples { player }

test "every newcomer needs a place, in each host's mode" {
  pair = [player("ann"), player("bo")]
  expect admission(pair, [player("cy"), player("di")]) == :joinable
  expect admission(pair, [player("cy"), player("di"), player("eve")]) == :full
  expect admission(pair, [player("cy"), player("di", places: 3)]) == :full
  expect admission([player("ann", places: 1)], [player("cy", places: 2)]) == :joinable
}

test "everyone needs the same version" {
  odd_one = each(0..4)
  names: List<Name> = ["ann", "bo", "cy", "di"]
  four = List.filled_by(4, i => player(names[i], version: if i == odd_one { "2" } else { "1" }))
  expect admission(four[..2], four[2..]) == :version
}

test "one map has to be owned by all, and not just by each pair" {
  ann = player("ann", maps: ["dust", "port"])
  bo = player("bo", maps: ["port", "mill"])
  cy = player("cy", maps: ["mill", "dust"])
  expect admission([ann], [cy]) == :joinable
  expect admission([ann, bo], [cy]) == :maps
  expect admission([ann], [player("cy", maps: [])]) == :maps
}

test "each host's privacy counts, and a newcomer's doesn't" {
  pair = [player("ann", privacy: :closed), player("bo")]
  cy = player("cy")
  expect admission(pair, [cy]) == :joinable
  expect admission(pair, [cy, player("di", privacy: :closed)]) == :unavailable
  expect admission(pair, [cy, player("di", privacy: :friends, friends: ["ann"])]) == :unavailable
  expect admission(pair, [cy, player("di", privacy: :friends, friends: ["ann", "bo"])]) == :joinable
}

test "a block between any two members looks like a closed party, whatever else is wrong" {
  names: List<Name> = ["ann", "bo", "cy", "di"]
  blocker = each(0..4)
  blocked = names[(blocker + each(1..4)) % 4]
  places = each(3, 4)
  version: Text = each("1", "2")
  map: Text = each("dust", "port")
  four = List.filled_by(4, i => {
    blocks: List<Name> = if i == blocker { [blocked] } else { [] }
    if i == 3 {
      player("di", places: places, version: version, maps: [map], blocks: blocks)
    } else {
      player(names[i], blocks: blocks)
    }
  })

  closed = [
    player("cy", privacy: :closed),
    player("di", places: places, version: version, maps: [map]),
  ]

  expect admission(four[..2], four[2..]) == :unavailable
  expect admission([player("ann"), player("bo")], closed) == :unavailable
}

test "a block on an outsider doesn't count" {
  expect admission([player("ann", blocks: ["eve"])], [player("bo", blocks: ["eve"])]) == :joinable
}
