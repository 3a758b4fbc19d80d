// Why a block's direction changes no verdict on a join that leaves out one of its two players.
part of joining

pub spec fn all_differ_only_between(a: [Player], b: [Player], pair: (Name, Name)) -> Bool {
  a.size == b.size and every i in 0..a.size { players.differ_only_between(a[i], b[i], pair) }
}

// What two players have said about each other only counts if both of them take part.
pub proof fn verdict_ignores_block_direction(
  newcomers: ([Player], [Player]),
  hosts: ([Player], [Player]),
  pair: (Name, Name),
) {
  require all_differ_only_between(newcomers.0, newcomers.1, pair)
    and all_differ_only_between(hosts.0, hosts.1, pair)
  require (every member in hosts.0 + newcomers.0 { member.name != pair.0 })
    or (every member in hosts.0 + newcomers.0 { member.name != pair.1 })
  claim verdict(newcomers.0, hosts.0) == verdict(newcomers.1, hosts.1)

  a = hosts.0 + newcomers.0
  b = hosts.1 + newcomers.1
  prove all_differ_only_between(a, b, pair)
  prove is_free_of_blocks(a) == is_free_of_blocks(b)
  prove privacy_allows(newcomers.0, hosts.0) == privacy_allows(newcomers.1, hosts.1)
  prove has_room(newcomers.0, hosts.0) == has_room(newcomers.1, hosts.1)  // from sizes and modes
  prove has_one_version(a) == has_one_version(b)
  prove has_common_map(a) == has_common_map(b)
}
