const good = "party=cy,ann mode=duo version=1.4 maps=dust,port privacy=friends"

fn parse_line(line: Str) -> Publication {
  parse("bo", line.words().list(), Map.of_pairs([("duo", 2)]))
}

fn numbered(count: Size) -> Text { List.filled_by(count, i => "n{i}").join(",") }

test "the fields can come in any order" {
  line = each(good, "privacy=friends maps=port,dust,port version=1.4 mode=duo party=ann,bo,cy,ann")
  expect parse_line(line).presence.value == Presence {
    party: ["ann", "bo", "cy"],
    mode: Mode { name: "duo", places: 2 },
    version: "1.4",
    maps: Set.of(["dust", "port"]),
    privacy: :friends,
  }
}

test "a list can be empty" {
  presence = parse_line("party= mode=duo version=1 maps= privacy=open").presence
  expect presence.party == ["bo"] and presence.maps.is_empty()
}

test "only a star keeps the party" {
  party = each("*", "", "bo", "cy")
  expect parse_line(good.replace("cy,ann", party)).keeps_party == (party == "*")
}

test "each field is needed exactly once" {
  expect parse_line(good.replace(each(good.words().list()), "")) fails :bad_fields
  expect parse_line("{good} {each("privacy=open", "color=red", "party")}") fails :bad_fields
  expect parse_line(good.replace("party=cy,ann", "party")) fails :bad_fields
}

test "a bad value is named" {
  expect parse_line(
    good.replace("cy,ann", each("Cy", "cy,", ",", "*,cy", "cy,*", "**"))
  ) fails :bad_party
  expect parse_line(good.replace("duo", each("", "trio"))) fails :bad_mode
  expect parse_line(good.replace("1.4", each("", "1".repeat(65)))) fails :bad_version
  expect parse_line(good.replace("port", each("", "p".repeat(65)))) fails :bad_maps
  expect parse_line(good.replace("friends", each("", "hidden"))) fails :bad_privacy
}

test "a party has at most 16 members, and a player at most 256 maps" {
  expect parse_line(good.replace("cy,ann", numbered(15))).presence.party.size == 16
  expect parse_line(good.replace("cy,ann", numbered(16))) fails :bad_party
  expect parse_line(good.replace("dust,port", numbered(256))).presence.maps.size == 256
  expect parse_line(good.replace("dust,port", numbered(257))) fails :bad_maps
}
