// The game's modes, which the operator lists. A mode decides how many places a party has.
import ./players { Places }

pub type Modes = Map<Text, Places>

// Reads a list such as "duo=2,squad=4".
pub fn parse(text: Str) -> Modes? {
  var modes = Map<Text, Places>()
  for entry in text.split(',') {
    (name, places) = entry.cut('=')
    if name.words().list() != [name] or modes.has(name) { return none }
    modes[name] = try Places.of(try (try places).parse_digits(10))
  }

  modes
}

expect parse("solo=1,raid=16") == Map.of_pairs([("solo", 1), ("raid", 16)])
expect parse(each("", "duo", "duo=", "=2", "duo=0", "raid=17", "duo=2,", "duo=2,duo=3")) is none
expect parse("duo=2, trio=3") is none
