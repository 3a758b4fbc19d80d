// Parses the lines that clients send. README.md describes them.
import ./contacts { Action, Relation }
import ./hub { PartyChange }
import ./modes { Modes }
import ./names { Name }
import ./players { Publication }
import ./publishing

pub type Request =
  | ping
  | publish(Publication)
  | change_party(PartyChange)
  | change_contact(Action, Name)
  | list_contacts(Relation)
  | list_missing

// Why a line can't be accepted. The client is told the case's name.
pub type BadLine = bad_command | bad_name

fn words_of(line: [u8]) -> List<Str> {
  text = line.utf8() else fail BadLine.bad_command
  text.words().list()
}

fn parse_name(word: Str) -> Name { Name.of(word) else fail BadLine.bad_name }

// Returns the token in a connection's first line.
pub fn parse_hello(line: [u8]) -> Text {
  ["hello", token] = words_of(line) else fail BadLine.bad_command
  token
}

pub fn parse_request(player: Name, line: [u8], modes: Modes) -> Request {
  words = words_of(line)
  match words {
    ["ping"] => :ping
    ["publish", ..] => :publish(publishing.parse(player, words[1..], modes))
    ["join", friend] => :change_party(:join(parse_name(friend)))
    ["leave"] => :change_party(:leave)
    ["remove", companion] => :change_party(:remove(parse_name(companion)))
    ["missing"] => :list_missing
    ["friends"] => :list_contacts(:friend)
    ["blocks"] => :list_contacts(:blocked)
    [verb, other] => {
      action = Action.from_name(verb) else fail BadLine.bad_command
      :change_contact(action, parse_name(other))
    }
    else => fail BadLine.bad_command
  }
}
