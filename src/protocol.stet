// Parses the lines that clients send. README.md describes them.

pub type Request = ping

// Why a line can't be accepted. The client is told the case's name.
pub type BadLine = bad_command

fn words_of(line: [u8]) -> List<Str> {
  text = line.utf8() else fail BadLine.bad_command
  text.words().list()
}

// Returns the token in a connection's first line.
pub fn parse_hello(line: [u8]) -> Text {
  ["hello", token] = words_of(line) else fail BadLine.bad_command
  token
}

pub fn parse_request(line: [u8]) -> Request {
  match words_of(line) {
    ["ping"] => :ping
    else => fail BadLine.bad_command
  }
}
