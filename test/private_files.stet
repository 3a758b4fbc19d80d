// Checks that the machine's other users can't read who blocked whom.
import file_details
import io
import ./support/broker { name_of, sign_in, with_broker }

fn check_private(path: Path) {
  details = file_details.metadata(path, false) else panic("{path} is missing")
  if (details.mode & 0o077) != 0 { panic("{path} has the mode {details.mode.to_radix(8, 3)}") }
}

fn main() {
  with_broker(1, "2G", () => {
    var client = sign_in(0)
    client.request(["block {name_of(1)}"])
  })

  entries = io.walk("data", enter: _ => true)
  if entries.is_empty() { panic("nothing was saved") }
  check_private("data")
  for entry in entries { check_private("data/{entry.name}") }
}
