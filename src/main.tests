// Runs the real main on a simulated network, disk and clock, and tests how it starts and stops. The
// other scenes are in scenes/, with a file for each subject.
import server/scenarios { checkpoint, send_sigterm, set_disk_fault, start, write_bytes }
import ./scenes/clients { publish, receive, send, sign_in }
import ./model { Who }

with scenarios

const arguments: List<Text> = ["--listen", "127.0.0.1:8090", "--tokens", "tokens"]

pub fn fan_names(fans: Size) -> List<Text> { List.filled_by(fans, i => "fan{i.zero_pad(29)}") }

pub fn with_server(scenario: fn(), fans: Size = 0, flags: List<Text> = []) {
  names = Who.all.map(who => "{who.name}") + fan_names(fans)
  tokens = names.map(name => "{name} 0 the-secret-token-of-{name}\n").join("")
  words = arguments + flags
  scenarios.run(main, settings: words.map(word => word[..]), files: [("tokens", tokens)], scenario)
}

test "a shutdown doesn't wait for an idle client" {
  with_server(() => {
    sign_in("ann")
    since = checkpoint()
    send_sigterm()
    expect since.exit_codes() == [0]
    expect checkpoint().at - since.at < 1000
    expect receive("ann") == "bye shutdown"
  })
}

test "a shutdown doesn't wait for a slow disk" {
  with_server(() => {
    sign_in("ann")
    set_disk_fault(:slow(30s))
    _ = write_bytes("ann", "block bo\n", 100ms)
    since = checkpoint()
    send_sigterm()
    expect checkpoint().at - since.at <= 4000
    expect receive("ann") == "error try_again\nbye shutdown"
  })
}

test "the broker won't start with a name that nobody could block" {
  scenarios.run(main, autostart: false, files: [("tokens", "Ann 0 a-long-secret-token\n")], () => {
    since = checkpoint()
    start(arguments)
    expect since.exit_codes() == [2]
  })
}

test "the broker won't start with a bad list of modes" {
  scenarios.run(main, autostart: false, files: [("tokens", "ann 0 a-long-secret-token\n")], () => {
    since = checkpoint()
    start(arguments + ["--modes", "raid=17"])
    expect since.exit_codes() == [2]
  })
}

test "the operator's modes replace the defaults" {
  with_server(
    () => {
      sign_in("ann")
      expect send("ann", publish(mode: "pair")) == "ok"
      expect send("ann", publish(mode: "squad")) == "bye bad_mode"
    },
    flags: ["--modes", "pair=2,raid=16"],
  )
}
