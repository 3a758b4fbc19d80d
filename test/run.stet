// Runs the built broker on real sockets. The program's path is in PROGRAM, and a free port in PORT.
import exec
import io
import net
import settings
import server/listener

const players = 100

fn main() {
  program = Env.get("PROGRAM") else panic("PROGRAM isn't set")
  port = settings.port("PORT") else panic("PORT isn't set")
  io.save("tokens", List.filled_by(players, i => "p{i} 0 the-secret-token-of-p{i}\n").join(""))
  command = exec.any_program(program, ["--listen", "127.0.0.1:{port}", "--tokens", "tokens"])
  :started(server) = exec.start(command, exec.Start { output: :pipe, error: :inherit })
    else panic("the server didn't start")
  if Exec.stream(server, :output)?.next() is none { panic("the server didn't start") }

  sockets = List.filled_by(players, _ => net.connect("127.0.0.1", port))
  for i, socket in sockets {
    var connection = listener.wrap_outgoing(socket.id(), 30s)
    connection.send("hello the-secret-token-of-p{i}\n")
    if connection.read_line(256).utf8_lossy() != "ok p{i}" { panic("p{i} wasn't signed in") }
  }

  if exec.stop(server, :term, 10s) is not :exited(0) { panic("the server didn't stop cleanly") }
}
