// The start and the end of every connection.
import net
import tasks
import server/config
import server/listener
import ./captioner
import ./protocol
import ./student

pub const options: listener.Options = listener.Options {
  read_timeout: 60s,
  shutdown_timeout: 4s,
  behind_proxy: true,  // No address has a quota, since a captioner may share hers with a full hall.
  files_per_connection: 0,
  memory_per_connection: 128 << 10,

  // An `ASSIGN` of a whole lecture holds a copy of every word until it's done.
  limits: tasks.Limits { cpu: :per_slice(10s), memory: 128 << 20 },
}

pub fn handle_connection(edit connection: listener.Connection, tokens: config.Tokens) {
  connection.mark_idle()
  line = connection.read_line(protocol.max_line_size)
  greeting = protocol.parse_greeting(line) catch refusal { return connection.send(refusal.reply()) }

  // A client can be silent for a long time, even partway through a line. TCP keepalive drops one
  // that has vanished.
  connection.idle_timeout = forever
  connection.read_timeout = forever
  match greeting {
    :caption(lecture, token) => captioner.serve(edit connection, lecture, token, tokens)
    :read(lecture, profile) => student.serve(edit connection, lecture, profile)
  }
}

pub fn send_goodbye(socket: net.Conn, reason: listener.EndReason) {
  match reason {
    :full => _ = Net.write(socket, "BYE full\n")
    :draining => _ = Net.write(socket, "BYE shutdown\n")
    :too_long => _ = Net.write(socket, "BYE too_long\n")
    :idle => _ = Net.write(socket, "BYE idle\n")
    :stopped(_) | :closed | :aborted => {}
  }
}
