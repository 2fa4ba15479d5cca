// caption-broker --listen HOST:PORT
//
// Shares a captioner's words with students. CAPTIONERS lists who may publish, as `name:token` pairs
// with commas between them.
import cli
import net
import tasks
import server/config
import server/listener
import ./lectures { Campus }
import ./places { Places, Quota }
import ./talk

data Options is cli.Cli {
  listen: net.Address,  // where captioners and students connect
}

// The exit code is 2 for a bad setting, and 1 for any other failure.
fn main() { serve(talk.options) }

fn serve(options: listener.Options) {
  address = cli.read<Options>("caption-broker").listen
  tokens = config.tokens_from_env("CAPTIONERS")
  with Campus = lectures.new(), Places = Quota(options.effective_max_connections()) {
    has_listened = listener.serve(
      address.host,
      address.port,
      options,
      port => Console.line("listening on {address.line_with_port(port)}"),
      connection => talk.handle_connection(edit connection, tokens),
      talk.send_goodbye,
      background: lectures.expire_in_background,
    )
    if not has_listened { tasks.quit(1) }
  }
}
