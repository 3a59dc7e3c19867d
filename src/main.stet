// RECEIVER_TOKENS=NAME:TOKEN spectrum-feed --listen HOST:PORT
//
// Gives each student a chosen slice of one radio dish's spectrum.

// The broker is edited in place, where a panic would end the process, so every guard is proved.
must only panic explicitly

import cli
import net
import tasks
import server/listener
import ./broker { Broker }
import ./feed { Feed }
import ./limits
import ./receiver_tokens
import ./session

data Options is cli.Cli {
  listen: net.Address,  // where the receiver and the students connect
}

// There's no way to become the receiver but through the function that checks the token.
claim never uses Feed.attach_receiver except [session.serve]

// The exit code is 2 for a bad option or setting, and 1 for any other failure.
fn main() {
  Options { listen: address } = cli.read<Options>("spectrum-feed")
  tokens = receiver_tokens.from_env()
  capacity = limits.machine_capacity() else {
    Log.line("there's too little memory, or too few open files, for the receiver and one student")
    tasks.quit(1)
  }

  with Feed = Broker.new(capacity) {
    has_listened = listener.serve(
      address.host,
      address.port,
      limits.listener_options,
      port => Console.line("listening on {address.line_with_port(port)}"),
      connection => session.handle_connection(edit connection, tokens),
      session.send_goodbye,
    )
    if not has_listened { tasks.quit(1) }
  }
}
