// Receives mailboxes without their repeated attachments, and gives every message back exactly.
// README.md describes the protocol.
import cli
import net
import system
import tasks
import server/config
import server/listener
import server/saved_state
import server/saved_state_disk
import ./privacy
import ./state { database }
import ./talk

// Stores mailboxes for the companies in TOKENS, which holds NAME:TOKEN pairs with commas between.
data Options is cli.Cli {
  listen: net.Address,    // where clients connect
  data: cli.File,         // the folder that holds the mail
  quota: Size = 1 << 40,  // how many bytes each company may store
}

// Nothing is ever removed, so there's no reason to rewrite all the mail every day to erase it.
const store_options = saved_state.Options { erase_within: forever }

fn run_listener(address: net.Address, tokens: config.Tokens, quota: Size) {
  has_listened = listener.serve(
    address.host,
    address.port,
    talk.options,
    port => Console.line("listening on {address.line_with_port(port)}"),
    connection => talk.handle_connection(edit connection, tokens, quota),
    talk.send_goodbye,
  )
  if not has_listened { tasks.quit(1) }
}

// The exit code is 2 for a bad setting, 3 if the data is in use, 4 if it's damaged, and 1 for any
// other failure.
fn main() {
  system.private_file_modes()  // so that this machine's other users can't read the mail
  options = cli.read<Options>("server")
  tokens = config.tokens_from_env("TOKENS")
  with saved_state.Store = saved_state_disk.open_in(database, options.data.path(), store_options) {
    database.upkeep().run(() => run_listener(options.listen, tokens, options.quota))
  }
}
