// TOKENS=NAME:TOKEN donkey --listen HOST:PORT [--data DIR] [--patience-days N]
//
// Plans what a traveling library's memory card carries to each village. README.md has the protocol.
import cli
import net
import system
import tasks
import server/config
import server/listener
import server/saved_state
import ./commands
import ./receipts
import ./state { database }
import ./talk

// The claims on `commands.run` cover every receipt that the server records.
claim never uses receipts.Receipts.record except [commands.run]

type Days = Int where 1 <= it

data Options is cli.Cli {
  listen: net.Address,       // where the card's reader connects
  data: cli.File?,           // the folder that holds the library's records (data by default)
  patience_days: Days = 60,  // how long to wait for a receipt before planning a piece again
}

fn serve(options: Options, tokens: config.Tokens) {
  address = options.listen
  has_listened = listener.serve(
    address.host,
    address.port,
    talk.options,
    port => Console.line("listening on {address.line_with_port(port)}"),
    connection => talk.handle_connection(edit connection, tokens, 24h * options.patience_days),
    talk.send_goodbye,
  )
  if not has_listened { tasks.quit(1) }
}

fn main() {
  system.private_file_modes()  // so that this machine's other users can't read what it saves
  options = cli.read<Options>("donkey")
  tokens = config.tokens_from_env("TOKENS")
  data: Path = options.data?.path() else "data"

  // The quotas limit what a LOAD writes. The store's lower limit would refuse one for good.
  store_options = saved_state.Options { max_change_bytes: system.no_limit }
  with saved_state.Store = database.open_in(data, store_options) {
    database.upkeep().run(() => serve(options, tokens))
  }
}
