// Handles one connection. A change gets its reply only once it's safely on disk.
import error
import net
import tasks
import server/auth_throttle
import server/config
import server/listener
import server/rules
import server/saved_state
import ./commands
import ./protocol
import ./rejection { Rejection }
import ./state { database }
import ./visits { Timing }

const max_greeting_size = 1 << 10
const max_line_size = 64 << 10

pub const options: listener.Options = listener.Options {
  // The largest LOAD has taken 6 s, and one that's cut off would be cut off every time.
  limits: tasks.Limits { cpu: :per_slice(60s) },
  idle_timeout: 5m,
  request_read_timeout: 30s,
  shutdown_timeout: 4s,
  files_per_connection: 0,
  memory_per_connection: 1 << 20,
}

pub fn handle_connection(
  edit connection: listener.Connection,
  tokens: config.Tokens,
  patience: Duration,
) {
  // No request is answered until this connection has given a valid token.
  claim before respond(_, _) { auth_throttle.verify_token_text returned :valid(_) }

  connection.mark_idle()
  greeting = connection.read_line(max_greeting_size).utf8_lossy()
  ["HELLO", token] = greeting.words().list()[..]
    else return connection.send("ERR denied begin with HELLO and a token\n")

  match auth_throttle.verify_token_text(connection.socket, token, tokens) {
    :valid(_) => {
      connection.send("OK 0\n")
      serve_reader(edit connection, patience)
    }
    :invalid => connection.send("ERR denied that token isn't known\n")
    :try_later => connection.send("ERR busy try again later\n")
  }
}

fn serve_reader(edit connection: listener.Connection, patience: Duration) {
  loop {
    connection.mark_idle()  // A shutdown doesn't wait for a connection that is between requests.
    request = connection.read_line(max_line_size)
    lines = respond(request, patience) catch e {
      match e {
        Rejection(reason) => {
          connection.send("ERR {reason.name} {reason.message}\n")

          // The client may be speaking another protocol, so its later lines mustn't be run.
          if reason is :unknown_command { return }
          continue
        }
        error.Error(failure) => {
          Log.line("can't save a change: {failure}")
          return connection.send("ERR down that may not have been saved, so send it again later\n")
        }
      }
    }

    connection.send("OK {lines.size}\n")
    for line in lines { connection.send("{line}\n") }
  }
}

fn respond(request: [u8], patience: Duration) -> List<Text> {
  // A command is answered OK only if the store has saved it.
  claim if succeeds and protocol.parse(request) returns :command(_) {
    saved_state.Database.change returned _
  }

  match protocol.parse(request) {
    :query(query) => commands.answer(database.state(), query, Timing { now: Clock.now(), patience })
    :command(command) => database.change(rules.no_caller(), (state, tx) => {
      commands.run(edit state, command, Timing { now: tx.now, patience })
    })
  }
}

pub fn send_goodbye(socket: net.Conn, reason: listener.EndReason) {
  match reason {
    :full => _ = Net.write(socket, "ERR busy try again later\n")
    :too_long => _ = Net.write(socket, "ERR too_long the line is too long\n")
    :draining | :idle | :stopped(_) | :closed | :aborted => {}
  }
}
