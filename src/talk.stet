// Handles one connection. A change gets its reply only once it's safely on disk.
import error
import net
import server/listener
import server/rules
import ./commands
import ./protocol
import ./rejection { Rejection }
import ./state { database }

const max_line_size = 64 << 10

pub const options: listener.Options = listener.Options {
  idle_timeout: 5m,
  request_read_timeout: 30s,
  shutdown_timeout: 4s,
  files_per_connection: 0,
  memory_per_connection: 1 << 20,
}

pub fn handle_connection(edit connection: listener.Connection) {
  loop {
    connection.mark_idle()  // A shutdown doesn't wait for a connection that is between requests.
    request = connection.read_line(max_line_size)
    lines = respond(request) catch e {
      match e {
        Rejection(reason) => {
          connection.send("ERR {reason.name} {reason.message}\n")

          // The client may be speaking another protocol, so its later lines mustn't be run.
          if reason is :unknown_command { return }
          continue
        }
        error.Error(failure) => {
          Log.line("can't save a change: {failure}")
          return connection.send("ERR down that may not have been saved, so send it again later\n")
        }
      }
    }

    connection.send("OK {lines.size}\n")
    for line in lines { connection.send("{line}\n") }
  }
}

fn respond(request: [u8]) -> List<Text> {
  command = protocol.parse(request)
  database.change(rules.no_caller(), (state, _) => commands.run(edit state, command))
}

pub fn send_goodbye(socket: net.Conn, reason: listener.EndReason) {
  match reason {
    :full => _ = Net.write(socket, "ERR busy try again later\n")
    :too_long => _ = Net.write(socket, "ERR too_long a line has at most {max_line_size} bytes\n")
    :draining | :idle | :stopped(_) | :closed | :aborted => {}
  }
}
