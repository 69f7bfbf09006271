// These tests run the real main on a simulated network, disk and clock.
import server/scenarios { checkpoint, power_loss, send_sigterm, start, write_bytes }

with scenarios

const token = "0123456789abcdef0123"

fn with_server(scenario: fn()) {
  scenarios.run(main, settings: ["--listen", "127.0.0.1:8090", "TOKENS=reader:{token}"], () => {
    sign_in("reader")
    scenario()
  })
}

// Sends a request on the named connection, which stays open. The reply is empty if none came.
fn send(connection: Str, request: Str) -> Text {
  write_bytes(connection, "{request}\n", 10s).bytes().utf8_lossy().trim_end()
}

fn sign_in(connection: Str) { expect send(connection, "HELLO {token}") == "OK 0" }

test "a caller without a token can do nothing" {
  with_server(() => {
    greeting = each("HELLO 0123456789abcdef9999", "HELLO", "BOOK atlas 1 1", "")
    reply = write_bytes("stranger", "{greeting}\nBOOK atlas 1 1\n", 1s)
    expect reply.bytes().starts_with("ERR denied ") and reply.is_closed()
    expect send("reader", "BOOK atlas 450 100") == "OK 0"
  })
}

test "a book survives a power cut" {
  with_server(() => {
    expect send("reader", "BOOK atlas 450 100") == "OK 0"
    power_loss()
    start([])
    sign_in("after")
    expect send("after", "BOOK atlas 450 50").starts_with("ERR book_differs ")
  })
}

test "a line that isn't a command closes the connection" {
  with_server(() => {
    reply = write_bytes("reader", "BRAY\nBOOK atlas 450 100\n", 1s)
    expect reply.bytes() == "ERR unknown_command there is no such command\n"
    expect reply.is_closed()
  })
}

test "a line that's too long is refused" {
  with_server(() => {
    expect send("reader", "BOOK {"a".repeat(65_536)} 1 1").starts_with("ERR too_long ")
  })
}

test "a shutdown doesn't wait for an idle reader" {
  with_server(() => {
    expect send("reader", "BOOK atlas 450 100") == "OK 0"
    since = checkpoint()
    send_sigterm()
    expect since.exit_codes() == [0]
    expect checkpoint().at - since.at < 1000
  })
}
