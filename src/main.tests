// These tests run the real main on a simulated network, disk and clock.
import tasks
import server/scenarios {
  checkpoint, close, day, move_clock, power_loss, send_sigterm, set_disk_fault, start, write_bytes,
}
import ./helpers { math_unsent, two_long_books, two_schools }

with scenarios

const token = "0123456789abcdef0123"

fn with_server(scenario: fn()) {
  scenarios.run(
    main,
    settings: ["--listen", "127.0.0.1:8090", "--patience-days", "30", "TOKENS=reader:{token}"],
    () => {
      sign_in("reader")
      scenario()
    },
  )
}

// Sends a request on the named connection, which stays open. The reply is empty if none came.
fn send(connection: Str, request: Str) -> Text {
  write_bytes(connection, "{request}\n", 10s).bytes().utf8_lossy().trim_end()
}

fn sign_in(connection: Str) { expect send(connection, "HELLO {token}") == "OK 0" }

fn send_all(requests: [Str]) {
  for request in requests { expect send("reader", request).starts_with("OK ") }
}

// The server starts again with just what it had synced, and a reader signs in on a new connection.
fn cut_power_and_sign_in(connection: Str) {
  power_loss()
  start([])
  sign_in(connection)
}

// Each request comes from its own reader. The test is run again for other orders of arrival.
fn send_at_once(requests: [Text]) -> List<Text> {
  for n in 0..requests.size { sign_in("reader-{n}") }
  simulate(only: [], () => tasks.map_index(requests.size, n => send("reader-{n}", requests[n])))
}

test "a caller without a token can do nothing" {
  with_server(() => {
    greeting = each("HELLO 0123456789abcdef9999", "HELLO", "BOOK atlas 1 1", "")
    reply = write_bytes("stranger", "{greeting}\nBOOK atlas 1 1\n", 1s)
    expect reply.bytes().starts_with("ERR denied ") and reply.is_closed()
    expect send("reader", "BOOK atlas 450 100") == "OK 0"
  })
}

test "a book survives a power cut" {
  with_server(() => {
    expect send("reader", "BOOK atlas 450 100") == "OK 0"
    cut_power_and_sign_in("after")
    expect send("after", "BOOK atlas 450 50").starts_with("ERR book_differs ")
  })
}

test "a line that isn't a command closes the connection" {
  with_server(() => {
    reply = write_bytes("reader", "BRAY\nBOOK atlas 450 100\n", 1s)
    expect reply.bytes() == "ERR unknown_command there is no such command\n"
    expect reply.is_closed()
  })
}

test "a line that's too long is refused" {
  with_server(() => {
    expect send("reader", "BOOK {"a".repeat(65_536)} 1 1").starts_with("ERR too_long ")
  })
}

test "a shutdown doesn't wait for an idle reader" {
  with_server(() => {
    expect send("reader", "BOOK atlas 450 100") == "OK 0"
    since = checkpoint()
    send_sigterm()
    expect since.exit_codes() == [0]
    expect checkpoint().at - since.at < 1000
  })
}

// ## Trips and receipts

const first_list = "OK 3\nCARD 300 of 300\nCARRY atlas 0-2 300\nDROP gloria atlas 0-2 unfinished"

fn with_a_request(scenario: fn()) {
  with_server(() => {
    for request in ["BOOK atlas 450 100", "VILLAGE gloria", "WANT gloria atlas"] {
      expect send("reader", request) == "OK 0"
    }

    scenario()
  })
}

fn atlas_status(connection: Str) -> Text {
  send(connection, "STATUS gloria").trim_prefix("OK 1\nWANTS atlas ")
}

test "a delivery is awaited for as long as --patience-days says" {
  with_a_request(() => {
    expect send("reader", "LOAD 1 300 gloria") == first_list
    move_clock(day * 29)
    expect atlas_status("reader") == "confirmed none awaited 0-2 missing 3-4"
    move_clock(day)
    expect atlas_status("reader") == "confirmed none awaited none missing 0-4"
  })
}

test "without --patience-days, a delivery is awaited for 60 days" {
  scenarios.run(main, settings: ["--listen", "127.0.0.1:8090", "TOKENS=reader:{token}"], () => {
    sign_in("reader")
    send_all(two_schools)
    send_all(["LOAD 1 300 alto"])
    move_clock(day * 59)
    expect send("reader", "STATUS alto")
      == ok(["WANTS math confirmed none awaited 0-2 missing 3-9"])
    move_clock(day)
    expect send("reader", "STATUS alto") == ok([math_unsent])
  })
}

test "the store makes room for trip 101, and goes on from there after a power cut" {
  with_a_request(() => {
    for trip in 1..=101 {
      expect send("reader", "LOAD {trip} 300 gloria").starts_with("OK 3\n")
    }

    cut_power_and_sign_in("again")
    expect send("again", "LOAD 1 300 gloria").starts_with("ERR unknown_trip ")
    expect send("again", "LOAD 102 300 gloria").starts_with("OK 3\n")
    expect send("again", "TRIPS").starts_with("OK 100\nTRIP 3 ")
  })
}

test "what a trip delivered is still known after it's no longer kept, and after a power cut" {
  with_a_request(() => {
    expect send("reader", "VILLAGE plato") == "OK 0"
    expect send("reader", "LOAD 1 300 gloria") == first_list
    for trip in 2..=101 {
      expect send("reader", "LOAD {trip} 1 plato") == "OK 1\nCARD 0 of 1"
    }

    cut_power_and_sign_in("again")
    expect send("again", "PLAN 150 gloria").ends_with("DROP gloria atlas 3-4 unfinished")
  })
}

test "a wait that a lost visit ended is still ended after a power cut" {
  with_server(() => {
    send_all(two_long_books)
    send_all(["LOAD 1 400 alto bajo", "LOAD 2 400 alto bajo"])
    send_all(["RECEIPT alto 2 1 atlas:0-3", "RECEIPT bajo 2 1 bio:none"])

    plan = send("reader", "PLAN 400 alto bajo")
    expect plan.contains("CARRY bio 0-1 200\nCARRY atlas 4-5 200\n")
    cut_power_and_sign_in("again")
    expect send("again", "PLAN 400 alto bajo") == plan
  })
}

test "a receipt that's refused partway changes nothing" {
  with_a_request(() => {
    expect send("reader", "RECEIPT gloria 0 1 atlas:0 atls:0").starts_with("ERR unknown_book ")
    expect atlas_status("reader") == "confirmed none awaited none missing 0-4"
  })
}

test "a receipt that's cut off by a dropped connection isn't recorded" {
  with_a_request(() => {
    _ = write_bytes("reader", "RECEIPT gloria 0 1 atlas:0", 1s)
    close("reader")
    sign_in("again")
    expect send("again", "RECEIPT gloria 0 1 atlas:0-4") == "OK 1\nBOOK atlas recorded"
  })
}

test "a receipt that can't be saved isn't acknowledged, and can be sent again" {
  with_a_request(() => {
    set_disk_fault(:full)
    expect send("reader", "RECEIPT gloria 0 1 atlas:0").starts_with("ERR down ")
    set_disk_fault(:ok)
    sign_in("again")
    expect send("again", "RECEIPT gloria 0 1 atlas:0") == "OK 1\nBOOK atlas recorded"
  })
}

test "when receipts arrive at once, the newest wins" {
  with_a_request(() => {
    _ = send_at_once(List.filled_by(3, n => "RECEIPT gloria 0 {n} atlas:{n}"))
    expect atlas_status("reader") == "confirmed 2 awaited none missing 0-1,3-4"
  })
}

test "when two readers load different cards as the same trip, one is refused" {
  with_a_request(() => {
    replies = send_at_once(["LOAD 1 300 gloria", "LOAD 1 301 gloria"])
    expect replies.count(reply => reply.starts_with("OK 3\n")) == 1
    expect replies.count(reply => reply.starts_with("ERR trip_differs ")) == 1
  })
}

test "whatever fails, an acknowledged trip is kept, and asking again gives the same list" {
  with_a_request(() => {
    reply = simulate(() => send("reader", "LOAD 1 300 gloria"))
    sign_in("again")
    if reply.starts_with("OK") { expect send("again", "TRIP 1") == first_list }
    expect send("again", "LOAD 1 300 gloria") == first_list
    expect atlas_status("again") == "confirmed none awaited 0-2 missing 3-4"
  })
}

test "whatever fails, an acknowledged receipt isn't undone by an older one" {
  with_a_request(() => {
    reply = simulate(() => send("reader", "RECEIPT gloria 0 2 atlas:0-3"))
    sign_in("again")
    late = send("again", "RECEIPT gloria 0 1 atlas:0")
    if reply.starts_with("OK") or late == "OK 1\nBOOK atlas stale" {
      expect atlas_status("again") == "confirmed 0-3 awaited none missing 4"
    } else {
      expect atlas_status("again") == "confirmed 0 awaited none missing 1-4"
    }
  })
}

// ## Every kind of change

// Gloria and Plato await the poems from trip 1, and Gloria awaits piece 0 of the atlas too. Cerro
// is far, and wants nothing.
fn with_a_trip(scenario: fn()) {
  with_a_request(() => {
    for request in [
      "BOOK poems 200 100", "VILLAGE plato", "WANT gloria poems", "WANT plato poems",
      "VILLAGE cerro", "FAR cerro yes",
    ] {
      expect send("reader", request) == "OK 0"
    }

    expect send("reader", "LOAD 1 300 gloria plato").starts_with("OK 6\n")
    scenario()
  })
}

const atlas_sent = "WANTS atlas confirmed none awaited 0 missing 1-4"
const atlas_unsent = "WANTS atlas confirmed none awaited none missing 0-4"
const poems_sent = "WANTS poems confirmed none awaited 0-1 missing none"
const poems_unsent = "WANTS poems confirmed none awaited none missing 0-1"

fn ok(lines: [Str]) -> Text { "OK {lines.size}\n{lines.join("\n")}".trim_end() }

// `probe` is a request that changes nothing, with its replies before and after the change.
data Change { request: Text, probe: Text, before: Text, after: Text }

fn changes() -> List<Change> {
  gloria = ok([atlas_sent, poems_sent])
  plato = ok([poems_sent])
  [
    Change {
      request: "BOOK tales 1 1",
      probe: "RECEIPT plato 0 1 tales:1",
      before: "ERR unknown_book there is no such book",
      after: "ERR unknown_piece the book has no such piece",
    },
    Change {
      request: "VILLAGE ariguani",
      probe: "STATUS ariguani",
      before: "ERR unknown_village there is no such village",
      after: ok([]),
    },
    Change {
      request: "FAR plato yes",
      probe: "STATUS plato",
      before: plato,
      after: ok([poems_sent, "FAR"]),
    },
    Change { request: "FAR cerro no", probe: "STATUS cerro", before: ok(["FAR"]), after: ok([]) },
    Change {
      request: "WANT plato atlas",
      probe: "STATUS plato",
      before: plato,
      after: ok([poems_sent, atlas_unsent]),
    },
    Change {
      request: "CANCEL gloria atlas",
      probe: "STATUS gloria",
      before: gloria,
      after: ok([poems_sent]),
    },
    Change {
      request: "DUE plato poems 2027-02-01",
      probe: "STATUS plato",
      before: plato,
      after: ok(["{poems_sent} due 2027-02-01"]),
    },
    Change {
      request: "RECEIPT gloria 1 1 atlas:0 poems:none",
      probe: "STATUS gloria",
      before: gloria,
      after: ok(["WANTS atlas confirmed 0 awaited none missing 1-4", poems_unsent]),
    },
    Change {
      request: "LOAD 2 350 gloria",
      probe: "STATUS gloria",
      before: gloria,
      after: ok(["WANTS atlas confirmed none awaited 0-4 missing none", poems_sent]),
    },
    Change {
      request: "MISSED 1 plato",
      probe: "STATUS plato",
      before: plato,
      after: ok([poems_unsent]),
    },
  ]
}

test "each kind of change survives a power cut, and can be sent again" {
  change = changes()[each(0..changes().size)]
  with_a_trip(() => {
    expect send("reader", change.probe) == change.before
    reply = send("reader", change.request)
    expect reply.starts_with("OK ")

    cut_power_and_sign_in("again")
    expect send("again", change.probe) == change.after
    expect send("again", change.request) == reply.replace("recorded", "repeated")
    expect send("again", change.probe) == change.after
  })
}

test "whatever fails, each kind of change is made whole or not at all, and can be sent again" {
  set_time_limit(120s)
  change = changes()[each(0..changes().size)]
  with_a_trip(() => {
    reply = simulate(() => send("reader", change.request))
    sign_in("again")
    seen = send("again", change.probe)
    expect seen == change.after or (seen == change.before and not reply.starts_with("OK"))

    // The second reply is a promise too, even if the first try had made the change.
    expect send("again", change.request).starts_with("OK ")
    cut_power_and_sign_in("last")
    expect send("last", change.probe) == change.after
  })
}

test "when readers change the same village and trip at once, every change is kept" {
  with_a_trip(() => {
    replies =
      send_at_once(["WANT plato atlas", "CANCEL plato poems", "MISSED 1 gloria", "MISSED 1 plato"])
    expect replies.all(reply => reply == "OK 0")
    expect send("reader", "STATUS gloria") == ok([atlas_unsent, poems_unsent])
    expect send("reader", "STATUS plato") == ok([atlas_unsent])
    expect send("reader", "WANT plato poems") == "OK 0"
    expect send("reader", "STATUS plato") == ok([atlas_unsent, poems_unsent])
  })
}

// ## Dates

const date_math = "DUE alto math 2027-02-01"

fn with_two_schools(requests: [Str], scenario: fn()) {
  with_server(() => {
    for request in two_schools { expect send("reader", request) == "OK 0" }
    send_all(requests)
    scenario()
  })
}

test "a date, its removal and a list's SHORT line survive a power cut" {
  with_two_schools([date_math, "DUE bajo bio 2027-02-01", "LOAD 1 1250 alto bajo"], () => {
    bio = "DUE bajo bio 2027-02-01 0 650 open"
    expect send("reader", "DUES") == ok(["DUE alto math 2027-02-01 400 600 open", bio])
    expect send("reader", each("CANCEL alto math", "DUE alto math none")) == "OK 0"
    expect send("reader", "WANT alto math") == "OK 0"

    cut_power_and_sign_in("again")
    expect send("again", "DUES") == ok([bio])
    expect send("again", "TRIP 1").ends_with("\nSHORT alto math 2027-02-01 400")
  })
}

test "a hold survives a power cut, even once its trip is dropped, and so does lifting it" {
  with_two_schools([date_math, "LOAD 1 400 alto bajo", "RECEIPT alto 1 1 math:none"], () => {
    for trip in 2..=each(2, 101) { send_all(["LOAD {trip} 1 bajo"]) }

    cut_power_and_sign_in("again")
    expect send("again", "DUE alto math 2027-02-01") == "OK 0"
    expect send("again", "DUES") == ok(["DUE alto math 2027-02-01 1000 0 held"])
    expect send("again", "DUE alto math 2027-02-02") == "OK 0"

    cut_power_and_sign_in("last")
    expect send("last", "DUES") == ok(["DUE alto math 2027-02-02 1000 0 open"])
  })
}

test "when DUE and CANCEL arrive at once, no date outlives its request" {
  with_two_schools([date_math], () => {
    replies =
      send_at_once(["DUE alto math 2027-03-01", "CANCEL alto math", "DUE bajo bio 2027-04-01"])
    expect replies[0] == "OK 0" or replies[0].starts_with("ERR not_wanted ")
    expect replies[1] == "OK 0" and replies[2] == "OK 0"
    expect send("reader", "WANT alto math") == "OK 0"
    expect send("reader", "DUES") == ok(["DUE bajo bio 2027-04-01 650 0 open"])
  })
}

// ## Far villages

test "a far request's place and its hold survive a power cut" {
  with_two_schools(["FAR alto yes", "FAR alto yes"], () => {
    cut_power_and_sign_in("again")
    expect send("again", "LOAD 1 1000 alto bajo").contains("\nCARRY math 0-9 1000\n")
    expect send("again", "RECEIPT alto 1 1 math:none") == "OK 1\nBOOK math recorded"

    cut_power_and_sign_in("last")
    expect send("last", "FAR alto yes") == "OK 0"
    expect send("last", "PLAN 1000 alto bajo").contains("\nCARRY math 0 100\n")
  })
}

test "when FAR arrives at once with other changes to its village, every change is kept" {
  with_a_trip(() => {
    replies = send_at_once(["FAR plato yes", "WANT plato atlas", "VILLAGE plato", "FAR cerro no"])
    expect replies.all(reply => reply == "OK 0")
    expect send("reader", "STATUS plato") == ok([poems_sent, atlas_unsent, "FAR"])
    expect send("reader", "STATUS cerro") == ok([])
  })
}

// ## Overdue pieces and wasted visits

test "a wait that an overdue piece ended is still ended after a power cut" {
  with_two_schools(["LOAD 1 800 alto", "VILLAGE cerro"], () => {
    for trip in 2..=103 {
      village = if trip <= 101 { "cerro" } else { "alto" }
      send_all(["LOAD {trip} 1 {village}"])
    }

    expect send("reader", "LOAD 104 800 alto bajo").contains("\nCARRY math 0-1,8-9 400\n")
    cut_power_and_sign_in("again")
    expect send("again", "PLAN 800 alto bajo").contains("CARRY bio 2-6 450\nCARRY math 2-4 300\n")
  })
}

test "a village's hold survives a power cut, even once its trips are dropped" {
  with_two_schools([date_math, "VILLAGE cerro"], () => {
    for at, title in ["art", "maps"] {
      send_all([
        "BOOK {title} 100 100",
        "WANT alto {title}",
        "DUE alto {title} 2027-01-01",
        "LOAD {at + 1} 100 alto",
        "RECEIPT alto {at + 1} 1 {title}:none",
        "CANCEL alto {title}",
      ])
    }

    for trip in 3..=each(3, 101, 102) { send_all(["LOAD {trip} 1 cerro"]) }

    cut_power_and_sign_in("again")
    expect send("again", "DUES") == ok(["DUE alto math 2027-02-01 1000 0 held"])
  })
}
