// These tests run the real main on a simulated network and clock.
import tasks
import server/scenarios { checkpoint, send_sigterm, wait, write_bytes }

fn with_server(scenario: fn()) {
  scenarios.run(main, settings: ["--listen", "127.0.0.1:8090"], scenario)
}

// Sends a line on the named connection, which stays open, and returns what has arrived there.
fn send(player: Str, line: Str) -> Text {
  write_bytes(player, "{line}\n", 200ms).bytes().utf8_lossy()
}

fn receive(player: Str) -> Text { write_bytes(player, "", 200ms).bytes().utf8_lossy() }

test "villagers see who comes and goes, in their own village only" with scenarios {
  with_server(() => {
    expect receive("Ann").starts_with("Welcome to Who Holds the Stick.")
    expect send("Ann", "join ann") == "Ann joins Greenhollow. Here now: Ann.\n"
    expect send("Ann", "join ann oak") == "! You already have a seat.\n"
    expect send("Bob", "join ANN").ends_with("! Someone in that village has that name.\n")
    expect send("other", "join ann oak").ends_with("Ann joins Oak. Here now: Ann.\n")

    _ = send("Bob", "join bob")
    expect write_bytes("Bob", "quit\n", 1s).is_closed()
    expect receive("Ann") == "Bob joins Greenhollow. Here now: Ann, Bob.\nBob leaves.\n"
  })
}

test "of nine who join at once, eight get a seat" with scenarios {
  with_server(() => {
    replies = simulate(only: [], () => tasks.map_index(9, i => send("p{i}", "join p{i}")))
    expect replies.count(reply => reply.contains("! That village is full.")) == 1
    expect replies.count(reply => reply.contains("joins Greenhollow")) == 8
  })
}

test "a mistyped or overlong line is refused, and the connection carries on" with scenarios {
  with_server(() => {
    _ = receive("Ann")
    expect send("Ann", "jion ann").starts_with("! That isn't a command.")
    expect send("Ann", "x".repeat(5000)) == "! That line is too long.\n"
    expect send("Ann", "join ann\r").starts_with("Ann joins")
  })
}

test "only a visitor with no seat is dropped for being silent" with scenarios {
  with_server(() => {
    _ = send("Ann", "join ann")
    _ = receive("visitor")
    wait(11m)
    expect receive("visitor") == "! You were silent for too long.\n"
    expect send("Ann", "quit") == "Farewell.\n"
  })
}

test "a shutdown tells the players, and doesn't wait for them" with scenarios {
  with_server(() => {
    _ = send("Ann", "join ann")
    since = checkpoint()
    send_sigterm()
    expect since.exit_codes() == [0]
    expect checkpoint().at - since.at < 1000
    expect receive("Ann") == "! The server is shutting down.\n"
  })
}
