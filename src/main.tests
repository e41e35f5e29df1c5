// These tests run the real main on a simulated network and clock.
import tasks
import server/scenarios { checkpoint, close, send_sigterm, wait, write_bytes }

const four: List<Text> = ["Ann", "Bob", "Cy", "Di"]
const no_seat = "! No seat is being kept for that key.\n"

fn with_options(options: Str, scenario: fn()) {
  scenarios.run(main, settings: "--listen 127.0.0.1:8090 {options}".words().list(), scenario)
}

fn with_server(scenario: fn()) { with_options("", scenario) }

// Sends a line on the named connection, which stays open, and returns what has arrived there.
fn send(player: Str, line: Str) -> Text {
  write_bytes(player, "{line}\n", 200ms).bytes().utf8_lossy()
}

fn receive(player: Str) -> Text { write_bytes(player, "", 200ms).bytes().utf8_lossy() }

// Sends a line on a new connection, which the server has to close, and returns the answer.
fn last_answer(line: Str) -> Text {
  _ = receive("caller")
  reply = write_bytes("caller", "{line}\n", 1s)
  expect reply.is_closed()
  close("caller")
  reply.bytes().utf8_lossy()
}

// Expects that a line is refused, and that nobody else at the table hears of it.
fn expect_refusal(player: Str, line: Str, message: Str) {
  for name in four { _ = receive(name) }
  expect send(player, line) == "! {message}\n"
  expect four.all(name => receive(name) == "")
}

// Seats these players, and returns the line that would bring each back.
fn seat(names: [Text], village: Str = "Greenhollow") -> Map<Text, Text> {
  var tickets = Map<Text, Text>()
  for name in names {
    reply = send(name, "join {name} {village}")
    tickets[name] =
      reply.lines().first_where(line => line.starts_with("  rejoin")) else panic("no key")
  }

  tickets
}

// Drops the two lines about the random key, which begin the reply to a join.
fn after_key(reply: Str) -> Text { reply.split('\n').list()[2..].join("\n") }

// Has Ann start a meeting of these seated players, and returns them with the holder first.
fn start_meeting(names: [Text] = four) -> List<Text> {
  _ = send("Ann", "start")
  holder = names.filter(name => send(name, "board").contains("> You hold the stick."))
  expect holder.size == 1
  holder + names.filter(name => not holder.has(name))
}

// Starts a meeting, and passes the stick this many times. After the first round it goes in the
// order of `names`, which begins with Ann. Whoever opens, that round doesn't end with her.
fn start_and_pass(pass_count: Size, names: [Text] = four) {
  turns = start_meeting(names) + names + names + names
  for turn in 0..pass_count { _ = send(turns[turn], "pass {turns[turn + 1]}") }
}

// Starts a meeting of the four, and has Ann take the stick.
fn give_ann_the_stick() {
  holder = start_meeting()[0]
  if holder != "Ann" { _ = send(holder, "pass ann") }
}

// Ann meets with three computers until she has passed to one. Returns its name, and her way back.
fn pass_to_a_computer() -> (Text, Text) {
  ticket = seat(["Ann"])["Ann"]
  _ = send("Ann", "{"invite\n".repeat(3)}start")
  while not send("Ann", "board").contains("> You hold the stick.") { wait(500ms) }
  for name in ["Alder", "Birch", "Cedar"] {
    if send("Ann", "pass {name}").contains("Ann hands the stick") { return (name, ticket) }
  }

  panic("someone may have the stick")
}

// Has Ann start a meeting, and returns all that she's told until its winner.
fn hear_whole_meeting() -> Text {
  reply =
    scenarios.write_bytes_until("Ann", "start\n", 40s, reply => reply.bytes().contains(" wins"))
  reply.bytes().utf8_lossy()
}

// Returns the results that end this text, less the prompt.
fn results_in(heard: Str) -> Text {
  ending = heard.cut_text(" lays down the stick.\n").1 else panic("the meeting has ended")
  results = ending.strip_suffix(" To meet again, type: start\n") else panic("the table is prompted")
  "{results}\n"
}

// Plays a meeting in whose last turn Ann is cut off. Returns its results as the table saw them,
// less the prompt, and the line that would bring each player back.
fn end_without_ann() -> (Text, Map<Text, Text>) {
  tickets = seat(four)
  start_and_pass(15)
  close("Ann")
  results = results_in(send("Di", "play evidence A\npass"))
  expect results.starts_with("== The village has decided ==") and results.contains("fallen      A.")
  (results, tickets)
}

fn score_if_all_stand(board: Str) -> Int {
  [7, 6, 5, 3].filter(points => board.contains("({points} to you if it stands)")).sum()
}

// Sends these lines and then quits, on 200 connections in turn, which takes about a second.
fn come_and_go(lines: Str) -> List<Text> {
  List.filled_by(200, n => write_bytes("visit{n}", "{lines}\nquit\n", 1s).bytes().utf8_lossy())
}

// Sends four lines for each guest, all at once, and expects each answer in its place.
fn expect_flood_answered(village: Str, guest_count: Size) {
  _ = send(village, "join ann {village}")
  var lines = "", answers = ""
  for n in 0..guest_count {
    lines.add("invite c{n}\n\nxyzzy\ndismiss c{n}\n")
    answers.add("C{n} joins {village}. Here now: Ann, C{n} (computer).\n")
    answers.add("! That isn't a command. Type `help`, or to talk: say WORDS\nC{n} leaves.\n")
  }

  reply = scenarios.write_bytes_until(village, "{lines}quit\n", 10s, reply => reply.is_closed())
  heard = reply.bytes().utf8_lossy()

  // The clock may add a summary of who is there.
  expect heard.lines().filter(line => not line.starts_with("People keep coming"))
    == "{answers}Farewell.".lines()
}

// --- Starting and stopping the server ---

test "a time limit has to be at least a second" with scenarios {
  scenarios.run(main, autostart: false, () => {
    option = each("--turn", "--keep", "--idle")
    ended = scenarios.run_command("--listen 127.0.0.1:8090 {option} {each("0s", "999ms")}")
    expect ended.exit_code == 2 and ended.stderr.contains("{option}: has to be at least 1s")
  })
}

test "a shutdown tells the players, and doesn't wait for them" with scenarios {
  with_server(() => {
    _ = send("Ann", "join ann")
    since = checkpoint()
    send_sigterm()
    expect since.exit_codes() == [0]
    expect checkpoint().at - since.at < 1000
    expect receive("Ann") == "! The server is shutting down.\n"
  })
}

// --- Reading lines, and asking for help ---

test "a mistyped or overlong line is refused, and the connection carries on" with scenarios {
  with_server(() => {
    _ = receive("Ann")
    expect send("Ann", "jion ann").starts_with("! That isn't a command.")
    expect send("Ann", "x".repeat(5000)) == "! That line is too long.\n"
    expect after_key(send("Ann", "join ann\r")).starts_with("Ann joins")
  })
}

type PartSize = Int where 0 <= it <= 1500
type Parts = List<PartSize> where it.size <= 8

test "however a line is split, news gets through between its parts, and it has one reply" (
  parts: Parts,
) with scenarios {
  with_server(() => {
    _ = seat(["Bob", "Ann"])

    // The line is padded with spaces, so that a piece of it would pass for a command too.
    for size in parts {
      expect write_bytes("Ann", " ".repeat(size), 200ms).bytes().is_empty()
      _ = send("Bob", "say Well?")
      expect receive("Ann") == "Bob says: Well?\n"
    }

    expect send("Ann", "who")
      == if parts.sum() + 3 > 512 {
        "! That line is too long.\n"
      } else {
        "In Greenhollow: Bob, Ann.\n"
      }

    expect send("Ann", "who".pad_start(512)) == "In Greenhollow: Bob, Ann.\n"
    expect send("Ann", "who".pad_start(513)) == "! That line is too long.\n"
  })
}

test "partway through an overlong line, a player still hears the news, and can be replaced"
    with scenarios {
  with_server(() => {
    ticket = seat(["Ann"])["Ann"]
    _ = write_bytes("Ann", "say {"x".repeat(600)}", 200ms)
    _ = send("Bob", "join bob")
    expect receive("Ann") == "Bob joins Greenhollow. Here now: Ann, Bob.\n"

    _ = send("again", ticket)
    expect write_bytes("Ann", "", 1s).is_closed()
  })
}

test "a web page can't send commands behind an overlong address" with scenarios {
  with_server(() => {
    _ = send("Ann", "join ann")
    _ = write_bytes("browser", "POST /{"x".repeat(5000)}", 200ms)
    _ = send("browser", " HTTP/1.1\r\nHost: game\r\n\r\njoin eve")
    expect receive("Ann") == ""
  })
}

test "some commands ignore extra words, and a name is looked up before the meeting is"
    with scenarios {
  with_server(() => {
    _ = send("Ann", "join ann oak")
    help = send("Ann", "help")
    expect send("Ann", "?") == help and send("Ann", "help me") == help
    expect send("Ann", "who is here") == "In Oak: Ann.\n"
    expect send("Ann", "start now")
      == "! That isn't a command. Type `help`, or to talk: say WORDS\n"
    for line in ["board", "pass", "pass Ann"] {
      expect send("Ann", line) == "! No meeting is under way. To open one, type: start\n"
    }

    expect send("Ann", "pass Zed") == "! Nobody here has that name.\n"
  })
}

test "anyone can read the help and the rules" with scenarios {
  with_server(() => {
    help = send("visitor", "help")
    expect help.contains("play bargain A unless B") and help.contains("\nundo  ")
    rules = send("visitor", "rules")
    expect rules.contains("A circle with no outside answer is deadlocked.")
    expect rules.contains("7, 6, 5 and 3 points")
    expect rules.contains("you may `undo` your play")
  })
}

test "a newcomer is told about computers" with scenarios {
  with_server(() => {
    expect receive("visitor").contains("One person can play")
    help = send("visitor", "help")
    expect ["invite [NAME]", "dismiss NAME", "stand in"].all(part => help.contains(part))
    rules = send("visitor", "rules")
    expect rules.contains("`invite` computers") and rules.contains("stands in")
  })
}

// --- Taking a seat, and losing it by silence ---

test "villagers see who comes and goes, in their own village only" with scenarios {
  with_server(() => {
    expect receive("Ann").starts_with("Welcome to Who Holds the Stick.")
    expect after_key(send("Ann", "join ann")) == "Ann joins Greenhollow. Here now: Ann.\n"
    expect send("Ann", "join ann oak") == "! You already have a seat.\n"
    expect send("Bob", "join ANN").ends_with("! Someone in that village has that name.\n")
    expect send("other", "join ann oak").ends_with("Ann joins Oak. Here now: Ann.\n")

    _ = send("Bob", "join bob")
    expect write_bytes("Bob", "quit\n", 1s).is_closed()
    expect receive("Ann") == "Bob joins Greenhollow. Here now: Ann, Bob.\nBob leaves.\n"
  })
}

test "of nine who join at once, eight get a seat" with scenarios {
  with_server(() => {
    replies = simulate(only: [], () => tasks.map_index(9, i => send("p{i}", "join p{i}")))
    expect replies.count(reply => reply.contains("! That village is full.")) == 1
    expect replies.count(reply => reply.contains("joins Greenhollow")) == 8
  })
}

test "only a visitor with no seat is dropped after ten silent minutes" with scenarios {
  with_server(() => {
    _ = send("Ann", "join ann")
    _ = receive("visitor")
    wait(11m)
    expect receive("visitor") == "! You were silent for too long.\n"
    expect send("Ann", "quit") == "Farewell.\n"
  })
}

test "eight who go quiet close a village for thirty minutes, and no longer" with scenarios {
  with_server(() => {
    for i in 0..8 { _ = send("p{i}", "join p{i}") }
    wait(30m - 5s)
    expect send("Eve", "join eve").contains("! That village is full.")
    wait(7s)
    expect send("Eve", "join eve").ends_with("Here now: Eve.\n")
    for i in 0..8 {
      reply = write_bytes("p{i}", "", 1s)
      expect reply.is_closed() and reply.bytes().ends_with("! You were silent for too long.\n")
    }
  })
}

test "any whole line keeps a seat, and silence or part of a line doesn't" with scenarios {
  with_options("--idle 3s", () => {
    (from_ann, from_bob) =
      (each("", "x", "x".repeat(600)), each("", "dance", "start", "x".repeat(600)))
    _ = seat(["Ann", "Bob"])
    var to_ann = "", to_bob = "", is_closed = false

    // Each time around takes a second at most.
    for _ in 0..5 {
      wait(600ms)
      to_bob.add(send("Bob", from_bob))
      if is_closed { continue }
      reply = write_bytes("Ann", from_ann, 200ms)
      to_ann.add(reply.bytes().utf8_lossy())
      is_closed = reply.is_closed()
    }

    expect is_closed and to_ann.ends_with("Ann, Bob.\n! You were silent for too long.\n")
    expect (to_bob + receive("Bob")).contains("Ann leaves.\n")
    expect send("another", "join ann").ends_with("Here now: Bob, Ann.\n")
  })
}

test "nobody is dropped for silence in a meeting, and it's counted again from the scores"
    with scenarios {
  with_options("--idle 3s --turn 1s", () => {
    _ = seat(four)
    expect hear_whole_meeting().contains(" wins")
    wait(2s)
    for name in four[1..] {
      expect receive(name).ends_with("To meet again, type: start\n")
    }

    wait(1500ms)
    for name in four {
      reply = write_bytes(name, "", 200ms)
      expect reply.is_closed() and reply.bytes() == "! You were silent for too long.\n".bytes
    }
  })
}

// --- Playing a meeting ---

test "the first game in README.md can be played as it says, whoever opens" with scenarios {
  with_server(() => {
    expect send("Ann", "join Ann").ends_with("Ann joins Greenhollow. Here now: Ann.\n")
    for name in ["Alder", "Birch", "Cedar"] {
      expect send("Ann", "invite").starts_with("{name} joins Greenhollow.")
    }

    opening = scenarios.write_bytes_until(
      "Ann",
      "start\n",
      10s,
      reply => reply.bytes().contains("> You have 120s."),
    )
    expect opening.bytes().starts_with("Ann calls the meeting to order.")
    reply = send("Ann", "play evidence A")
    expect reply.starts_with("Ann plays evidence against A: ")
    offered = reply.cut_text("pass to ").1?.words().first() else panic("the prompt offers a name")
    name = offered.trim_suffix(".")
    expect send("Ann", "pass {name}").starts_with("Ann hands the stick to {name}.\n")
  })
}

test "a meeting needs four, and nobody joins or restarts it once it has begun" with scenarios {
  with_server(() => {
    expect send("Eve", "start").contains("! Take a seat first")
    _ = seat(four[..3])
    expect send("Cy", "start")
      == "! A meeting needs at least four villagers. To seat a computer, type: invite\n"
    expect send("Cy", "play evidence A").starts_with("! No meeting is under way.")

    expect send("Di", "join di").ends_with("type: start\n")
    expect send("Di", "start").contains("== Round 1 of 4 ==")
    expect send("Di", "start") == "! The meeting has already begun.\n"
    expect send("Eve", "join eve").starts_with("! That village is in a meeting.")
  })
}

test "a meeting is played to its scores, and then the village meets again" with scenarios {
  with_server(() => {
    _ = seat(four)
    order = start_meeting()
    [a, b, c, d] = order else panic("four are seated")
    scores = order.map(name => score_if_all_stand(send(name, "board")))
    expect send(b, "play evidence A") == "! You don't hold the stick.\n"
    expect send(a, "play evidence 1") == "! No argument has that number yet.\n"
    expect send(a, "play evidence A Too dear") == """
      {a} plays evidence against A: "Too dear"
        Argument 1 stands. A falls.
      > Now pass to {b} or {c} or {d}.

      """
    expect send(a, "pass eve") == "! Nobody here has that name.\n"
    expect send(a, "pass {b}") == "{a} hands the stick to {b}.\n"
    expect send(b, "play quarrel 1").contains("1 is deadlocked. A is deadlocked.")
    expect send(b, "pass {a}") == "! They have already held the stick this round.\n"

    for turn in 1..15 {
      expect not send(order[turn % 4], "pass {order[(turn + 1) % 4]}").contains("\n!")
    }

    expect send(d, "play evidence 1").ends_with("A stands.\n> Now pass to close the meeting.\n")
    best = [0, 1, 2, 3].filter(turn => scores[turn] == scores.max()).map(turn => order[turn])
    expect send(d, "pass").contains("{best[0]} wins{if best.size > 1 { " the tie" } else { "!" }}")
    expect receive(b).contains("== The village has decided ==")
    expect send(b, "start").contains("Your cards: 3 evidence, 1 quarrel, 1 bargain.")
  })
}

test "a bargain that's typed with the wrong card is refused, and costs nothing" with scenarios {
  with_server(() => {
    _ = seat(four)
    order = start_meeting()
    holder = order[0]
    board = send(holder, "board")
    for rest in ["evidence A unless B", "quarrel A UNLESS c", "evidence A unless it rains"] {
      expect send(holder, "play {rest}")
        == "! Only a bargain has a condition. To play one, type: play bargain A unless B\n"
    }

    expect order[1..].all(name => receive(name) == "")
    expect send(holder, "board") == board and board.contains("3 evidence, 1 quarrel, 1 bargain")
    expect send(holder, "play evidence A not unless it rains")
      .starts_with("{holder} plays evidence against A: \"not unless it rains\"")

    for turn in 0..4 { _ = send(order[turn], "pass {order[(turn + 1) % 4]}") }
    expect send(holder, "play bargain C unless B unless you object")
      .contains("{holder} plays bargain against C, unless B: \"unless you object\"")
  })
}

test "when everyone starts and plays twice at once, one card is played" with scenarios {
  with_server(() => {
    _ = seat(four)
    replies = simulate(
      only: [],
      () => tasks.map(
        four,
        name => send(name, "start\nplay evidence A\nplay evidence B") + receive(name),
      ),
    )
    for reply in replies {
      expect reply.count("calls the meeting to order") == 1 and reply.count(" plays evidence") == 1
    }
  })
}

test "the stick can be passed to a player named To, who is told how long they have" with scenarios {
  with_options("--turn 90s", () => {
    names: List<Text> = ["Ann", "Bob", "Cy", "To"]
    _ = seat(names)
    start_and_pass(4, names)
    expect send("Ann", "pass to").ends_with("Ann hands the stick to To.\n")
    for name in ["Bob", "Cy"] {
      expect receive(name).ends_with("Ann hands the stick to To.\n")
    }

    news = receive("To")
    expect news.contains("Ann hands the stick to To.\n") and news.ends_with("\n> You have 90s.\n")
  })
}

test "the last pass closes the meeting if it names any villager, and not if it names a stranger"
    with scenarios {
  with_server(() => {
    _ = seat(four)
    start_and_pass(15)
    expect_refusal("Di", "pass Zed", "Nobody here has that name.")
    ending = send("Di", "pass {each("Ann", "Di")}")
    expect ending.starts_with("Di lays down the stick.\n== The village has decided ==")
    expect ending.contains("The scores") and receive("Ann") == ending
  })
}

// --- Taking a card back ---

test "a card that's taken back returns to the hand, and frees its number" with scenarios {
  with_server(() => {
    _ = seat(four)
    [a, b, c, d] = start_meeting() else panic("four are seated")
    board = send(a, "board")
    _ = send(a, "play evidence A")
    for name in [b, c, d] { _ = receive(name) }

    news = "{a} takes back argument 1.\n  A stands.\n"
    expect send(a, "undo")
      == "{news}> You hold the stick. Play a card if you like, then pass to {b} or {c} or {d}.\n"
    for name in [b, c, d] { expect receive(name) == news }
    expect send(a, "board") == board and board.contains("3 evidence, 1 quarrel, 1 bargain")

    expect send(a, "play quarrel B").contains("Argument 1 is deadlocked.")
    expect send(a, "play evidence C").starts_with("! You've played your card")
    expect send(a, "who").contains("holds the stick  3 evidence, 0 quarrel, 1 bargain")
  })
}

test "only the holder takes back a card, and only in the turn that it was played" with scenarios {
  with_server(() => {
    _ = seat(four)
    expect_refusal("Ann", "undo", "No meeting is under way. To open one, type: start")
    [a, b, c, d] = start_meeting() else panic("four are seated")
    _ = send(a, "play evidence A")
    expect_refusal(b, "undo", "You don't hold the stick.")
    expect_refusal(a, "undo 1", "Type just: undo")
    if each(false, true) { wait(122s) } else { _ = send(a, "pass {b}") }
    expect_refusal(a, "undo", "You don't hold the stick.")

    // Whichever of the others has the stick, this takes it around them and back.
    for (from, to) in [(b, c), (c, d), (d, b), (b, c), (b, a), (c, a), (d, a)] {
      _ = send(from, "pass {to}")
    }

    expect_refusal(a, "undo", "You have no card on the board from this turn.")
    expect send(a, "board").contains("1. {a}'s evidence")
  })
}

test "when everyone plays and takes back twice at once, one card comes and goes" with scenarios {
  with_server(() => {
    _ = seat(four)
    holder = start_meeting()[0]
    replies = simulate(
      only: [],
      () => tasks.map(four, name => send(name, "play evidence A\nundo\nundo") + receive(name)),
    )
    for reply in replies {
      expect reply.count(" takes back") == 1 and reply.contains("{holder} takes back argument 1.")
    }
  })
}

// --- Running out of time ---

test "a holder who dawdles loses the stick after two minutes, however busy they are"
    with scenarios {
  with_server(() => {
    _ = seat(four)
    [holder, other, ..] = start_meeting() else panic("four are seated")
    wait(110s)
    _ = send(holder, "play evidence A\nboard")
    expect not receive(other).contains("run out of time")
    wait(12s)
    expect receive(other).starts_with("{holder} has run out of time.\n{holder} hands the stick to")
    expect send(holder, "pass {other}").ends_with("! You don't hold the stick.\n")
  })
}

test "each holder gets two whole minutes, however long the one before took" with scenarios {
  with_server(() => {
    _ = seat(four)
    [first, second, other, ..] = start_meeting() else panic("four are seated")
    wait(110s)
    _ = send(first, "pass {second}")
    wait(115s)
    expect not receive(other).contains("run out of time")
    wait(7s)
    expect receive(other).starts_with("{second} has run out of time.")
  })
}

test "a holder who's cut off has thirty seconds from then" with scenarios {
  with_server(() => {
    _ = seat(four)
    give_ann_the_stick()
    wait(60s)
    close("Ann")
    wait(28s)
    expect not receive("Bob").contains("run out of time")
    wait(4s)
    expect receive("Bob").starts_with("Ann has run out of time.")
  })
}

test "a holder who keeps coming back has two minutes, and no more" with scenarios {
  with_server(() => {
    ticket = seat(four)["Ann"]
    give_ann_the_stick()
    for _ in 0..5 {
      close("Ann")
      wait(22s)
      expect send("Ann", ticket).contains("> You hold the stick.")
    }

    expect not receive("Bob").contains("run out of time")
    wait(12s)
    expect receive("Bob").starts_with("Ann has run out of time.")
  })
}

test "those who left still hold the stick once a round, briefly, and lose their seats at the end"
    with scenarios {
  with_server(() => {
    _ = seat(four)
    _ = start_meeting()
    for name in four[1..] { close(name) }
    wait((31s * 3 + 121s) * 4, jumps: 900)
    heard = receive("Ann")
    rounds = heard.split_text("== Round").list()
    expect rounds.size == 4
    for round in rounds {
      expect four.all(name => round.count("{name} has run out of time.") == 1)
    }

    expect heard.contains("== The village has decided ==")
    expect send("Eve", "join eve").ends_with("Here now: Ann, Eve.\n")
  })
}

// --- Rejoining, and how long an empty meeting is kept ---

test "a key brings a villager back to the same hopes, and nothing else does" with scenarios {
  with_server(() => {
    ticket = seat(four)["Ann"]
    _ = start_meeting()
    board = send("Ann", "board")
    close("Ann")

    expect send("thief", "join ann").contains("! That village is in a meeting.")
    for guess in [ticket[..ticket.size - 1], ticket.replace("Greenhollow", "Oak")[..]] {
      reply = write_bytes(guess, "{guess}\nboard\n", 1s)
      expect reply.is_closed()
        and reply.bytes().ends_with("! No seat is being kept for that key.\n")
    }

    expect send("Bob", ticket) == "Ann leaves.\n! You already have a seat.\n"
    expect send("Ann", ticket).ends_with("{board}Ann is back.\n")
    expect receive("Bob") == "Ann is back.\n"
  })
}

test "when several connections bring one key at once, one ends up with the seat" with scenarios {
  with_server(() => {
    ticket = seat(["Ann", "Bob"])["Ann"]
    replies = simulate(
      only: [],
      () => tasks.map_index(3, i => send("again{i}", ticket) + receive("again{i}")),
    )
    expect replies.count(reply => reply.contains("rejoined from somewhere else")) == 2
    expect receive("Ann").ends_with("You have rejoined from somewhere else.\n")
    expect receive("Bob") == ""
  })
}

test "when two connections each paste one key twice, one ends up with the seat" with scenarios {
  with_server(() => {
    ticket = seat(["Ann", "Bob"])["Ann"]
    replies = simulate(
      only: [],
      () => tasks.map_index(2, i => send("again{i}", "{ticket}\n{ticket}") + receive("again{i}")),
    )
    expect replies.count(reply => reply.contains("rejoined from somewhere else")) == 1
    expect receive("Bob") == ""
  })
}

test "a holder whose whole table is cut off comes back to the same turn, and the same time left"
    with scenarios {
  with_options("--turn 4s --keep 20s", () => {
    tickets = seat(four)
    holder = start_meeting()[0]
    _ = send(holder, "play evidence A")
    board = send(holder, "board")
    wait(300ms)  // Each line so far took 100ms, so that makes a second.
    for name in four { close(name) }
    wait(10s)

    expect send(holder, tickets[holder]).ends_with("{board}{holder} is back.\n")
    expect ["fallen      A.", "stands         1.", "Your cards: 2 evidence", "> Now pass"].all(
      part => board.contains(part)
    )
    expect send(holder, "who").starts_with("== Round 1 of 4 ==")
    expect send(holder, "play evidence B").starts_with("! You've played your card")
    wait(2200ms)
    expect receive(holder) == ""
    wait(1200ms)
    expect receive(holder).starts_with("{holder} has run out of time.")
  })
}

test "if one is cut off and the rest quit, all four can come back, even at once" with scenarios {
  with_server(() => {
    tickets = seat(four)
    _ = send("Ann", "start")
    for name in four[..3] { _ = send(name, "quit") }
    close("Di")
    expect send("Eve", "join eve").contains("! That village is in a meeting.")

    replies = simulate(only: [], () => tasks.map(four, name => send("{name} again", tickets[name])))
    expect replies.all(reply => reply.contains("Your cards:"))
  })
}

test "a meeting that everyone is cut off from is kept for five minutes, and then forgotten"
    with scenarios {
  with_server(() => {
    ticket = seat(four)["Ann"]
    _ = start_meeting()
    board = send("Ann", "board")
    for name in four { close(name) }
    wait(298s)
    expect send("Ann", ticket).ends_with("{board}Ann is back.\n")

    close("Ann")
    wait(298s)
    expect send("Eve", "join eve").contains("! That village is in a meeting.")
    wait(4s)
    expect send("Eve", "join eve").ends_with("Here now: Eve.\n")
  })
}

test "--keep says how long an empty meeting is kept" with scenarios {
  with_options("--keep 2s", () => {
    ticket = seat(four)["Ann"]
    for name in start_meeting() { close(name) }
    expect send("Eve", "join eve").contains("! That village is in a meeting.")
    wait(5s)
    expect send("Ann", ticket).ends_with("! No seat is being kept for that key.\n")
    expect send("Eve again", "join eve").ends_with("Here now: Eve.\n")
  })
}

test "a meeting that everyone has quit is forgotten at once" with scenarios {
  with_server(() => {
    _ = seat(four)
    for name in start_meeting() { _ = send(name, "quit") }
    expect send("Eve", "join eve").ends_with("Here now: Eve.\n")
  })
}

// --- Coming back for the results ---

test "a player who was cut off at the end is shown the results, even once strangers meet there"
    with scenarios {
  with_server(() => {
    (results, tickets) = end_without_ann()
    expect last_answer(tickets["Ann"]) == results + no_seat

    for name in four[1..] { _ = send(name, "quit") }
    expect send("Eve", "join ann{"\ninvite".repeat(3)}\nstart").contains("== Round 1 of 4 ==")
    for name in four { expect last_answer(tickets[name]) == results + no_seat }
    expect last_answer("rejoin Greenhollow {"0".repeat(32)}") == no_seat
    expect last_answer(tickets["Ann"].replace("Greenhollow", "Oak")) == no_seat
  })
}

test "a player who still has a seat is shown the results too, until their next meeting"
    with scenarios {
  with_server(() => {
    (results, tickets) = end_without_ann()
    for name in ["Cy", "Bob again", "Bob later"] { _ = receive(name) }
    expect send("Bob again", tickets["Bob"]) == "{results}You have Bob's seat again.\n"
    expect receive("Cy") == "" and receive("Di") == ""
    expect send("Cy", tickets["Ann"]) == "! You already have a seat.\n"

    _ = send("Cy", "invite\nstart")
    _ = receive("Bob again")
    board = send("Bob again", "board")
    expect send("Bob later", tickets["Bob"]) == "{board}You have Bob's seat again.\n"
    expect last_answer(tickets["Ann"]) == results + no_seat
  })
}

test "results still name a computer that has since been dismissed, and need the exact key"
    with scenarios {
  with_options("--turn 1s --idle 3s", () => {
    ticket = seat(["Ann"], "Oak")["Ann"]
    _ = send("Ann", "invite\ninvite\ninvite")
    results = results_in(hear_whole_meeting())
    expect results.contains("\n  Alder (computer)  ")
    expect send("Ann", "dismiss Alder") == "Alder leaves.\n"
    wait(5s)
    expect receive("Ann") == "! You were silent for too long.\n"

    expect last_answer(ticket.replace("Oak", "OAK")) == results + no_seat
    expect last_answer(ticket.upper_ascii()) == no_seat
  })
}

test "--keep says how long results are shown" with scenarios {
  with_options("--keep 3s", () => {
    (results, tickets) = end_without_ann()
    wait(2s)
    expect last_answer(tickets["Ann"]) == results + no_seat
    wait(3s)
    expect last_answer(tickets["Ann"]) == no_seat
  })
}

// --- Computers and stand-ins ---

test "computers are invited and dismissed between meetings" with scenarios {
  with_server(() => {
    expect send("Ann", "invite").contains("! Take a seat first")
    _ = seat(["Ann"])
    expect send("Ann", "start").ends_with("type: invite\n")
    expect send("Ann", "invite\ninvite\ninvite")
      .ends_with("Here now: Ann, Alder (computer), Birch (computer), Cedar (computer).\n")
    for name in ["ANN", "alder"] {
      expect send("Ann", "invite {name}") == "! Someone in that village has that name.\n"
    }

    expect send("Ann", "dismiss Ann") == "! Only a computer can be dismissed.\n"
    expect send("Ann", "dismiss Zed") == "! Nobody here has that name.\n"
    expect send("Ann", "dismiss birch") == "Birch leaves.\n"
    expect send("Ann", "invite").starts_with("Birch joins Greenhollow.")
    expect send("Ann", "who")
      == "In Greenhollow: Ann, Alder (computer), Cedar (computer), Birch (computer).\n"

    _ = send("Ann", "start")
    expect send("Ann", "invite\ndismiss Alder")
      == "! Computers can't be invited or dismissed during a meeting.\n".repeat(2)
    expect send("Ann", "who").count(" (computer)  ") == 3
  })
}

test "a bare invite skips the names that people have, and is refused if none is left"
    with scenarios {
  with_server(() => {
    _ = send("Birch", "join birch")
    expect send("Birch", "invite\n".repeat(8)).lines().map(line => line.cut(' ').0).join(" ")
      == "Alder Cedar Elm Fern Hazel Ivy Juniper !"
  })
}

test "a person takes the latest computer's seat, and computers alone don't keep a village"
    with scenarios {
  with_options("--idle 5s", () => {
    _ = send("Ann", "join ann{"\ninvite".repeat(7)}")
    expect send("Ann", "invite").starts_with("! That village is full.")
    expect send("Bob", "join Ivy").ends_with("! Someone in that village has that name.\n")
    expect send("Ann", "who").count("(computer)") == 7

    _ = send("Bob", "join Bob")
    news = receive("Ann")
    expect news.starts_with("Ivy leaves.\nBob joins")
      and news.ends_with("Hazel (computer), Bob.\nWhen everyone is here, type: start\n")

    match each("quit", "close", "idle") {
      "quit" => for name in ["Ann", "Bob"] { _ = send(name, "quit") }
      "close" => for name in ["Ann", "Bob"] { close(name) }
      else => wait(7s)
    }

    expect send("Eve", "join eve").ends_with("Here now: Eve.\n")
  })
}

test "of eight who join and invite at once, seven take the computers' seats" with scenarios {
  with_server(() => {
    _ = send("Ann", "join ann{"\ninvite".repeat(7)}")
    replies = simulate(only: [], () => tasks.map_index(8, i => send("p{i}", "join p{i}\ninvite")))
    expect replies.count(reply => reply.contains("  rejoin Greenhollow")) == 7
    expect send("Ann", "who").lines().last() is some(line) and line.count(", P") == 7
  })
}

test "computers take their turns, and never run out of time" with scenarios {
  with_options("--turn 1s", () => {
    _ = send("Ann", "join ann{"\ninvite".repeat(3)}")
    heard = hear_whole_meeting()
    expect heard.count(" hands the stick to ") == 15 and heard.count(" lays down the stick.") == 1
    expect heard.count("run out of time") == 4 and heard.count("Ann has run out of time.") == 4
    for title in ["Ann", "Alder (computer)", "Birch (computer)", "Cedar (computer)"] {
      expect heard.count("\n  {title}  ") == 1
    }

    expect send("Ann", "start").contains("== Round 1 of 4 ==")
  })
}

test "no computer moves while its only person is cut off" with scenarios {
  with_options("--keep 20s", () => {
    (holder, ticket) = pass_to_a_computer()
    board = send("Ann", "board")
    close("Ann")
    wait(10s)
    expect board.ends_with("{holder} holds the stick.\n")
    expect send("Ann", ticket).ends_with("{board}Ann is back.\n")
    wait(2500ms)
    expect receive("Ann").contains("{holder} hands the stick")

    close("Ann")
    wait(22s)
    expect send("Eve", "join eve").ends_with("Here now: Eve.\n")
  })
}

test "a meeting with computers is forgotten at once if its only person quits" with scenarios {
  with_options("--keep 20s", () => {
    _ = pass_to_a_computer()
    _ = send("Ann", "quit")
    expect send("Eve", "join eve").ends_with("Here now: Eve.\n")
  })
}

test "stand-ins play to the scores, which are their players', and then the seats are freed"
    with scenarios {
  with_options("--turn 5s", () => {
    _ = seat(four)
    _ = start_meeting()
    _ = simulate(only: [], () => tasks.map(four[1..], name => send(name, "quit")))
    wait(60s)
    heard = receive("Ann")
    expect heard.count("run out of time") == 4 and heard.count("Ann has run out of time.") == 4
    for name in four[1..] {
      expect heard.contains("A computer stands in for {name}.") and heard.contains("\n  {name}  ")
    }

    expect send("Eve", "join eve").ends_with("Here now: Ann, Eve.\n")
  })
}

// --- Floods ---

test "twenty pasted lines are answered at once" with scenarios {
  with_server(() => {
    _ = send("Ann", "join ann")
    since = checkpoint()
    expect send("Ann", "who\n".repeat(20)) == "In Greenhollow: Ann.\n".repeat(20)
    expect checkpoint().at - since.at < 1000
  })
}

type GuestCount = Int where 0 <= it <= 100

test "of several floods at once, no line is lost or answered out of order" (counts: [GuestCount; 3])
    with scenarios {
  with_server(() => {
    simulate(only: [], () => tasks.each_index(3, i => expect_flood_answered("V{i}", counts[i])))
  })
}

test "a player who stops reading is dropped, and delays nobody" with scenarios {
  with_server(() => {
    _ = seat(["Deaf", "Ann"])
    speech = "x".repeat(500)
    for _ in 0..25 {
      expect send("Ann", "say {speech}\n".repeat(10)).count("Ann says: {speech}\n") == 10
      wait(10s)
    }

    expect send("Ann", "who").ends_with("In Greenhollow: Ann.\n")
  })
}

test "talk stays in its village, and a flood of it is held back" with scenarios {
  with_server(() => {
    _ = send("Cy", "join cy oak")
    _ = seat(["Ann", "Bob"])
    expect send("Bob", "who") == "In Greenhollow: Ann, Bob.\n"
    expect send("Ann", "say Hear me!\n".repeat(50)).count("! Catch your breath") == 40
    expect receive("Bob") == "Ann says: Hear me!\n".repeat(10)
    expect receive("Cy") == ""

    wait(1s)
    expect send("Ann", "say Sorry.") == "Ann says: Sorry.\n"
  })
}

test "leaving and joining again gives a talker no more breath" with scenarios {
  with_server(() => {
    _ = send("Bob", "join bob")
    since = checkpoint()
    _ = come_and_go("join ann\nsay Hear me!")
    seconds = (checkpoint().at - since.at) / 1000
    expect 10 <= receive("Bob").count("Ann says") <= 10 + seconds
  })
}

test "a person who displaces a computer has all their breath, whatever the others have left"
    with scenarios {
  with_server(() => {
    expect not send("Ann", "join ann{"\ninvite".repeat(7)}").contains("type: start")
    speeches = ["say hello"; 11].join("\n")
    refusal = "! Catch your breath before you say more.\n"
    expect send("Ann", speeches) == "Ann says: hello\n".repeat(10) + refusal

    reply = send("Bob", "join bob\n{speeches}")
    expect reply.contains("Ivy leaves.\nBob joins")
    expect reply.ends_with("type: start\n{"Bob says: hello\n".repeat(10)}{refusal}")
    expect receive("Ann").count("Bob says: hello\n") == 10
  })
}

test "joining over and over always works, and floods nobody" with scenarios {
  with_server(() => {
    _ = send("Bob", "join bob")
    expect come_and_go("join ann").all(reply => reply.contains("Here now: Bob, Ann."))
    _ = send("Cy", "join cy")
    wait(2s)
    news = receive("Bob").lines()
    expect news.size <= 20 and news.any(line => line.ends_with("Here now: Bob, Cy."))
  })
}

test "rejoining over and over always works, and floods nobody" with scenarios {
  with_server(() => {
    ticket = seat(four)["Ann"]
    _ = start_meeting()
    expect come_and_go(ticket).all(reply => reply.contains("Your cards:"))
    wait(2s)
    news = receive("Bob").lines()
    expect news.size <= 20
    expect news.last() == "People keep coming and going. Here now: Bob, Cy, Di."

    wait(5s)
    expect send("back", ticket).ends_with("Ann is back.\n")
    wait(5s)
    expect receive("Bob") == "Ann is back.\n"
  })
}

test "inviting and dismissing over and over floods nobody, and gives no more breath"
    with scenarios {
  with_server(() => {
    _ = send("Bob", "join bob\ninvite rob")
    since = checkpoint()
    expect come_and_go("join ann\nsay Hear me!\ndismiss rob\ninvite rob")
      .all(reply => reply.contains("Rob leaves.\nRob joins"))
    seconds = (checkpoint().at - since.at) / 1000
    wait(2s)
    news = receive("Bob").lines()
    speeches = news.count(line => line.starts_with("Ann says"))
    expect 10 <= speeches <= 10 + seconds and news.size - speeches <= 20
    expect news.last() == "People keep coming and going. Here now: Bob, Rob (computer)."
  })
}

test "playing and taking back over and over floods nobody, and costs no breath" with scenarios {
  with_server(() => {
    _ = seat(four)
    [holder, other, ..] = start_meeting() else panic("four are seated")
    lines = "{"play evidence A ".pad_end(512, 'x')}\nundo\n".repeat(100)
    for _ in 0..5 { _ = send(holder, lines) }
    news = receive(other)
    expect news.size < 8 << 10 and news.count(" takes back") >= 10
    expect send(other, "who").contains("holds the stick  2 evidence")
    expect send(holder, "say Sorry.\n".repeat(10)) == "{holder} says: Sorry.\n".repeat(10)

    wait(1s)
    expect send(holder, "undo").starts_with("{holder} takes back argument 1.")
  })
}
