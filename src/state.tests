import random { Rng }
import ./hopes
import ./stick { Headcount }

const time_limits = TimeLimits { turn: 2m, keep: 5m, idle: 30m }

test "an outbox that nobody empties stops growing, and ends its connection" {
  var state = State { time_limits }, tx = Tx.for_test()
  client = state.connect(edit tx)
  for _ in 0..200 { state.run(edit tx, client, :rules) }
  outbox = state.take_outbox(client)
  expect outbox.is_last and outbox.text.ends_with("\n! You fell too far behind.\n")
  expect outbox.text.size < max_outbox_size + 100
}

test "all that seven players can send at once fits in the eighth's outbox" {
  var state = State { time_limits }, tx = Tx.for_test()
  listener = state.connect(edit tx)
  state.run(edit tx, listener, :join("Listener", "Oak"))
  for _ in 0..20 {
    crowd = List.filled_by(7, _ => state.connect(edit tx))
    for n, client in crowd {
      state.run(edit tx, client, :join("{n}".repeat(16), "Oak"))
      for _ in 0..12 {
        state.run(edit tx, client, :act(:say("x".repeat(508)))) catch _ {}
      }
    }

    for client in crowd { state.disconnect(edit tx, client) }
  }

  outbox = state.take_outbox(listener)
  expect not outbox.is_last and outbox.text.count(" says: ") == 70
}

// The tests below play one meeting in two worlds, which differ only in the hopes that are dealt.

// The first seed that's asked for deals the hopes. All other luck is the same in each world.
shared type Dice { secret: u64?, rng: Rng = random.new(0) }

Dice is Random {
  fn below(edit self, n: Int) -> Int {
    if n > 0 { @rng.below(n) } else { 0 }
  }

  fn bytes(edit self, n: Int) -> List<u8> {
    if n == 8 and @secret.take() is some(seed) { copy seed.le_bytes()[..] } else { @rng.bytes(n) }
  }
}

// None of these can move the stick. The plays that are always refused come before those that
// aren't.
const idle_lines = "start|board|who|say Trust me.|help|rules|play evidence 99|"
  + "play bargain C unless C|play evidence D|undo 1|undo|undo|"
  + "play quarrel B Never!|play evidence A|play evidence 1|"
  + "play bargain C unless D|pass nobody|join Eve Oak|join|rejoin|say|play|pass to a b|dance|\r|"
  + "play evidence A unless B|invite|invite a b|dismiss|dismiss Alder|dismiss P0|rejoin Oak 0|quit"

const passes = "pass|pass P0|pass P1|pass P2|pass P3|pass P4|pass P5|pass P6|pass P7"
const lines: List<Text> = "{idle_lines}|{passes}".split('|').map(line => copy line)

type Line = Int where 0 <= it < lines.size

type Step =
  | one_types(u8, Line)
  | all_type(Line)
  | drop(u8)
  | rejoin(u8)
  | outage(u8)
  | dawdle
  | time_out

type Steps = List<Step> where it.size <= 40

// Someone at a keyboard, with all that they've been told on any of their connections.
data Person { client: ClientId? = none, heard: Text = "", has_quit: Bool = false }

// Person n is Pn, who has seat n. The last person is a stranger with no seat.
type World { state: State = State { time_limits }, tx: Tx = Tx.for_test(), people: List<Person> }

const scores_heading = "== The village has decided =="
const last_pass = " lays down the stick."  // Unlike the scores, this isn't shown again on a return.

fn World.is_over(self) -> Bool { @people.any(person => person.heard.contains(last_pass)) }

fn World.hang_up(edit self, person: Size) {
  if @people[person].client.take() is some(client) { @state.disconnect(edit @tx, client) }
}

fn World.listen(edit self) {
  for person in 0..@people.size {
    client = @people[person].client else continue
    outbox = @state.take_outbox(client)
    @people[person].heard.add(outbox.text)
    if outbox.is_last { @hang_up(person) }
  }
}

fn World.enter(edit self, person: Size, line: Str) {
  if @is_over() { return }
  client = @people[person].client else @state.connect(edit @tx)
  @people[person].client = client
  if line == "quit" and @state.is_seated(client) { @people[person].has_quit = true }
  @state.run(edit @tx, client, command.parse(line)) catch reason {
    @state.refuse(edit @tx, client, reason)
  }

  @listen()
}

fn World.wait(edit self, time: Duration) {
  _ = tasks.sleep(time)
  for home in @state.villages_to_tick(Clock.monotonic()) { @state.tick(edit @tx, home) }
  @listen()
}

fn World.seated(self) -> Size {
  @people.count(person => person.client is some(client) and @state.is_seated(client))
}

// The last one there doesn't quit, so that the meeting isn't forgotten.
fn World.enter_or_stay(edit self, person: Size, line: Str) {
  if line != "quit" or @seated() > 1 { @enter(person, line) }
}

fn key_in(heard: Str) -> Text {
  heard.lines().filter_map(line => line.strip_prefix("  rejoin Oak ")).first()
    else panic("each villager was given a key")
}

fn World.take_step(edit self, step: Step) {
  match step {
    :one_types(n, line) => @enter_or_stay(Int(n) % @people.size, lines[line])
    :all_type(line) => for person in 0..@people.size { @enter_or_stay(person, lines[line]) }
    :drop(n) => if @seated() > 1 { @hang_up(Int(n) % @people.size) }
    :rejoin(n) => {
      person = Int(n) % (@people.size - 1)

      // This is a new connection, which takes over from any older one.
      older = @people[person].client.take()
      @enter(person, "rejoin Oak {key_in(@people[person].heard)}")
      @people[person].has_quit = false
      if older is some(client) { @state.disconnect(edit @tx, client) }
    }
    :outage(first_back) => {
      for person in 0..@people.size { @hang_up(person) }
      @wait(3m)
      @take_step(:rejoin(first_back))
    }
    :dawdle => @wait(31s)
    :time_out => @wait(2m)
  }
}

// Any of these who has quit comes back, and is cut off instead.
fn World.call_off_stand_ins(edit self, seats: [Size]) {
  for seat in seats {
    if not @people[seat].has_quit { continue }
    @take_step(:rejoin(u8(seat)))
    @hang_up(seat)
  }
}

// Returns all that each person was told, from the welcome to the scores. A stand-in's moves show
// its player's hopes, so none gets the time to move for a seat in `hidden`.
fn transcripts(headcount: Headcount, secret: u64, steps: [Step], hidden: [Size]) -> List<Text> {
  with Random = Dice { secret } {
    var world = World { people: List.filled(headcount + 1, Person {}) }
    for seat in 0..headcount { world.enter(seat, "join P{seat} Oak") }
    for line in ["who", "start"] { world.enter(0, line) }
    for step in steps + List.filled(4 * headcount, Step.time_out) {
      if step is :dawdle | :time_out { world.call_off_stand_ins(hidden) }
      world.take_step(step)
    }

    expect world.is_over()
    world.people.map(person => person.heard)
  }
}

fn differ_in_results_and_points(one: hopes.Hopes, other: hopes.Hopes) -> Bool {
  one.map(hope => hope.wants) != other.map(hope => hope.wants)
    and one.map(hope => hope.points) != other.map(hope => hope.points)
}

// Finds a seed that deals `me` the same hopes as seed 0 does, and everyone else different ones.
fn other_secret(headcount: Headcount, me: Size) -> u64 {
  var first_rng = random.new(0), secret: u64 = 0
  first = hopes.deal(headcount, edit first_rng)
  loop {
    secret += 1
    var rng = random.new(secret)
    dealt = hopes.deal(headcount, edit rng)
    if dealt[me] == first[me] and every seat in 0..headcount {
      seat == me or differ_in_results_and_points(dealt[seat], first[seat])
    } {
      return secret
    }
  }
}

// Expects that neither `me` nor the stranger can tell the worlds apart before the scores, and that
// everyone else can. Returns all that those two were told.
fn compare_worlds(headcount: Headcount, me: Size, steps: [Step]) -> Text {
  others = List.filled_by(headcount, seat => Size(seat)).filter(seat => seat != me)
  one = transcripts(headcount, 0, steps, others)
  other = transcripts(headcount, other_secret(headcount, me), steps, others)
  expect one[me].cut_text(scores_heading).0 == other[me].cut_text(scores_heading).0
  expect one[headcount] == other[headcount]
  for seat in 0..headcount {
    if seat != me {
      expect one[seat].cut_text(scores_heading).0 != other[seat].cut_text(scores_heading).0
    }
  }

  one[me] + one[headcount]
}

test "before the scores, only their stand-in's moves tell me anything of another's hopes" (
  headcount: Headcount,
  me: u8,
  steps: Steps,
) {
  _ = compare_worlds(headcount, Int(me) % headcount, steps)
}

fn line_of(text: Str) -> Line { lines.find(text) else panic("that line isn't listed") }

// A meeting of four in which `me` tries everything, in turn and out of it.
fn tour(me: u8) -> List<Step> {
  var steps = List<Step>()

  // The first holder takes back cards until they're refused.
  for _ in 0..60 {
    steps.append([:all_type(line_of("play evidence D")), :all_type(line_of("undo"))])
  }

  // For two rounds, everyone tries everything but passing in each turn, and comes back after.
  for _ in 0..8 {
    for line in 0..line_of("pass") { steps.push(:all_type(line)) }
    steps.push(:outage(me))
    for seat in [0, 1, 2, 3, me] { steps.push(:rejoin(seat)) }
    steps.push(:time_out)
  }

  for _ in 0..11 { steps.push(:one_types(me, line_of("say Trust me."))) }

  // Then the stick is steered to a neighbour and on to `me`, who tries to give it back.
  (to_neighbour, to_me) = (line_of("pass P{(me + 1) % 4}"), line_of("pass P{me}"))
  for _ in 0..3 {
    steps.append([:all_type(to_neighbour), :all_type(to_me)])
    steps.append([:one_types(me, line_of("pass")), :one_types(me, to_neighbour), :time_out])
  }

  steps
}

test "no refusal, time-out or return gives away another's hopes, from any seat" {
  heard = List.filled_by(4, me => compare_worlds(4, me, tour(u8(me)))).join("")
  expect ["has run out of time", "is back", "seat again", "takes back", "holds the stick  "].all(
    news => heard.contains(news)
  )

  // The rest are only given outside a meeting, or before a line is read.
  expect Refusal.all.filter(reason => not heard.contains(reason.message))
    == [:too_long, :name_taken, :village_full, :not_a_computer, :too_few, :no_meeting]
}

test "a key is told to its owner and to nobody else" (headcount: Headcount, steps: Steps) {
  heard = transcripts(headcount, 0, steps, [])
  for seat in 0..headcount {
    key = key_in(heard[seat])
    expect key.size == 32 and heard.count(text => text.contains(key)) == 1
  }
}

// The tests below compare a table of four with plain models, a second at a time.

type Seat = Int where 0 <= it < 4

// These add up to each limit, and to a second either side of it.
table Pause | seconds: Int {
  moment    | 1
  short     | 29
  long      | 90
  longest   | 299
}

fn table_of_four() -> World {
  var world = World { people: List.filled(5, Person {}) }
  for seat in 0..4 { world.enter(seat, "join P{seat} Oak") }
  world
}

// Returns what a person is told in answer to a line.
fn World.ask(edit self, person: Size, line: Str) -> Text {
  before = @people[person].heard.size
  @enter(person, line)
  @people[person].heard[before..]
}

fn World.come_back(edit self, seat: Seat) -> Text {
  @ask(seat, "rejoin Oak {key_in(@people[seat].heard)}")
}

test "all that seven can say, play and take back in a round fits in the eighth's outbox" {
  names = List.filled_by(8, seat => "{seat}".repeat(16))
  var world = World { people: List.filled(8, Person {}) }
  for seat, name in names { world.enter(seat, "join {name} Oak") }
  world.enter(0, "start")
  opener = world.holder(0)
  listener = (opener + 7) % 8

  // Each card answers the one before, which makes for long lists of changed standings.
  for turn in 0..31 {
    seat = (opener + turn) % 8
    target = if turn == 0 { "A" } else { "{turn}" }
    if turn == 24 { world.people[listener].heard = "" }
    if turn >= 24 {
      for _ in 0..12 {
        for line in ["say ", "play quarrel {target} "] { world.enter(seat, line.pad_end(512, 'x')) }
        world.enter(seat, "undo")
      }
    }

    card = if turn < 24 { "evidence {target}" } else { "bargain {target} unless A" }
    world.enter(seat, "play {card} ".pad_end(512, 'x'))
    world.enter(seat, "pass {names[(seat + 1) % 8]}")
  }

  heard = world.people[listener].heard
  expect heard.count(" says: ") == 70 and heard.count(" takes back ") > 7
  expect heard.size < max_outbox_size
}

// The debate, and one villager's hopes and cards.
data Board { debate: List<Text>, wishes: List<Text>, hand: Text }

fn board_in(reply: Str) -> Board {
  rows = reply.lines().filter(line => line.starts_with("  "))
  hand = reply.cut_text("Your cards: ").1 else panic("a board shows the cards")
  Board {
    debate: rows.map(row => copy row.cut('(').0),
    wishes: rows.filter_map(row => row.cut('(').1).map(wish => copy wish),
    hand: hand.cut('.').0,
  }
}

fn World.holder(edit self, asker: Seat) -> Size {
  rows = @ask(asker, "who").lines()[1..].map(row => row.contains("holds the stick"))
  rows.find(true) else panic("someone holds the stick")
}

type Whereabouts = connected | cut_off | quit
type Move = leave(Seat, by_quit: Bool) | all_leave(by_quit: Bool) | come_back(Seat) | wait(Pause)
type Moves = List<Move> where it.size <= 24

// A meeting's clocks, as the rules give them. Each counts seconds.
data Clocks {
  people: List<Whereabouts> = List.filled(4, Whereabouts.connected),
  holder: Size,
  turn: Int = 0,
  absence: Int = 0,  // the holder's
  emptiness: Int = 0,
}

fn Clocks.is_forgotten(self) -> Bool { @people.all(each => each is :quit) or @emptiness >= 300 }

fn Clocks.leave(edit self, edit world: World, seat: Seat, by_quit: Bool) {
  if @people[seat] is not :connected { return }
  if by_quit { world.enter(seat, "quit") } else { world.hang_up(seat) }
  @people[seat] = if by_quit { :quit } else { :cut_off }
}

// Expects the stick to move in this second exactly if its holder has quit or their time is up. Only
// a stand-in's turn changes the boards, and then just the debate and its own player's cards.
fn Clocks.tick(edit self, edit world: World, edit boards: List<Board>) {
  world.wait(1s)
  if world.is_over() { return }
  witness = @people.find(:connected) else {
    @emptiness += 1
    return
  }

  @turn += 1
  if @people[@holder] is not :connected { @absence += 1 }
  holder = world.holder(witness)
  expect (holder != @holder) == (@people[@holder] is :quit or @turn >= 120 or @absence >= 30)
  if @people[@holder] is :quit {
    latest = board_in(world.ask(witness, "board"))
    for edit board in boards { board.debate = latest.debate }
    roll_call = world.ask(witness, "who")
    hand =
      roll_call.lines()[1 + @holder].split_text("  ").last() else panic("a row ends with the cards")
    boards[@holder].hand = hand.trim()
  }

  if holder != @holder { self = Clocks { people: @people, holder } }
}

test "however people come and go, a meeting is kept for its time, and nobody loses any of theirs" (
  moves: Moves,
) {
  var world = table_of_four()
  world.enter(0, "start")
  var clocks = Clocks { holder: world.holder(0) }
  world.enter(clocks.holder, "play evidence A")
  var boards = List.filled_by(4, seat => board_in(world.ask(seat, "board")))

  // It ends with a return and a long wait, to show what time was left.
  for move in moves + [:come_back(0), :wait(:long), :wait(:long)] {
    match move {
      :leave(seat, by_quit) => clocks.leave(edit world, seat, by_quit)
      :all_leave(by_quit) => for seat in 0..4 { clocks.leave(edit world, seat, by_quit) }
      :come_back(seat) => if clocks.people[seat] is not :connected {
        expect board_in(world.come_back(seat)) == boards[seat]
        clocks.people[seat] = :connected
        clocks.emptiness = 0
        if seat == clocks.holder { clocks.absence = 0 }
      }
      :wait(pause) => for _ in 0..pause.seconds { clocks.tick(edit world, edit boards) }
    }

    if world.is_over() { return }
    expect world.ask(4, "join Eve Oak").ends_with("Here now: Eve.\n") == clocks.is_forgotten()
    if clocks.is_forgotten() {
      expect world.come_back(each(0..4)).ends_with("{wrong_key}\n")
      return
    }
  }
}

// Starts a meeting and cuts off all its players but the first, who is returned with their key.
fn World.open_meeting(edit self, village: Str) -> (ClientId, Text) {
  clients = List.filled_by(4, _ => @state.connect(edit @tx))
  for seat, client in clients { @state.run(edit @tx, client, :join("P{seat}", village)) }
  key = @state.take_outbox(clients[0]).text.cut_text("  rejoin {village} ").1 else panic("no key")
  @state.run(edit @tx, clients[0], :act(:start))
  for client in clients[1..] { @state.disconnect(edit @tx, client) }
  (clients[0], key[..32])
}

fn World.leave_empty_meeting(edit self, village: Str) -> Text {
  (client, key) = @open_meeting(village)
  @state.disconnect(edit @tx, client)
  key
}

// Returns the new connection, if the key got it a seat.
fn World.use_key(edit self, village: Str, key: Str) -> ClientId? {
  client = @state.connect(edit @tx)
  @state.run(edit @tx, client, :rejoin(village, key))
  if @state.is_seated(client) { client } else { none }
}

test "of 1,001 empty meetings the first is forgotten, and an older one with a player goes on" {
  var world = World { people: [] }
  (stayer, _) = world.open_meeting("Old")
  keys = List.filled_by(1001, n => world.leave_empty_meeting("V{n}"))
  for n, key in keys { expect (world.use_key("V{n}", key) is none) == (n == 0) }

  _ = world.state.take_outbox(stayer)
  world.state.run(edit world.tx, stayer, :act(:who))
  expect world.state.take_outbox(stayer).text.starts_with("== Round 1 of 4 ==")
}

test "a meeting counts as empty only from its latest departure, and until it's forgotten" {
  var world = World { people: [] }

  // This one runs out of time, and its village meets again.
  _ = world.leave_empty_meeting("Again")
  world.wait(5m)
  _ = world.open_meeting("Again")

  // Someone comes back to V0 and stays, and someone comes back to V1 and leaves.
  keys = List.filled_by(1000, n => world.leave_empty_meeting("V{n}"))
  expect world.use_key("V0", keys[0]) is not none
  world.state.disconnect(edit world.tx, world.use_key("V1", keys[1]) else panic("V1 is kept"))

  for n in 1000..1002 { _ = world.leave_empty_meeting("V{n}") }
  for n in 0..1002 { expect world.state.villages.has("V{n}") == (n != 2) }
  expect world.state.villages.has("Again")
}

// These add up to thirty minutes, and to a second either side of it.
table Lull | seconds: Int {
  moment   | 1
  half     | 900
  almost   | 1799
}

type Deed = types(Seat, Line) | takes_over(Seat) | meet | finish_meeting | wait(Lull)
type Deeds = List<Deed> where it.size <= 24

// How many seconds each of the four has been silent, as the rules count it, if they have a seat.
data Silences { by_person: List<Int?> = List.filled(4, 0), is_meeting: Bool = false }

// Whoever has lost their seat joins again, between meetings, and anyone else types the line.
fn Silences.enter(edit self, edit world: World, person: Seat, line: Str) {
  if @by_person[person] is none and @is_meeting { return }
  if @by_person[person] is none { world.people[person].heard = "" }
  reply = world.ask(person, if @by_person[person] is none { "join P{person} Oak" } else { line })
  @by_person[person] = 0
  if reply.contains("calls the meeting to order") { @is_meeting = true }
  @check(edit world)
}

fn Silences.wait(edit self, edit world: World, seconds: Int) {
  world.wait(1s * seconds)
  @by_person = @by_person.map(silence => silence.map(time => time + seconds))
  @check(edit world)
}

// Expects just those who have been silent for too long to have been told so, and to have no seat.
fn Silences.check(edit self, edit world: World) {
  if world.is_over() {
    for edit person in world.people { person.heard = person.heard.replace(last_pass, "") }
    self = Silences { by_person: @by_person.map(silence => silence.map(_ => 0)) }
  }

  for person in 0..4 {
    if not @is_meeting and @by_person[person] is some(time) and time >= 1800 {
      @by_person[person] = none
    }

    Person { client, heard, .. } = world.people[person]
    expect heard.ends_with("! You were silent for too long.\n") == (@by_person[person] is none)
    expect (client is none) == (@by_person[person] is none)
  }

  expect world.state.villages.has("Oak") == @by_person.any(silence => silence is not none)
}

test "whatever people type, a seat is freed after just thirty silent minutes outside a meeting" (
  deeds: Deeds,
) {
  var world = table_of_four(), silences = Silences {}
  for deed in deeds + [:finish_meeting, :wait(:almost), :wait(:moment)] {
    match deed {
      :types(person, line) => if lines[line] != "quit" {
        silences.enter(edit world, person, lines[line])
      }
      :takes_over(person) => if silences.by_person[person] is not none {
        older = world.people[person].client.take() else panic("they have a seat")
        silences.enter(edit world, person, "rejoin Oak {key_in(world.people[person].heard)}")
        world.state.disconnect(edit world.tx, older)
      }
      :meet => for person in [0, 1, 2, 3, 0] { silences.enter(edit world, person, "start") }
      :finish_meeting => while silences.is_meeting { silences.wait(edit world, 120) }
      :wait(lull) => silences.wait(edit world, lull.seconds)
    }
  }
}

// The tests below follow each key that's given out, and the results that it should show.

type Home = Int where 0 <= it < 2

// These add up to the 40 s that results are kept here, and to a second either side of it.
table Gap | seconds: Int {
  moment  | 1
  meeting | 16
  rest    | 23
}

type Event = join(Home) | start(u8) | leave(u8, by_quit: Bool) | use_key(u8, Home) | wait(Gap)

type Events = List<Event> where it.size <= 40

// `results` is what the table saw of this key's latest meeting, if that ended, `age` seconds ago.
data Ticket {
  home: Home,
  key: Text,
  client: ClientId?,
  is_in_meeting: Bool = false,
  results: Text = "",
  age: Int = 0,
}

type Valley {
  state: State = State { time_limits: TimeLimits { turn: 1s, keep: 40s, idle: forever } },
  tx: Tx = Tx.for_test(),
  tickets: List<Ticket> = [],
}

fn Valley.ask(edit self, client: ClientId, line: Str) -> Text {
  _ = @state.take_outbox(client)
  @state.run(edit @tx, client, command.parse(line)) catch reason {
    @state.refuse(edit @tx, client, reason)
  }

  @state.take_outbox(client).text
}

fn Valley.join(edit self, home: Home) {
  client = @state.connect(edit @tx)
  reply = @ask(client, "join P{@tickets.size} V{home}")
  rest = reply.cut_text("  rejoin V{home} ").1 else return
  @tickets.push(Ticket { home, key: rest[..32], client })
}

fn Valley.start(edit self, n: Size) {
  client = @tickets[n].client else return
  var reply = @ask(client, "start")
  while reply.contains("at least four") {
    _ = @ask(client, "invite")
    reply = @ask(client, "start")
  }

  if not reply.contains("calls the meeting to order") { return }
  home = @tickets[n].home
  for edit ticket in @tickets {
    if ticket.home != home { continue }
    ticket.is_in_meeting = ticket.client is not none
    if ticket.is_in_meeting { ticket.results = "" }
  }
}

fn Valley.leave(edit self, n: Size, by_quit: Bool) {
  client = @tickets[n].client.take() else return
  if by_quit { _ = @ask(client, "quit") }
  @state.disconnect(edit @tx, client)
}

fn Valley.wait_a_second(edit self) {
  _ = tasks.sleep(1s)
  for home in @state.villages_to_tick(Clock.monotonic()) { @state.tick(edit @tx, home) }
  for edit ticket in @tickets { ticket.age += 1 }
  for witness in copy @tickets {
    heard = @state.take_outbox(witness.client else continue).text
    ending = heard.cut_text("lays down the stick.\n").1 else continue
    for edit ticket in @tickets {
      if ticket.home != witness.home or not ticket.is_in_meeting { continue }
      ticket.results = ending.replace(" To meet again, type: start", "")
      ticket.age = 0
      ticket.is_in_meeting = false
    }
  }
}

// Expects just the results that this key is owed, and then its seat or the refusal.
fn Valley.use_key(edit self, n: Size, home: Home) {
  ticket = copy @tickets[n]
  client = @state.connect(edit @tx)
  reply = @ask(client, "rejoin V{home} {ticket.key}")
  owed = if home == ticket.home and ticket.age < 40 { ticket.results } else { "" }
  expect reply.starts_with(owed)
  answer = reply[owed.size..]
  expect not answer.contains(scores_heading) and not answer.contains(" wins")

  if home != ticket.home or (ticket.client is none and not ticket.is_in_meeting) {
    expect answer == "{wrong_key}\n" and @state.take_outbox(client).is_last
  } else if ticket.client is not none {
    expect answer.ends_with("You have P{n}'s seat again.\n")
  }

  if @state.is_seated(client) { @tickets[n].client = client }
}

test "whatever happens, a key shows just its latest meeting's results, for just their time" (
  events: Events,
) {
  var valley = Valley {}
  opening: List<Event> = [:join(0), :join(0), :join(1), :start(0)]
  for event in opening + events + [:wait(:meeting)] {
    count = valley.tickets.size
    match event {
      :join(home) => valley.join(home)
      :start(n) => valley.start(Int(n) % count)
      :leave(n, by_quit) => valley.leave(Int(n) % count, by_quit)
      :use_key(n, home) => valley.use_key(Int(n) % count, home)
      :wait(gap) => for _ in 0..gap.seconds { valley.wait_a_second() }
    }

    // Using a key could change what happens next, so this tries them all in a copy.
    var trial = copy valley
    for n in 0..trial.tickets.size {
      for home in 0..2 { trial.use_key(n, home) }
    }
  }
}

// Has a village meet to its scores, in no time.
fn Valley.meet(edit self, players: [ClientId]) {
  _ = @ask(players[0], "start")
  var turn = 0
  while not @ask(players[turn % 4], "pass P{(turn + 1) % 4}").contains(" wins") { turn += 1 }
}

// Returns four who have joined a village, and the line that would bring the first back.
fn Valley.seat_four(edit self, village: Str) -> (List<ClientId>, Text) {
  players = List.filled_by(4, _ => @state.connect(edit @tx))
  replies = List.filled_by(4, seat => @ask(players[seat], "join P{seat} {village}"))
  (players, replies[0].lines()[1])
}

test "only the latest 1,000 meetings' results are kept, and they keep no village alive" {
  var valley = Valley {}, ways_back = List<Text>()
  (regulars, regulars_way_back) = valley.seat_four("Regular")
  for n in 0..1000 {
    // The regulars' first meeting is the first to go, and has to leave them their second.
    if n is 0 | 2 { valley.meet(regulars) }
    (players, way_back) = valley.seat_four("V{n}")
    valley.meet(players)
    for client in players { valley.state.disconnect(edit valley.tx, client) }
    ways_back.push(way_back)
  }

  expect valley.state.villages.keys() == ["Regular"]
  for n, way_back in ways_back + [regulars_way_back] {
    client = valley.state.connect(edit valley.tx)
    expect valley.ask(client, way_back).starts_with(scores_heading) == (n != 0)
  }
}
