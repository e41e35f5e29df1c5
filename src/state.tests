// These tests type lines straight into the State, with no network. All of them but the first two
// use one driver, World. The models Clocks, Silences and Ticket mustn't call the village's rules.
import random { Rng }
import ./hopes
import ./stick { Headcount }

const time_limits = TimeLimits { turn: 2m, keep: 5m, idle: 30m }

const scores_heading = "== The village has decided =="
const last_pass = " lays down the stick."  // Unlike the scores, this isn't shown again on a return.

// Someone at a keyboard, with all that they've been told on any of their connections.
data Person {
  client: ClientId? = none,
  heard: Text = "",
  village: Text = "",  // the latest that they joined
  key: Text = "",      // for their seat there
  has_quit: Bool = false,
}

// Does for its people what their connections and the timekeeper would. Person n joins as Pn.
type World { state: State, tx: Tx = Tx.for_test(), people: List<Person> }

fn World.new(headcount: Size, limits: TimeLimits = time_limits) -> World {
  World { state: State { time_limits: limits }, people: List.filled(headcount, Person {}) }
}

fn World.add_person(edit self) -> Size {
  @people.push(Person {})
  @people.size - 1
}

// Empties every outbox, and returns what each person was told.
fn World.listen(edit self) -> List<Text> {
  var news: List<Text> = List.filled(@people.size, "")
  for person in 0..@people.size {
    outbox = @state.take_outbox(@people[person].client else continue)
    @people[person].heard.add(outbox.text)
    news[person] = outbox.text
    if outbox.is_last { @hang_up(person) }
  }

  news
}

// Types a line, on a new connection if this person has none, and returns its answer.
fn World.enter(edit self, person: Size, line: Str) -> Text {
  if @people[person].client is none { @people[person].client = @state.connect(edit @tx) }
  client = @people[person].client else panic("they have just connected")
  @people[person].heard.add(@state.take_outbox(client).text)
  if line == "quit" and @is_seated(person) { @people[person].has_quit = true }
  @state.run(edit @tx, client, command.parse(line)) catch reason {
    @state.refuse(edit @tx, client, reason)
  }

  @listen()[person]
}

fn World.hang_up(edit self, person: Size) {
  if @people[person].client.take() is some(client) { @state.disconnect(edit @tx, client) }
}

// Looks at the clock once, after this long, and returns what each person was told.
fn World.wait(edit self, time: Duration) -> List<Text> {
  _ = tasks.sleep(time)
  for home in @state.villages_to_tick(Clock.monotonic()) { @state.tick(edit @tx, home) }
  @listen()
}

// Returns whether they got a seat, and if so keeps their key.
fn World.join(edit self, person: Size, village: Str) -> Bool {
  reply = @enter(person, "join P{person} {village}")
  rest = reply.cut_text("\n  rejoin {village} ").1 else return false
  @people[person].village = village
  @people[person].key = rest.cut('\n').0
  true
}

// Seats the first `headcount` people.
fn World.seat(edit self, headcount: Size, village: Str) {
  for person in 0..headcount { expect @join(person, village) }
}

fn Person.way_back(self) -> Text { "rejoin {@village} {@key}" }

// Uses their key on a new connection, which takes over from any older one, and returns the answer.
fn World.come_back(edit self, person: Size) -> Text {
  older = @people[person].client.take()
  reply = @enter(person, @people[person].way_back())
  @people[person].has_quit = false
  if older is some(client) { @state.disconnect(edit @tx, client) }
  reply
}

fn World.is_seated(self, person: Size) -> Bool {
  @people[person].client is some(client) and @state.is_seated(client)
}

fn World.is_over(self) -> Bool { @people.any(person => person.heard.contains(last_pass)) }

fn World.holder(edit self, asker: Size) -> Size {
  rows = @enter(asker, "who").lines()[1..].map(row => row.contains("holds the stick"))
  rows.find(true) else panic("someone holds the stick")
}

// --- Outboxes ---

// These two do without a World, which would empty the outbox.
test "an outbox that nobody empties stops growing, and ends its connection" {
  var state = State { time_limits }, tx = Tx.for_test()
  client = state.connect(edit tx)
  for _ in 0..200 { state.run(edit tx, client, :rules) }
  outbox = state.take_outbox(client)
  expect outbox.is_last and outbox.text.ends_with("\n! You fell too far behind.\n")
  expect outbox.text.size < max_outbox_size + 100
}

test "all that seven players can send at once fits in the eighth's outbox" {
  var state = State { time_limits }, tx = Tx.for_test()
  listener = state.connect(edit tx)
  state.run(edit tx, listener, :join("Listener", "Oak"))
  for _ in 0..20 {
    crowd = List.filled_by(7, _ => state.connect(edit tx))
    for n, client in crowd {
      state.run(edit tx, client, :join("{n}".repeat(16), "Oak"))
      for _ in 0..12 {
        state.run(edit tx, client, :act(:say("x".repeat(508)))) catch _ {}
      }
    }

    for client in crowd { state.disconnect(edit tx, client) }
  }

  outbox = state.take_outbox(listener)
  expect not outbox.is_last and outbox.text.count(" says: ") == 70
}

test "all that seven can say, play and take back in a round fits in the eighth's outbox" {
  names = List.filled_by(8, seat => "{seat}".repeat(16))
  var world = World(8)
  for seat, name in names { _ = world.enter(seat, "join {name} Oak") }
  _ = world.enter(0, "start")
  opener = world.holder(0)
  listener = (opener + 7) % 8

  // Each card answers the one before, which makes for long lists of changed standings.
  for turn in 0..31 {
    seat = (opener + turn) % 8
    target = if turn == 0 { "A" } else { "{turn}" }
    if turn == 24 { world.people[listener].heard = "" }
    if turn >= 24 {
      for _ in 0..12 {
        for line in ["say ", "play quarrel {target} "] {
          _ = world.enter(seat, line.pad_end(512, 'x'))
        }

        _ = world.enter(seat, "undo")
      }
    }

    card = if turn < 24 { "evidence {target}" } else { "bargain {target} unless A" }
    _ = world.enter(seat, "play {card} ".pad_end(512, 'x'))
    _ = world.enter(seat, "pass {names[(seat + 1) % 8]}")
  }

  heard = world.people[listener].heard
  expect heard.count(" says: ") == 70 and heard.count(" takes back ") > 7
  expect heard.size < max_outbox_size
}

// --- Secrecy: one meeting is played in two worlds, which differ only in their hopes ---

// The first seed that's asked for deals the hopes. All other luck is the same in each world.
shared type Dice { secret: u64?, rng: Rng = random.new(0) }

Dice is Random {
  fn below(edit self, n: Int) -> Int {
    if n > 0 { @rng.below(n) } else { 0 }
  }

  fn bytes(edit self, n: Int) -> List<u8> {
    if n == 8 and @secret.take() is some(seed) { copy seed.le_bytes()[..] } else { @rng.bytes(n) }
  }
}

// Every kind of line but a pass that could move the stick. The plays that are always refused come
// before those that aren't.
const lines_within_a_turn = "start|board|who|say Trust me.|help|rules|play evidence 99|"
  + "play bargain C unless C|play evidence D|undo 1|undo|undo|"
  + "play quarrel B Never!|play evidence A|play evidence 1|"
  + "play bargain C unless D|pass nobody|join Eve Oak|join|rejoin|say|play|pass to a b|dance|\r|"
  + "play evidence A unless B|invite|invite a b|dismiss|dismiss Alder|dismiss P0|rejoin Oak 0|quit"

const passes = "pass|pass P0|pass P1|pass P2|pass P3|pass P4|pass P5|pass P6|pass P7"
const lines: List<Text> = "{lines_within_a_turn}|{passes}".split('|').map(line => copy line)

type Line = Int where 0 <= it < lines.size

type Step =
  | one_types(u8, Line)
  | all_type(Line)
  | drop(u8)
  | rejoin(u8)
  | outage(u8)
  | dawdle
  | time_out

type Steps = List<Step> where it.size <= 40

fn World.seated_count(self) -> Size {
  List.filled_by(@people.size, person => @is_seated(person)).count(is_seated => is_seated)
}

// Nobody types once the meeting is over. The last one there doesn't quit, so that it isn't
// forgotten.
fn World.enter_in_meeting(edit self, person: Size, line: Str) {
  if not @is_over() and (line != "quit" or @seated_count() > 1) { _ = @enter(person, line) }
}

// Person n has seat n, but for the last, who is a stranger with no seat.
fn World.take_step(edit self, step: Step) {
  match step {
    :one_types(n, line) => @enter_in_meeting(Int(n) % @people.size, lines[line])
    :all_type(line) => for person in 0..@people.size { @enter_in_meeting(person, lines[line]) }
    :drop(n) => if @seated_count() > 1 { @hang_up(Int(n) % @people.size) }
    :rejoin(n) => if not @is_over() { _ = @come_back(Int(n) % (@people.size - 1)) }
    :outage(first_back) => {
      for person in 0..@people.size { @hang_up(person) }
      _ = @wait(3m)
      @take_step(:rejoin(first_back))
    }
    :dawdle => _ = @wait(31s)
    :time_out => _ = @wait(2m)
  }
}

// Any of these who has quit comes back, and is cut off instead.
fn World.call_off_stand_ins(edit self, seats: [Size]) {
  for seat in seats {
    if not @people[seat].has_quit { continue }
    @take_step(:rejoin(u8(seat)))
    @hang_up(seat)
  }
}

// Returns the people, with all that they were told from the welcome to the scores. A stand-in's
// moves show its player's hopes, so none gets the time to move for a seat in `hidden`.
fn play_out(headcount: Headcount, secret: u64, steps: [Step], hidden: [Size]) -> List<Person> {
  with Random = Dice { secret } {
    var world = World(headcount + 1)
    world.seat(headcount, "Oak")
    for line in ["who", "start"] { _ = world.enter(0, line) }
    for step in steps + List.filled(4 * headcount, Step.time_out) {
      if step is :dawdle | :time_out { world.call_off_stand_ins(hidden) }
      world.take_step(step)
    }

    expect world.is_over()
    world.people
  }
}

fn differ_in_results_and_points(one: hopes.Hopes, other: hopes.Hopes) -> Bool {
  one.map(hope => hope.wants) != other.map(hope => hope.wants)
    and one.map(hope => hope.points) != other.map(hope => hope.points)
}

// Finds a seed that deals `me` the same hopes as seed 0 does, and everyone else different ones.
fn other_secret(headcount: Headcount, me: Size) -> u64 {
  var first_rng = random.new(0), secret: u64 = 0
  first = hopes.deal(headcount, edit first_rng)
  loop {
    secret += 1
    var rng = random.new(secret)
    dealt = hopes.deal(headcount, edit rng)
    if dealt[me] == first[me] and every seat in 0..headcount {
      seat == me or differ_in_results_and_points(dealt[seat], first[seat])
    } {
      return secret
    }
  }
}

// Expects that neither `me` nor the stranger can tell the worlds apart before the scores, and that
// everyone else can. Returns all that those two were told.
fn compare_worlds(headcount: Headcount, me: Size, steps: [Step]) -> Text {
  others = List.filled_by(headcount, seat => Size(seat)).filter(seat => seat != me)
  one = play_out(headcount, 0, steps, others).map(person => person.heard)
  other =
    play_out(headcount, other_secret(headcount, me), steps, others).map(person => person.heard)
  expect one[me].cut_text(scores_heading).0 == other[me].cut_text(scores_heading).0
  expect one[headcount] == other[headcount]
  for seat in 0..headcount {
    if seat != me {
      expect one[seat].cut_text(scores_heading).0 != other[seat].cut_text(scores_heading).0
    }
  }

  one[me] + one[headcount]
}

test "before the scores, only their stand-in's moves tell me anything of another's hopes" (
  headcount: Headcount,
  me: u8,
  steps: Steps,
) {
  _ = compare_worlds(headcount, Int(me) % headcount, steps)
}

fn line_of(text: Str) -> Line { lines.find(text) else panic("that line isn't listed") }

// A meeting of four in which `me` tries everything, in turn and out of it.
fn tour(me: u8) -> List<Step> {
  var steps = List<Step>()

  // The first holder takes back cards until they're refused.
  for _ in 0..60 {
    steps.append([:all_type(line_of("play evidence D")), :all_type(line_of("undo"))])
  }

  // For two rounds, everyone tries everything but passing in each turn, and comes back after.
  for _ in 0..8 {
    for line in 0..line_of("pass") { steps.push(:all_type(line)) }
    steps.push(:outage(me))
    for seat in [0, 1, 2, 3, me] { steps.push(:rejoin(seat)) }
    steps.push(:time_out)
  }

  for _ in 0..11 { steps.push(:one_types(me, line_of("say Trust me."))) }

  // Then the stick is steered to a neighbour and on to `me`, who tries to give it back.
  (to_neighbour, to_me) = (line_of("pass P{(me + 1) % 4}"), line_of("pass P{me}"))
  for _ in 0..3 {
    steps.append([:all_type(to_neighbour), :all_type(to_me)])
    steps.append([:one_types(me, line_of("pass")), :one_types(me, to_neighbour), :time_out])
  }

  steps
}

test "no refusal, time-out or return gives away another's hopes, from any seat" {
  heard = List.filled_by(4, me => compare_worlds(4, me, tour(u8(me)))).join("")
  expect ["has run out of time", "is back", "seat again", "takes back", "holds the stick  "].all(
    news => heard.contains(news)
  )

  // The rest are only given outside a meeting, or before a line is read.
  expect Refusal.all.filter(reason => not heard.contains(reason.message))
    == [:too_long, :name_taken, :village_full, :not_a_computer, :too_few, :no_meeting]
}

test "a key is told to its owner and to nobody else" (headcount: Headcount, steps: Steps) {
  people = play_out(headcount, 0, steps, [])
  for owner in people[..headcount] {
    expect owner.key.size == 32 and people.count(person => person.heard.contains(owner.key)) == 1
  }
}

// --- Empty meetings: a table of four is compared with plain Clocks, a second at a time ---

type Seat = Int where 0 <= it < 4

// These add up to each limit, and to a second either side of it.
table Pause | seconds: Int {
  moment    | 1
  short     | 29
  long      | 90
  longest   | 299
}

// The debate, and one villager's hopes and cards.
data Board { debate: List<Text>, wishes: List<Text>, hand: Text }

fn board_in(reply: Str) -> Board {
  rows = reply.lines().filter(line => line.starts_with("  "))
  hand = reply.cut_text("Your cards: ").1 else panic("a board shows the cards")
  Board {
    debate: rows.map(row => copy row.cut('(').0),
    wishes: rows.filter_map(row => row.cut('(').1).map(wish => copy wish),
    hand: hand.cut('.').0,
  }
}

type Whereabouts = connected | cut_off | quit
type Move = leave(Seat, by_quit: Bool) | all_leave(by_quit: Bool) | come_back(Seat) | wait(Pause)
type Moves = List<Move> where it.size <= 24

// A meeting's clocks, as the rules give them. Each counts seconds.
data Clocks {
  people: List<Whereabouts> = List.filled(4, Whereabouts.connected),
  holder: Size,
  turn: Int = 0,
  absence: Int = 0,  // the holder's
  emptiness: Int = 0,
}

fn Clocks.is_forgotten(self) -> Bool { @people.all(each => each is :quit) or @emptiness >= 300 }

fn Clocks.leave(edit self, edit world: World, seat: Seat, by_quit: Bool) {
  if @people[seat] is not :connected { return }
  if by_quit { _ = world.enter(seat, "quit") } else { world.hang_up(seat) }
  @people[seat] = if by_quit { :quit } else { :cut_off }
}

// Expects the stick to move in this second exactly if its holder has quit or their time is up. Only
// a stand-in's turn changes the boards, and then just the debate and its own player's cards.
fn Clocks.tick(edit self, edit world: World, edit boards: List<Board>) {
  _ = world.wait(1s)
  if world.is_over() { return }
  witness = @people.find(:connected) else {
    @emptiness += 1
    return
  }

  @turn += 1
  if @people[@holder] is not :connected { @absence += 1 }
  holder = world.holder(witness)
  expect (holder != @holder) == (@people[@holder] is :quit or @turn >= 120 or @absence >= 30)
  if @people[@holder] is :quit {
    latest = board_in(world.enter(witness, "board"))
    for edit board in boards { board.debate = latest.debate }
    roll_call = world.enter(witness, "who")
    hand =
      roll_call.lines()[1 + @holder].split_text("  ").last() else panic("a row ends with the cards")
    boards[@holder].hand = hand.trim()
  }

  if holder != @holder { self = Clocks { people: @people, holder } }
}

test "however people come and go, a meeting is kept for its time, and nobody loses any of theirs" (
  moves: Moves,
) {
  var world = World(5)
  world.seat(4, "Oak")
  _ = world.enter(0, "start")
  var clocks = Clocks { holder: world.holder(0) }
  _ = world.enter(clocks.holder, "play evidence A")
  var boards = List.filled_by(4, seat => board_in(world.enter(seat, "board")))

  // It ends with a return and a long wait, to show what time was left.
  for move in moves + [:come_back(0), :wait(:long), :wait(:long)] {
    match move {
      :leave(seat, by_quit) => clocks.leave(edit world, seat, by_quit)
      :all_leave(by_quit) => for seat in 0..4 { clocks.leave(edit world, seat, by_quit) }
      :come_back(seat) => if clocks.people[seat] is not :connected {
        expect board_in(world.come_back(seat)) == boards[seat]
        clocks.people[seat] = :connected
        clocks.emptiness = 0
        if seat == clocks.holder { clocks.absence = 0 }
      }
      :wait(pause) => for _ in 0..pause.seconds { clocks.tick(edit world, edit boards) }
    }

    if world.is_over() { return }
    expect world.enter(4, "join Eve Oak").ends_with("Here now: Eve.\n") == clocks.is_forgotten()
    if clocks.is_forgotten() {
      expect world.come_back(each(0..4)).ends_with("{wrong_key}\n")
      return
    }
  }
}

// Starts a meeting of four, in which only the one who's returned stays connected. That's a new
// person each time, and the others are always the first three.
fn World.open_meeting(edit self, village: Str) -> Size {
  host = @add_person()
  expect @join(host, village)
  @seat(3, village)
  expect @enter(host, "start").contains("calls the meeting to order")
  for person in 0..3 { @hang_up(person) }
  host
}

// Returns the last to leave it.
fn World.leave_empty_meeting(edit self, village: Str) -> Size {
  host = @open_meeting(village)
  @hang_up(host)
  host
}

test "of 1,001 empty meetings the first is forgotten, and an older one with a player goes on" {
  var world = World(3)
  stayer = world.open_meeting("Old")
  hosts = List.filled_by(1001, n => world.leave_empty_meeting("V{n}"))
  for n, host in hosts {
    _ = world.come_back(host)
    expect world.is_seated(host) == (n != 0)
  }

  expect world.enter(stayer, "who").starts_with("== Round 1 of 4 ==")
}

test "a meeting counts as empty only from its latest departure, and until it's forgotten" {
  var world = World(3)

  // This one runs out of time, and its village meets again.
  _ = world.leave_empty_meeting("Again")
  _ = world.wait(5m)
  _ = world.open_meeting("Again")

  // Someone comes back to V0 and stays, and someone comes back to V1 and leaves.
  hosts = List.filled_by(1000, n => world.leave_empty_meeting("V{n}"))
  for host in hosts[..2] { expect world.come_back(host).ends_with(" is back.\n") }
  world.hang_up(hosts[1])

  for n in 1000..1002 { _ = world.leave_empty_meeting("V{n}") }
  for n in 0..1002 { expect world.state.villages.has("V{n}") == (n != 2) }
  expect world.state.villages.has("Again")
}

// --- Idle seats: a table of four is compared with plain Silences ---

// These add up to thirty minutes, and to a second either side of it.
table Lull | seconds: Int {
  moment   | 1
  half     | 900
  almost   | 1799
}

type Deed = types(Seat, Line) | takes_over(Seat) | meet | finish_meeting | wait(Lull)
type Deeds = List<Deed> where it.size <= 24

// How many seconds each of the four has been silent, as the rules count it, if they have a seat.
data Silences { by_person: List<Int?> = List.filled(4, 0), is_meeting: Bool = false }

// Whoever has lost their seat joins again, between meetings, and anyone else types the line.
fn Silences.enter(edit self, edit world: World, person: Seat, line: Str) {
  if @by_person[person] is none {
    if @is_meeting { return }
    expect world.join(person, "Oak")
  } else if world.enter(person, line).contains("calls the meeting to order") {
    @is_meeting = true
  }

  @by_person[person] = 0
  @check(edit world)
}

fn Silences.take_over(edit self, edit world: World, person: Seat) {
  if @by_person[person] is none { return }
  _ = world.come_back(person)
  @by_person[person] = 0
  @check(edit world)
}

fn Silences.wait(edit self, edit world: World, seconds: Int) {
  _ = world.wait(1s * seconds)
  @by_person = @by_person.map(silence => silence.map(time => time + seconds))
  @check(edit world)
}

// Expects just those who have been silent for too long to have been told so, and to have no seat.
fn Silences.check(edit self, edit world: World) {
  if world.is_over() {
    for edit person in world.people { person.heard = person.heard.replace(last_pass, "") }
    self = Silences { by_person: @by_person.map(silence => silence.map(_ => 0)) }
  }

  for person in 0..4 {
    if not @is_meeting and @by_person[person] is some(time) and time >= 1800 {
      @by_person[person] = none
    }

    Person { client, heard, .. } = world.people[person]
    expect heard.ends_with("! You were silent for too long.\n") == (@by_person[person] is none)
    expect (client is none) == (@by_person[person] is none)
  }

  expect world.state.villages.has("Oak") == @by_person.any(silence => silence is not none)
}

test "whatever people type, a seat is freed after just thirty silent minutes outside a meeting" (
  deeds: Deeds,
) {
  var world = World(4), silences = Silences {}
  world.seat(4, "Oak")
  for deed in deeds + [:finish_meeting, :wait(:almost), :wait(:moment)] {
    match deed {
      :types(person, line) => if lines[line] != "quit" {
        silences.enter(edit world, person, lines[line])
      }
      :takes_over(person) => silences.take_over(edit world, person)
      :meet => for person in [0, 1, 2, 3, 0] { silences.enter(edit world, person, "start") }
      :finish_meeting => while silences.is_meeting { silences.wait(edit world, 120) }
      :wait(lull) => silences.wait(edit world, lull.seconds)
    }
  }
}

// --- Results: each key that's given out is compared with a plain Ticket ---

const quick_limits = TimeLimits { turn: 1s, keep: 40s, idle: forever }

type Home = Int where 0 <= it < 2

// These add up to the 40 s that results are kept here, and to a second either side of it.
table Gap | seconds: Int {
  moment  | 1
  meeting | 16
  rest    | 23
}

type Event = join(Home) | start(u8) | leave(u8, by_quit: Bool) | use_key(u8, Home) | wait(Gap)

type Events = List<Event> where it.size <= 40

// `results` is what the table saw of this key's latest meeting, if that ended, `age` seconds ago.
data Ticket {
  owner: Size,
  home: Home,
  is_connected: Bool = true,
  is_in_meeting: Bool = false,
  results: Text = "",
  age: Int = 0,
}

data Tickets { all: List<Ticket> = [] }

fn Tickets.join(edit self, edit world: World, home: Home) {
  owner = world.add_person()
  if world.join(owner, "V{home}") { @all.push(Ticket { owner, home }) }
}

fn Tickets.start(edit self, edit world: World, n: Size) {
  Ticket { owner, home, is_connected, .. } = @all[n]
  if not is_connected { return }
  var reply = world.enter(owner, "start")
  while reply.contains("at least four") {
    _ = world.enter(owner, "invite")
    reply = world.enter(owner, "start")
  }

  if not reply.contains("calls the meeting to order") { return }
  for edit ticket in @all {
    if ticket.home != home { continue }
    ticket.is_in_meeting = ticket.is_connected
    if ticket.is_in_meeting { ticket.results = "" }
  }
}

fn Tickets.leave(edit self, edit world: World, n: Size, by_quit: Bool) {
  edit ticket = @all[n]
  if not ticket.is_connected { return }
  if by_quit { _ = world.enter(ticket.owner, "quit") } else { world.hang_up(ticket.owner) }
  ticket.is_connected = false
}

fn Tickets.wait_a_second(edit self, edit world: World) {
  news = world.wait(1s)
  for edit ticket in @all { ticket.age += 1 }
  for witness in copy @all {
    ending = news[witness.owner].cut_text("{last_pass}\n").1 else continue
    for edit ticket in @all {
      if ticket.home != witness.home or not ticket.is_in_meeting { continue }
      ticket.results = ending.replace(" To meet again, type: start", "")
      ticket.age = 0
      ticket.is_in_meeting = false
    }
  }
}

// Expects just the results that this key is owed, and then its seat or the refusal.
fn Tickets.use_key(edit self, edit world: World, n: Size, home: Home) {
  edit ticket = @all[n]
  if home != ticket.home {
    caller = world.add_person()
    key = world.people[ticket.owner].key
    expect world.enter(caller, "rejoin V{home} {key}") == "{wrong_key}\n"
    expect world.people[caller].client is none
    return
  }

  reply = world.come_back(ticket.owner)
  owed = if ticket.age < 40 { ticket.results } else { "" }
  expect reply.starts_with(owed)
  answer = reply[owed.size..]
  expect not answer.contains(scores_heading) and not answer.contains(" wins")

  if ticket.is_connected {
    expect answer.ends_with("You have P{ticket.owner}'s seat again.\n")
  } else if not ticket.is_in_meeting {
    expect answer == "{wrong_key}\n" and world.people[ticket.owner].client is none
  }

  if world.is_seated(ticket.owner) { ticket.is_connected = true }
}

test "whatever happens, a key shows just its latest meeting's results, for just their time" (
  events: Events,
) {
  var world = World(0, quick_limits), tickets = Tickets {}
  opening: List<Event> = [:join(0), :join(0), :join(1), :start(0)]
  for event in opening + events + [:wait(:meeting)] {
    count = tickets.all.size
    match event {
      :join(home) => tickets.join(edit world, home)
      :start(n) => tickets.start(edit world, Int(n) % count)
      :leave(n, by_quit) => tickets.leave(edit world, Int(n) % count, by_quit)
      :use_key(n, home) => tickets.use_key(edit world, Int(n) % count, home)
      :wait(gap) => for _ in 0..gap.seconds { tickets.wait_a_second(edit world) }
    }

    // Using a key could change what happens next, so this tries them all in a copy.
    var trial_world = copy world, trial = copy tickets
    for n in 0..trial.all.size {
      for home in 0..2 { trial.use_key(edit trial_world, n, home) }
    }
  }
}

// Has these four, who are seated together, meet to their scores in no time.
fn World.meet(edit self, players: [Size]) {
  _ = @enter(players[0], "start")
  var turn = 0
  while not @enter(players[turn % 4], "pass P{players[(turn + 1) % 4]}").contains(" wins") {
    turn += 1
  }
}

test "only the latest 1,000 meetings' results are kept, and they keep no village alive" {
  var world = World(8, quick_limits), ways_back = List<Text>()
  (visitors, regulars) = ([Size(0), 1, 2, 3], [Size(4), 5, 6, 7])
  for person in regulars { expect world.join(person, "Regular") }
  for n in 0..1000 {
    // The regulars' first meeting is the first to go, and has to leave them their second.
    if n is 0 | 2 { world.meet(regulars) }
    world.seat(4, "V{n}")
    world.meet(visitors)
    for person in visitors { world.hang_up(person) }
    ways_back.push(world.people[0].way_back())
  }

  expect world.state.villages.keys() == ["Regular"]
  for n, way_back in ways_back + [world.people[regulars[0]].way_back()] {
    expect world.enter(0, way_back).starts_with(scores_heading) == (n != 0)
  }
}
