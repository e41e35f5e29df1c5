import tasks
import ./deals { alders_deal }
import ./debate { Tactic }
import ./hopes
import ./standing { Standing }
import ./stick { Headcount }

const time_limits = TimeLimits { turn: 2m, keep: 5m, idle: 30m }

const four_people: List<Text> = ["Ann", "Bob", "Cy", "Di"]
const three_and_alder: List<Text> = ["Ann", "Bob", "Cy", "Alder"]

// Seat n has client n.
const ann = ClientId(0)
const bob = ClientId(1)
const cy = ClientId(2)
const di = ClientId(3)

// Seats these villagers, of whom Alder is a computer. If a meeting is given, it's under way.
fn village_of(names: [Text], take meeting: Meeting? = none) -> Village {
  var village = Village("Oak", time_limits), rng = random.new(0)
  for seat, name in names {
    if name == "Alder" {
      village.act(ann, :invite(name))
    } else {
      village.join(ClientId(seat), name)
    }
  }

  if meeting is some(chosen) {
    game = Game { meeting: chosen, names, agenda: lore.draw_agenda(edit rng) }
    village.sitting = Sitting { game, turn: Turn { began: Clock.monotonic() } }
  }

  _ = village.take_mail()
  village
}

// Runs these lines, and keeps only the last one's mail.
fn Village.enter(edit self, client: ClientId, lines: [Str]) {
  for line in lines {
    :act(action) = command.parse(line) else panic("that's an action")
    _ = @take_mail()
    @act(client, action)
  }
}

fn Village.news_for(edit self, client: ClientId) -> Text {
  @take_mail().letters.filter(letter => letter.to == client).map(letter => letter.text).join("\n")
}

// Looks at the clock once, after this long, and returns all that Ann has been told.
fn Village.wait(edit self, time: Duration) -> Text {
  _ = tasks.sleep(time)
  if @needs_tick(Clock.monotonic()) { @tick(Clock.monotonic()) }
  @news_for(ann)
}

fn Village.come_back(edit self, client: ClientId) -> Text {
  key = @villagers[Int(client)].person().key
  expect @rejoin(client, key, Clock.monotonic()) == :resumed
  @news_for(client)
}

// Ann, Bob and Cy each play a card, and then the fourth seat has the stick.
fn Village.play_three_cards(edit self) {
  for seat, card in ["evidence A", "evidence B", "quarrel D"] {
    @enter(ClientId(seat), ["play {card}", "pass {@names()[seat + 1]}"])
  }

  _ = @take_mail()
}

// Di has just been given the stick, with Alder's hopes and place.
fn dis_first_turn() -> Village {
  var village = village_of(four_people, Meeting(alders_deal(), 0))
  village.play_three_cards()
  village
}

// From there, everyone has only passed.
fn dis_last_turn() -> Village {
  var village = dis_first_turn()
  for turn in 3..15 {
    village.enter(ClientId(turn % 4), ["pass {four_people[(turn + 1) % 4]}"])
  }

  village
}

// Returns what Ann is told of the end of a meeting, in whose last turn Di types these lines.
fn ending_after(lines: [Str]) -> Text {
  var village = dis_last_turn()
  village.enter(di, lines)
  village.news_for(ann)
}

// The fourth seat has just been given the last turn. It played the first two of the three cards.
fn last_turn_after_three_cards() -> Meeting {
  var chosen = Meeting(alders_deal(), 0)
  for turn in 0..15 {
    if turn == 3 {
      chosen.play(Argument { speaker: 3, tactic: :quarrel, target: 3 })
    }

    if turn == 7 {
      chosen.play(Argument { speaker: 3, tactic: :evidence, target: 2 })
    }

    if turn == 14 {
      chosen.play(Argument { speaker: 2, tactic: :evidence, target: 1 })
    }

    chosen.pass(turn % 4, (turn + 1) % 4)
  }

  chosen
}

fn score_in(news: Str, title: Str) -> Int? {
  row = try news.cut_text("\n  {title}  ").1
  row.words().first()?.to_int()
}

fn deal_from(seed: u64, headcount: Headcount) -> Deal {
  var rng = random.new(seed)
  Deal(hopes.deal(headcount, edit rng))
}

fn results_wanted(deal: Deal, seat: Size) -> List<Standing> {
  deal.hopes_of(seat).map(hope => hope.wants)
}

fn line_to_play(tactic: Tactic, target: Size) -> Text {
  label = if target < 4 { "ABCD"[target..target + 1] } else { "{target - 3}" }
  line = match tactic {
    :evidence => "play evidence {label} No!"
    :quarrel => "play quarrel {label} No!"
    :bargain(unless) => "play bargain {label} unless {"ABCD"[unless..unless + 1]} No!"
  }

  expect command.parse(line) == :act(:play(tactic, target, "No!"))
  line
}

// Enters a line in both villages. Returns whether it was refused alike, and seat 0 was told the
// same.
fn looks_same_to_ann(edit one: Village, edit other: Village, client: ClientId, line: Str) -> Bool {
  var refusals: [Refusal?; 2] = [none, none]
  one.enter(client, [line]) catch reason { refusals[0] = reason }
  other.enter(client, [line]) catch reason { refusals[1] = reason }
  refusals[0] == refusals[1] and one.news_for(ann) == other.news_for(ann)
}

// --- Chance, secrecy and the stick ---

test "keys, hopes, the opener and who follows a time-out are all left to chance" {
  var keys = Set<Text>(), orders = Set<List<Size>>()
  var wanted = Set<List<Standing>>(), points = Set<List<u8>>()
  for _ in 0..500 {
    var village = village_of(four_people)
    village.act(ClientId(0), :start)
    village.tick(Clock.monotonic() + 3m)
    keys.add(village.villagers[0].person().key)
    dealt = village.game().meeting.deal.hopes_of(0)
    wanted.add(dealt.map(hope => hope.wants))
    points.add(dealt.map(hope => hope.points))
    orders.add(village.game().meeting.stick.heard)
  }

  expect keys.size == 500 and wanted.size == 12 and points.size == 24 and orders.size == 4 * 3
}

test "until the scores, what I'm told doesn't depend on the others' hopes" (
  headcount: Headcount,
  turns: [(Tactic, u8, u8); 32],
) {
  first = deal_from(0, headcount)
  var seed: u64 = 1, second = deal_from(seed, headcount)
  while second.hopes_of(0) != first.hopes_of(0)
      or results_wanted(second, 1) == results_wanted(first, 1) {
    seed += 1
    second = deal_from(seed, headcount)
  }

  names = List.filled_by(headcount, seat => "P{seat}")
  var one = village_of(names, Meeting(first, 0)), other = village_of(names, Meeting(second, 0))
  for (tactic, target, next) in turns {
    now = copy one.game().meeting
    holder = ClientId(now.stick.holder())
    play = line_to_play(tactic, Int(target) % now.debate.point_count())
    for (client, line) in [(holder, play[..]), (ann, "board"), (holder, "board")] {
      expect looks_same_to_ann(edit one, edit other, client, line)
    }

    candidates = now.stick.candidates()
    pass = "pass P{candidates[Int(next) % candidates.size]}"
    expect looks_same_to_ann(edit one, edit other, holder, pass) != now.is_last_turn()
    if now.is_last_turn() { break }
  }

  expect one.sitting is none
}

test "the stick goes to the villager of exactly that name" {
  var village = village_of(["Anna", "Ann", "An", "Annabel"])
  village.act(ClientId(0), :start)
  holder = village.game().meeting.stick.holder()
  chosen = (holder + each(1..4)) % 4
  expect village.act(ClientId(holder), :pass("A")) fails :no_such_villager
  village.act(ClientId(holder), :pass(village.names()[chosen]))
  expect village.game().meeting.stick.holder() == chosen
}

// --- Taking a card back ---

test "an undo is told with everything that it changed, latest first" {
  var village = village_of(four_people, Meeting(alders_deal(), 0))
  village.enter(ann, ["play evidence A", "pass Bob"])
  village.enter(bob, ["play bargain B unless A", "pass Cy"])
  village.enter(cy, ["play quarrel 1", "UNDO"])
  expect village.news_for(ann)
    == "Cy takes back argument 3.\n  2 stands. 1 stands. B falls. A falls."
  village.enter(cy, ["play quarrel C"])
  expect village.news_for(ann).ends_with("Argument 3 is deadlocked. C is deadlocked.")
}

test "an undo that changes no standing takes one line, and the next card can be taken back too" {
  var village = village_of(four_people, Meeting(alders_deal(), 0))
  village.enter(ann, ["play evidence A", "pass Bob"])
  village.enter(bob, ["play evidence A", "undo"])
  expect village.news_for(ann) == "Bob takes back argument 2."
  expect village.act(bob, :undo) fails :nothing_to_undo
  village.enter(bob, ["play evidence 1", "undo"])
  expect village.news_for(ann) == "Bob takes back argument 2.\n  1 stands. A falls."
  village.enter(bob, ["pass Cy", "board"])
  expect village.news_for(bob).contains("Your cards: 3 evidence, 1 quarrel, 1 bargain.")
}

test "a holder who leaves and comes back within the turn may still take back their card" {
  var village = village_of(four_people, Meeting(alders_deal(), 0))
  village.enter(ann, ["play evidence A"])
  village.leave(ann, each(Departure.all))
  _ = village.come_back(ann)
  village.enter(ann, ["undo"])
  expect village.news_for(bob) == "Ann takes back argument 1.\n  A stands."
}

test "taking back a card buys no time" {
  var village = dis_first_turn()
  _ = village.wait(119s)
  village.enter(di, ["play evidence C", "undo"])
  expect village.wait(1s).contains("Di has run out of time.")
}

test "a card that's taken back on the last turn counts for nothing in the scores" {
  ending = ending_after(["play evidence B", "undo", "pass"])
  expect ending == ending_after(["pass"]) and ending.contains(" wins")
  expect ending == ending_after(["play evidence C", "undo", "pass"])
  expect ending != ending_after(["play evidence C", "pass"])
}

test "forty cards can be tried at once, and past the limit the next holder can still mend a slip" {
  var village = village_of(four_people, Meeting(alders_deal(), 0))
  var count = 0
  for _ in 0..100 {
    village.enter(ann, ["play evidence A", "undo"]) catch :undoing_too_fast { break }
    count += 1
  }

  expect 40 <= count <= 50
  expect village.take_mail() == Mail {} and village.game().meeting.debate.arguments.size == 1
  village.enter(ann, ["pass Bob"])
  speech = "play evidence 1 ".pad_end(512, 'x')
  village.enter(bob, [speech, "undo", speech])
  expect village.act(bob, :undo) fails :undoing_too_fast

  // At a card a second, he can go on for as long as his turn does.
  for _ in 0..119 {
    _ = village.wait(1s)
    village.enter(bob, ["undo", speech])
  }
}

test "the limit on undo lasts into the next meeting, where a turn's first is still let through" {
  var village = dis_last_turn()
  loop {
    village.enter(di, ["play evidence A", "undo"]) catch :undoing_too_fast { break }
  }

  village.enter(di, ["pass", "start"])
  opener = ClientId(village.game().meeting.stick.holder())
  speech = "play evidence A {"x".repeat(490)}"
  village.enter(opener, [speech, "undo"])
  expect village.news_for(ann).contains(" takes back argument 1.")
  village.enter(opener, [speech])
  expect village.act(opener, :undo) fails :undoing_too_fast
  expect Refusal.undoing_too_fast.message
    == "You're taking back cards too fast. Wait a moment, then type: undo"
}

// --- Computers' turns ---

test "a computer that opens plays its best card, and passes to each of the others as often" {
  var counts = Map<Text, Int>()
  for _ in 0..1200 {
    var village = village_of(three_and_alder, Meeting(alders_deal(), 3))
    expect village.wait(1s).starts_with("Alder plays quarrel against D")
    counts.increment(village.game().holder_name())
  }

  // Each is expected 400 times, and this allows five standard deviations.
  expect counts.size == 3 and counts.all((_, count) => 318 <= count <= 482)
}

test "a computer waits a second, and then moves as a person would, whatever the others hope for" {
  var village = village_of(three_and_alder, Meeting(alders_deal(each(0..3)), 0))
  village.play_three_cards()
  expect village.wait(999ms) == ""
  subject = village.game().agenda[0].subject
  expect village.wait(1ms) == """
    Alder plays bargain against 2, unless A: "I won't hear of it, unless we get {subject}."
      Argument 4 stands. 2 falls. B stands.
    Alder hands the stick to Bob.
    == Round 2 of 4 ==
    """
}

test "a computer's wait stands still while nobody is connected" {
  var village = village_of(three_and_alder, Meeting(alders_deal(), 3))
  expect village.wait(400ms) == ""
  for client in [ann, bob, cy] { village.leave(client, :cut_off) }
  _ = village.wait(10s)
  expect village.come_back(ann).ends_with("Alder holds the stick.\nAnn is back.")
  expect village.wait(599ms) == ""
  expect village.wait(1ms).starts_with("Alder plays")
}

test "a computer with all its points only passes" {
  var village = village_of(three_and_alder, Meeting(alders_deal(), 0))
  village.act(ann, :play(:evidence, 2, none))
  village.act(ann, :pass("Bob"))
  village.act(bob, :pass("Cy"))
  village.act(cy, :play(:quarrel, 3, none))
  village.act(cy, :pass(none))
  _ = village.take_mail()
  expect village.wait(1s) == "Alder hands the stick to Bob.\n== Round 2 of 4 =="
}

test "a card that was taken back counts for nothing when a computer chooses who is next" {
  var village = village_of(three_and_alder, Meeting(alders_deal(), 0))
  village.enter(ann, ["play evidence A", "pass Bob"])
  village.enter(bob, ["play evidence B", "undo", "pass Cy"])
  village.enter(cy, ["play quarrel D", "pass"])
  news = village.wait(1s)
  expect news.contains("Alder plays bargain against C, unless A")
  expect news.contains("Argument 3 stands. C falls.\nAlder hands the stick to Ann.\n== Round 2")
}

test "a computer plays its card on the last turn, and that counts in the scores" {
  var village = village_of(three_and_alder, last_turn_after_three_cards())
  news = village.wait(1s)
  expect news.starts_with("Alder plays bargain against 3, unless C")
  expect score_in(news, "Alder (computer)") == 21
}

// --- Stand-ins ---

test "a computer stands in for a player who quits, until their key takes the seat back" {
  var village = dis_first_turn()
  expect village.wait(10s) == ""
  village.leave(di, :quit)
  expect village.wait(999ms) == "Di leaves. A computer stands in for Di."
  news = village.wait(1ms)
  expect news.starts_with("Di plays bargain against 2, unless A")
  expect news.contains("Di hands the stick to Bob.")
  expect village.roll_call().contains("Di (stand-in)")

  expect village.come_back(di).contains("Your cards: 3 evidence, 1 quarrel, 0 bargain.")
  expect not village.roll_call().contains("stand-in")
  village.act(bob, :pass("Di"))
  expect village.wait(119s) == "Bob hands the stick to Di."

  // This is another turn, so it has a wait of its own, even though that goes past its time.
  expect village.wait(500ms) == ""
  village.leave(di, :quit)
  expect village.wait(999ms) == "Di leaves. A computer stands in for Di."
  expect village.wait(1ms).starts_with("Di plays")
}

test "a player who's cut off gets no stand-in, even if they had quit and come back" {
  var village = dis_first_turn()
  if each(false, true) {
    village.leave(di, :quit)
    _ = village.come_back(di)
  }

  village.leave(di, :cut_off)
  expect village.wait(29s) == "Di leaves."
  expect not village.roll_call().contains("stand-in")
  expect village.wait(1s).starts_with("Di has run out of time.")
  expect village.come_back(di).contains("Your cards: 3 evidence, 1 quarrel, 1 bargain.")
}

test "a stand-in only passes if its player had played" {
  var village = dis_first_turn()
  village.act(di, :play(:evidence, 2, none))
  village.leave(di, :quit)
  _ = village.take_mail()
  expect village.wait(1s) == "Di hands the stick to Bob.\n== Round 2 of 4 =="
}

test "a stand-in plays afresh if its player took back their card, and never takes one back" {
  var village = village_of(four_people, Meeting(alders_deal(), 3))
  has_undone = each(false, true)
  village.enter(di, ["play quarrel A"])
  if has_undone { village.enter(di, ["undo"]) }
  village.leave(di, :quit)
  expect village.wait(1s).contains("Di hands the stick")
  expect village.game().meeting.debate.arguments
    == [Argument { speaker: 3, tactic: :quarrel, target: if has_undone { 3 } else { 0 } }]
}

test "a stand-in plays its card on the last turn, where its player would score less by passing" {
  var village = village_of(four_people, last_turn_after_three_cards())
  has_quit = each(false, true)
  if has_quit { village.leave(di, :quit) } else { village.enter(di, ["pass"]) }
  news = village.wait(1s)
  expect news.contains("Di plays bargain against 3, unless C") == has_quit
  expect score_in(news, "Di") == if has_quit { 21 } else { 15 }
}

test "quitting and coming back restarts neither the stand-in's wait nor the turn's clock" {
  var village = dis_first_turn()
  village.leave(di, :quit)
  _ = village.wait(500ms)
  _ = village.come_back(di)
  expect village.wait(119s) == ""
  if each(false, true) {
    village.leave(di, :quit)
    expect village.wait(0s).contains("Di plays bargain")
  } else {
    expect village.wait(500ms).starts_with("Di has run out of time.")
  }
}

test "a stand-in's wait stands still while nobody is connected" {
  var village = dis_first_turn()
  village.leave(di, :quit)
  _ = village.wait(400ms)
  for client in [ann, bob, cy] { village.leave(client, :cut_off) }
  _ = village.wait(10s)
  _ = village.come_back(ann)
  expect village.wait(599ms) == ""
  expect village.wait(1ms).starts_with("Di plays")
}

test "the others hear of a stand-in even when comings and goings are held back" {
  var village = dis_first_turn()
  for _ in 0..20 {
    village.leave(bob, :cut_off)
    _ = village.come_back(bob)
  }

  village.leave(cy, :quit)
  expect village.wait(0s)
    == "A computer stands in for Cy.\nPeople keep coming and going. Here now: Ann, Bob, Di."
}
