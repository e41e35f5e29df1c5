import ./debate { Tactic }
import ./standing { Standing }
import ./stick { Headcount }

const time_limits = TimeLimits { turn: 2m, keep: 5m, idle: 30m }

// Seat n has client n. The seed decides the hopes, and nothing else.
fn village_in_meeting(headcount: Headcount, seed: u64) -> Village {
  var village = Village("Oak", time_limits)
  var secret_rng = random.new(seed)
  var public_rng = random.new(0)
  for seat in 0..headcount { village.join(ClientId(seat), "P{seat}") }
  village.game = Game {
    meeting: Meeting(Deal(hopes.deal(headcount, edit secret_rng)), 0),
    names: village.names(),
    agenda: lore.draw_agenda(edit public_rng),
  }

  village.turn_began = Clock.monotonic()
  _ = village.take_mail()
  village
}

fn Village.results_wanted_by(self, seat: Size) -> List<Standing> {
  @current().meeting.deal.hopes_of(seat).map(hope => hope.wants)
}

// Returns all that seat 0 learns from someone's action.
fn Village.overheard(edit self, seat: Size, action: Action) -> List<Text> {
  @act(ClientId(seat), action) catch reason { @tell(seat, reason.message) }
  @take_mail().filter(letter => letter.to == ClientId(0)).map(letter => letter.text)
}

test "until the scores, what I'm told doesn't depend on the others' hopes" (
  headcount: Headcount,
  turns: [(Tactic, u8, u8); 32],
) {
  var one = village_in_meeting(headcount, 0), seed: u64 = 1
  var other = village_in_meeting(headcount, seed)
  while one.current().meeting.deal.hopes_of(0) != other.current().meeting.deal.hopes_of(0)
      or one.results_wanted_by(1) == other.results_wanted_by(1) {
    seed += 1
    other = village_in_meeting(headcount, seed)
  }

  for (tactic, target, next) in turns {
    now = copy one.current().meeting
    holder = now.stick.holder()
    play = Action.play(tactic, Int(target) % now.debate.point_count(), "No!")
    expect one.overheard(holder, play) == other.overheard(holder, play)
    for seat in [0, holder] {
      expect one.overheard(seat, :board) == other.overheard(seat, :board)
    }

    candidates = now.stick.candidates()
    pass = Action.pass("P{candidates[Int(next) % candidates.size]}")
    is_same = one.overheard(holder, pass) == other.overheard(holder, pass)
    expect is_same != now.is_last_turn()
    if now.is_last_turn() { break }
  }

  expect one.game is none
}

fn village_of(names: [Str]) -> Village {
  var village = Village("Oak", time_limits)
  for seat, name in names { village.join(ClientId(seat), name) }
  village
}

test "keys, hopes, the opener and who follows a time-out are all left to chance" {
  var keys = Set<Text>(), orders = Set<List<Size>>()
  var wanted = Set<List<Standing>>(), points = Set<List<u8>>()
  for _ in 0..500 {
    var village = village_of(["Ann", "Bob", "Cy", "Di"])
    village.act(ClientId(0), :start)
    village.tick(Clock.monotonic() + 3m)
    keys.add(village.villagers[0].key else panic("a person has a key"))
    dealt = village.current().meeting.deal.hopes_of(0)
    wanted.add(dealt.map(hope => hope.wants))
    points.add(dealt.map(hope => hope.points))
    orders.add(village.current().meeting.stick.heard)
  }

  expect keys.size == 500 and wanted.size == 12 and points.size == 24 and orders.size == 4 * 3
}

test "the stick goes to the villager of exactly that name" {
  var village = village_of(["Anna", "Ann", "An", "Annabel"])
  village.act(ClientId(0), :start)
  holder = village.current().meeting.stick.holder()
  chosen = (holder + each(1..4)) % 4
  expect village.act(ClientId(holder), :pass("A")) fails :no_such_villager
  village.act(ClientId(holder), :pass(village.names()[chosen]))
  expect village.current().meeting.stick.holder() == chosen
}
