// One village: who has a seat there, and who is told what.
import codec
import random
import ./archive { Results }
import ./command { Action }
import ./computer
import ./debate { Argument }
import ./hopes { Deal }
import ./lore
import ./mail { ClientId, Letter, Mail }
import ./meeting { Meeting }
import ./pacing { Breath, Door, UndoAllowance }
import ./refusal { Refusal }
import ./stick { max_villagers, min_villagers }
import ./turn { Turn }
import ./view { Game }
import ./villager { Departure, Person, Villager }

// How long the stick waits for a holder who isn't connected.
const absence_limit = 30s

// A computer waits this long, and then for the next tick, so that people can follow its turn.
const computer_wait = 1s

const computer_names: List<Text> = [
  "Alder", "Birch", "Cedar", "Elm", "Fern", "Hazel", "Ivy", "Juniper",
]

pub data TimeLimits {
  turn: Duration,  // for holding the stick
  keep: Duration,  // for a meeting that nobody is connected to
  idle: Duration,  // for a seated player's silence outside a meeting
}

// A meeting that's under way.
data Sitting { game: Game, turn: Turn }

pub type Village {
  name: Text,
  time_limits: TimeLimits,
  villagers: List<Villager> = [],  // by seat
  sitting: Sitting? = none,        // none between meetings
  last_meeting_ended: MonotonicTime = MonotonicTime.distant_past(),
  spare_breath: List<Breath> = [],  // from the seats that were given up
  door: Door,
  undo_allowance: UndoAllowance,
  mail: Mail = Mail {},
}
  // A meeting that's over is put away at once, so it never blocks the next.
  claim if @sitting?.game.meeting is some(meeting) { meeting.phase is not :over }

  // Throughout a meeting, each of its seats has a villager.
  claim if @sitting?.game.meeting is some(meeting) { @villagers.size == meeting.stick.headcount }

// Whether each seat still has the same name and key.
spec fn Village.keeps_seats_of(self, before: Village) -> Bool {
  @villagers.size == before.villagers.size and every seat, villager in @villagers {
    villager.name == before.villagers[seat].name and villager.key() == before.villagers[seat].key()
  }
}

// Whether every person who had a seat still has one.
spec fn Village.keeps_people_of(self, before: Village) -> Bool {
  every villager in before.villagers {
    villager.player is :computer or any kept in @villagers { identical(kept, villager) }
  }
}

// Whether everyone is where they were, unless a meeting has ended or hadn't begun.
spec fn Village.keeps_meeting_seated_as(self, before: Village) -> Bool {
  @sitting is none
    or before.sitting is none
    or (@keeps_seats_of(before) and every seat, villager in @villagers {
      villager.presence() == before.villagers[seat].presence()
    })
}

// Whether the meeting, and the time that its holder has left, are as they were.
spec fn Village.is_same_turn_as(self, before: Village) -> Bool {
  identical(@sitting, before.sitting)
}

// Whether the next turn has begun, with the same debate, or else the last one has ended.
spec fn Village.is_a_turn_after(self, before: Village) -> Bool {
  before.sitting?.game is some(earlier) and match @sitting?.game {
    some(later) => later.meeting.turn_number() == earlier.meeting.turn_number() + 1
      and identical(later.meeting.debate, earlier.meeting.debate)
    none => earlier.meeting.is_last_turn()
  }
}

// Whether the next turn has begun as this plan has it, or else the last one has ended.
spec fn Village.follows_plan(self, before: Village, plan: computer.Plan) -> Bool {
  before.sitting?.game is some(earlier) and match @sitting?.game {
    some(later) => later.meeting.turn_number() == earlier.meeting.turn_number() + 1
      and plan.rivals.has(later.meeting.stick.holder())
      and @has_card_of(before, plan)
    none => earlier.meeting.is_last_turn()
  }
}

// Whether the debate has gained just this plan's card, if it has one.
spec fn Village.has_card_of(self, before: Village, plan: computer.Plan) -> Bool {
  before.sitting?.game is some(earlier)
    and @sitting?.game is some(later)
    and later.meeting.debate.arguments == match plan.card {
      some(card) => earlier.meeting.debate.arguments + [card]
      none => earlier.meeting.debate.arguments
    }
}

// Whether a computer may move: it has the holder's seat or they quit, and somebody is connected.
spec fn Village.is_computers_turn(self) -> Bool {
  @sitting?.game is some(game)
    and @villagers.get(game.meeting.stick.holder()) is some(holder)
    and (holder.player is :computer or holder.presence() is some(:away(_, :quit)))
    and any villager in @villagers { villager.presence() is some(:here(_)) }
}

// Whether the debate has gained just this argument, and the stick is where it was.
spec fn Village.is_a_play_after(self, before: Village, argument: Argument) -> Bool {
  before.sitting?.game is some(earlier)
    and @sitting?.game is some(later)
    and later.meeting.debate.arguments == earlier.meeting.debate.arguments + [argument]
    and identical(later.meeting.stick, earlier.meeting.stick)
}

spec fn Village.is_an_undo_after(self, before: Village) -> Bool {
  before.sitting?.game is some(earlier)
    and @sitting?.game is some(later)
    and later.meeting.is_an_undo_after(earlier.meeting)
}

// Whether nobody is connected, and the last to go left at this time.
spec fn Village.is_empty_since(self, time: MonotonicTime) -> Bool {
  every villager in @villagers {
    villager.player is :computer or (villager.presence() is some(:away(since, _)) and since <= time)
  }
    and any villager in @villagers {
      villager.presence() is some(:away(since, _)) and since == time
    }
}

// Whether the turn, a stand-in's wait and each absence that goes on have lasted as long `now` as
// they had `then`.
spec fn Village.has_clocks_of(
  self,
  now: MonotonicTime,
  before: Village,
  then: MonotonicTime,
) -> Bool {
  (if before.sitting?.turn.began is some(began) and began <= then {
    @sitting?.turn.began is some(moved) and now - moved == then - began
  })
    and (if before.sitting?.turn.first_quit is some(quit) and quit <= then {
      @sitting?.turn.first_quit is some(moved) and now - moved == then - quit
    })
    and @villagers.size == before.villagers.size
    and every seat, villager in @villagers {
      if villager.presence() is some(:away(moved, _)) {
        before.villagers[seat].presence() is some(:away(since, _)) and now - moved == then - since
      }
    }
}

pub fn Village.new(name: Str, time_limits: TimeLimits) -> Village {
  now = Clock.monotonic()
  Village { name, time_limits, door: Door(now), undo_allowance: UndoAllowance(now) }
}

pub fn Village.is_deserted(self) -> Bool { @villagers.all(villager => villager.client() is none) }

// Whether it's time to forget this village. Outside a meeting, that's as soon as its people go.
pub fn Village.is_abandoned(self, now: MonotonicTime) -> Bool {
  claim if any villager in @villagers { villager.presence() is some(:here(_)) } { not result }

  // Computers don't keep a village alive.
  claim if every villager in @villagers { villager.player is :computer } { result }

  // An empty meeting is kept for its time from the latest departure, unless everyone quit.
  claim every emptied: MonotonicTime {
    if @is_empty_since(emptied) {
      result
        == (now - emptied >= @time_limits.keep
          or not any villager in @villagers { villager.presence() is some(:away(_, :cut_off)) })
    }
  }

  @villagers.all(villager => villager.is_played_by_computer())
    or @villagers.all(
      villager => villager.player is :computer
        or (villager.time_away(now) is some(time) and time >= @time_limits.keep)
    )
}

// Returns what the village has said since the last call.
pub fn Village.take_mail(edit self) -> Mail { replace(edit @mail, Mail {}) }

pub fn Village.join(edit self, client: ClientId, name: Str) {
  // Nobody joins a meeting, or takes a seat in it by giving its owner's name.
  claim if old @sitting is not none { fails }

  // Between meetings, only a name that's taken or a table full of people keeps a person out.
  claim if old @sitting is none {
    fails
      == (any villager in old @villagers { villager.name == name }
        or (old @villagers.size >= 8
          and every villager in old @villagers { villager.player is not :computer }))
  }

  // A refused join displaces nobody, and no join displaces a person.
  claim if fails { identical(self, old self) }
  claim @keeps_people_of(old self)

  if @sitting is not none { fail Refusal.doors_closed }
  if @names().has(name) { fail Refusal.name_taken }
  displaced = @make_room()

  key = codec.hex(Random.bytes(16))
  now = Clock.monotonic()

  // If every newcomer had all their breath, a talker could get more by leaving and joining again.
  breath = @spare_breath.pop() else Breath(now)
  person = Person { key, presence: :here(client), breath, last_line: now }
  @villagers.push(Villager { name, player: :person(person) })
  seat = @villagers.size - 1
  @tell(seat, "If you're cut off in a meeting, come back with:\n  rejoin {@name} {key}")
  hint = if @villagers.size >= min_villagers { "\nWhen everyone is here, type: start" } else { "" }
  if displaced is some(other) { @report_door(seat, "{other} leaves.") }
  @report_door(seat, "{name} joins {@name}. {@here_now()}{hint}")
}

// If the village is full, this removes its most recently invited computer, and returns its name.
fn Village.make_room(edit self) -> Text? {
  proved require @sitting is none

  if @villagers.size < max_villagers { return none }
  seat = @villagers.find_last_where(villager => villager.player is :computer)
    else fail Refusal.village_full
  @villagers.remove(seat).name
}

fn Village.invite(edit self, host: Size, chosen_name: Text?) {
  if @sitting is not none { fail Refusal.seats_fixed }

  // There's a name for each seat.
  name = chosen_name
    else computer_names.first_where(each => not @names().has(each))
    else fail Refusal.village_full
  if @names().has(name) { fail Refusal.name_taken }
  if @villagers.size >= max_villagers { fail Refusal.village_full }

  @villagers.push(Villager { name, player: :computer })
  @report_door(host, "{name} joins {@name}. {@here_now()}")
}

fn Village.dismiss(edit self, client: ClientId, name: Str) {
  claim @keeps_people_of(old self)

  if @sitting is not none { fail Refusal.seats_fixed }
  seat = @names().find(name) else fail Refusal.no_such_villager
  if @villagers[seat].player is not :computer { fail Refusal.not_a_computer }

  _ = @villagers.remove(seat)
  @report_door(@seat_of(client), "{name} leaves.")
}

pub type Return = wrong_key | resumed | took_over(from: ClientId)

// A key works even if its seat looks taken, since a dead connection can linger for a minute.
pub fn Village.rejoin(edit self, client: ClientId, key: Str, now: MonotonicTime) -> Return {
  claim (result is :wrong_key) == every villager in old @villagers { villager.key() != key }
  claim if result is :wrong_key {
    identical(self, old self)
  } else {
    any villager in @villagers {
      villager.key() == key and villager.presence() == :here(client)
    }
  }

  // Nobody loses their seat to someone who doesn't have its key.
  claim @keeps_seats_of(old self) and every seat, before in old @villagers {
    before.key() == key or match before.presence() {
      some(:here(_)) | none => @villagers[seat].presence() == before.presence()
      some(:away(_, how)) => @villagers[seat].presence() is some(:away(_, still)) and still == how
    }
  }

  // The hopes, cards and debate are as they were left.
  claim identical(@sitting?.game, old @sitting?.game)

  // If anyone was connected the clocks run on, and otherwise they go on from where they stopped.
  claim if any villager in old @villagers { villager.presence() is some(:here(_)) } {
    @is_same_turn_as(old self) and every seat, before in old @villagers {
      before.key() == key or @villagers[seat].presence() == before.presence()
    }
  }

  claim every emptied: MonotonicTime {
    if result is not :wrong_key and (old self).is_empty_since(emptied) and emptied <= now {
      @has_clocks_of(now, old self, emptied)
    }
  }

  seat = @villagers.find_where(villager => villager.has_key(key)) else return :wrong_key
  if @is_deserted() { @resume_clocks(now) }
  before = replace(edit @villagers[seat].person().presence, :here(client))
  if @sitting is not none { @show_board(seat) }

  if before is :here(previous) {
    @tell(seat, "You have {@villagers[seat].name}'s seat again.")
    return :took_over(previous)
  }

  @report_door(seat, "{@villagers[seat].name} is back.")
  :resumed
}

// A meeting's clocks stand still while nobody is connected. So when someone returns, each time that
// they count from moves on by as long as it was empty.
fn Village.resume_clocks(edit self, now: MonotonicTime) {
  pause =
    @villagers.filter_map(villager => villager.time_away(now)).min() else panic("someone left last")
  if edit @sitting is some(sitting) { sitting.turn.resume_after(pause) }
  for edit villager in @villagers {
    if edit villager.player is :person(person) and person.presence is :away(since, how) {
      person.presence = :away(since + pause, how)
    }
  }
}

pub fn Village.leave(edit self, client: ClientId, how: Departure) {
  // A seat is kept for someone who leaves during a meeting, and nobody else is affected.
  claim if old @sitting is not none {
    @keeps_seats_of(old self) and every seat, before in old @villagers {
      before.presence() == :here(client) or @villagers[seat].presence() == before.presence()
    }
  }

  // Their own seat is marked as empty, so the stick doesn't wait long for them.
  claim if old @sitting is not none {
    any seat, before in old @villagers {
      before.presence() == :here(client)
        and @villagers[seat].presence() is some(:away(_, way))
        and way == how
    }
  }

  // No clock is restarted, not even a stand-in's.
  claim identical(@sitting?.game, old @sitting?.game)
    and @sitting?.turn.began == old @sitting?.turn.began
  claim if old @sitting?.turn.first_quit is some(quit) { @sitting?.turn.first_quit == quit }

  seat = @seat_of(client)
  now = Clock.monotonic()
  @villagers[seat].person().presence = :away(now, how)
  var news = "{@villagers[seat].name} leaves."
  if how is :quit and edit @sitting is some(sitting) {
    news.add(" {stand_in_news(@villagers[seat].name)}")
    if seat == sitting.game.meeting.stick.holder() { sitting.turn.note_quit(now) }
  }

  @report_door(seat, news)
  if @sitting is none { @free_empty_seats() }
}

fn stand_in_news(names: Str) -> Text { "A computer stands in for {names}." }

// Tells everyone of a coming or going that the villager at `seat` caused. Past the limit it still
// happens, but the others only get a summary at the next tick.
fn Village.report_door(edit self, seat: Size, news: Str) {
  if @door.try_announce(Clock.monotonic()) { @announce(news) } else { @tell(seat, news) }
}

fn Village.summarize_door(edit self) {
  quitters = @villagers.filter(villager => villager.has_stand_in()).map(each => each.name)
  if not quitters.is_empty() { @announce(stand_in_news(quitters.join(", "))) }
  @announce("People keep coming and going. {@here_now()}")
  @door.note_summary()
}

fn Village.here_now(self) -> Text {
  present = @villagers.filter_map(each => if each.is_away() { none } else { each.title() })
  "Here now: {present.join(", ")}."
}

fn Village.free_empty_seats(edit self) {
  proved require @sitting is none

  for villager in @villagers {
    if villager.is_away() { @spare_breath.push(villager.person().breath) }
  }

  @villagers.retain(villager => not villager.is_away())
}

// Any line shows that a player is still there, even one that's blank or refused.
pub fn Village.note_line(edit self, client: ClientId, now: MonotonicTime) {
  claim @is_same_turn_as(old self) and @keeps_meeting_seated_as(old self)

  @villagers[@seat_of(client)].person().last_line = now
}

// Returns those who have been silent for too long to keep their seats.
pub fn Village.idlers(self, now: MonotonicTime) -> List<ClientId> {
  // Nobody is dropped for silence during a meeting.
  claim if @sitting is not none { result.is_empty() }
  claim if @sitting is none {
    every client: ClientId {
      result.has(client) == any villager in @villagers {
        villager.player is :person(person)
          and person.presence == :here(client)
          and now - person.last_line >= @time_limits.idle
          and now - @last_meeting_ended >= @time_limits.idle
      }
    }
  }

  @villagers.filter_map(villager => if @is_idle(villager, now) { villager.client() } else { none })
}

fn Village.is_idle(self, villager: Villager, now: MonotonicTime) -> Bool {
  @sitting is none
    and villager.player is :person(person)
    and now - max(person.last_line, @last_meeting_ended) >= @time_limits.idle
}

pub fn Village.act(edit self, client: ClientId, action: Action) {
  claim @keeps_meeting_seated_as(old self)

  // Nothing that the holder does but passing buys more time.
  claim if old @sitting is not none and action is not :pass(_) {
    @sitting?.turn.began == old @sitting?.turn.began
  }

  // Only the connection in the holder's seat can play or take back a card, move the stick or
  // restart its clock.
  claim if old @sitting?.game is some(game)
      and not ((old @villagers).get(game.meeting.stick.holder()) is some(holder)
        and holder.presence() == :here(client)) {
    @is_same_turn_as(old self)
  }

  // Even the holder changes a meeting only by the card that they name, by taking it back, or by
  // passing.
  claim if old @sitting?.game is some(game) {
    match action {
      :play(tactic, target, _) if succeeds => @is_a_play_after(old self, Argument {
        speaker: game.meeting.stick.holder(),
        tactic,
        target,
      })
      :undo if succeeds => @is_an_undo_after(old self)
      :pass(_) if succeeds => @is_a_turn_after(old self)
      else => @is_same_turn_as(old self)
    }
  }

  // The stick goes to the villager whose name was given.
  claim if succeeds and action is :pass(some(name)) and @sitting?.game is some(game) {
    @villagers.get(game.meeting.stick.holder()) is some(holder) and holder.name == name
  }

  seat = @seat_of(client)
  match action {
    :invite(name) => @invite(seat, name)
    :dismiss(name) => @dismiss(client, name)
    :start => @start(seat)
    :board => {
      if @sitting is none { fail Refusal.no_meeting }
      @show_board(seat)
    }
    :who => @tell(seat, @roll_call())
    :say(words) => @say(seat, words)
    :play(tactic, target, words) => @play(Argument { speaker: seat, tactic, target }, words)
    :undo => @undo(seat)
    :pass(none) => @pass(seat, none)
    :pass(some(name)) => @pass(seat, @names().find(name) else fail Refusal.no_such_villager)
  }
}

fn Village.game(self) -> edit Game fails Refusal { (@sitting else fail Refusal.no_meeting).game }

fn Village.turn(self) -> edit Turn fails Refusal { (@sitting else fail Refusal.no_meeting).turn }

fn Village.roll_call(self) -> Text {
  game = @sitting?.game else return "In {@name}: {titles(@villagers).join(", ")}."
  game.roll_call(@villagers.map(each => if each.has_stand_in() {
    "{each.name} (stand-in)"
  } else {
    each.title()
  }))
}

// Until the scores, this is all that may show a villager's hopes.
fn Village.show_board(edit self, seat: Size) fails nothing {
  // It looks at nobody else's.
  claim before Deal.hopes_of(_, owner) { owner == seat }

  // All that comes of it is one letter, to the connection in that seat.
  claim identical(self, Village { ..old self, mail: Mail { ..old @mail, letters: @mail.letters } })
  claim match @villagers[seat].presence() {
    some(:here(client)) => @mail.letters.size == old @mail.letters.size + 1
      and (old @mail.letters).is_prefix_of(@mail.letters)
      and @mail.letters[@mail.letters.size - 1].to == client
    some(:away(_, _)) | none => @mail == old @mail
  }

  game = @sitting?.game else panic("only a meeting has a board")
  @tell(seat, game.situation(seat))
}

fn Village.say(edit self, seat: Size, words: Str) {
  @villagers[seat].person().breath.spend(Clock.monotonic())
  @announce("{@villagers[seat].name} says: {words}")
}

fn Village.start(edit self, seat: Size) {
  if @sitting is not none { fail Refusal.already_meeting }
  if @villagers.size < min_villagers { fail Refusal.too_few }

  deal = Deal.draw(@villagers.size)
  var rng = random.new(Random.bytes(8).load_le64(0))
  game = Game {
    meeting: Meeting(deal, rng.below(@villagers.size)),
    names: @names(),
    agenda: lore.draw_agenda(edit rng),
  }

  @sitting = Sitting { game, turn: Turn { began: Clock.monotonic() } }
  @mail.milestones.push(:began(@keys()))
  @announce(
    "{@villagers[seat].name} calls the meeting to order. Your secret hopes are in brackets."
  )
  @announce(@game().round_heading())
  for viewer in 0..@villagers.size { @show_board(viewer) }
  @tell_turn_limit()
}

fn Village.play(edit self, argument: Argument, own_words: Text?) {
  claim if succeeds { @is_a_play_after(old self, argument) } else { @is_same_turn_as(old self) }

  before = @game().meeting.debate.standings()
  words = own_words else lore.words_for(argument, @game().meeting.debate.arguments, @game().agenda)
  @game().meeting.play(argument)
  news = @game().latest_play(words, before)
  @turn().play_news_size = news.size
  @announce(news)
  @tell(argument.speaker, @game().prompt())
}

fn Village.undo(edit self, seat: Size) {
  claim if succeeds { @is_an_undo_after(old self) } else { @is_same_turn_as(old self) }

  var undone = copy @game()
  undone.meeting.undo(seat)
  news = undone.latest_undo(@game().meeting.debate.standings())
  @pace_undo(@turn().play_news_size + news.size)
  @game() = undone
  @announce(news)
  @tell(seat, @game().prompt())
}

fn Village.pace_undo(edit self, news_size: Int) fails Refusal {
  has_room = @undo_allowance.try_spend(news_size, Clock.monotonic())

  // A slip can always be mended, whatever the earlier speakers did.
  if not has_room and @turn().has_undone { fail Refusal.undoing_too_fast }
  @turn().has_undone = true
}

fn Village.pass(edit self, seat: Size, next: Size?) {
  claim if succeeds { @is_a_turn_after(old self) } else { @is_same_turn_as(old self) }
  claim if succeeds and next is some(chosen) and @sitting?.game is some(game) {
    game.meeting.stick.holder() == chosen
  }

  claim if old @sitting?.game is some(game)
      and seat == game.meeting.stick.holder()
      and next is some(chosen)
      and game.meeting.stick.is_open_to(chosen) {
    succeeds
  }

  // Only the end of a meeting gives results, which are for the keys of just those who sat in it.
  claim if succeeds and @sitting is none {
    @mail.milestones.last() is some(:ended(results))
      and @mail.milestones == old @mail.milestones + [:ended(results)]
      and results.village == @name
      and every key: Text {
        results.keys.has(key) == any villager in old @villagers { villager.key() == key }
      }
  } else {
    @mail.milestones == old @mail.milestones
  }

  @game().meeting.pass(seat, next)
  if @game().meeting.phase is :over {
    Sitting { game, .. } = @sitting.take() else panic("there was a meeting to pass in")
    @close_meeting(game)
  } else {
    @begin_next_turn(seat)
  }
}

fn Village.begin_next_turn(edit self, last_holder: Size) {
  @turn() = Turn { began: Clock.monotonic() }
  game = @game()
  @announce("{game.names[last_holder]} hands the stick to {game.holder_name()}.")
  if game.meeting.stick.heard.size == 1 { @announce(game.round_heading()) }
  @show_board(game.meeting.stick.holder())
  @tell_turn_limit()
}

// Gives the results of a game that's over, and frees the seats of those who left during it.
fn Village.close_meeting(edit self, game: Game) {
  proved require @sitting is none and game.meeting.phase is :over

  text = game.results(titles(@villagers))
  @last_meeting_ended = Clock.monotonic()
  results = Results { village: @name, keys: @keys(), ended: @last_meeting_ended, text }
  @mail.milestones.push(:ended(results))
  @announce("{game.holder_name()} lays down the stick.\n{text} To meet again, type: start")
  @free_empty_seats()
}

fn Village.tell_turn_limit(edit self) {
  @tell(@game().meeting.stick.holder(), "> You have {@time_limits.turn}.")
}

pub fn Village.needs_tick(self, now: MonotonicTime) -> Bool {
  claim if @is_overdue(now)
      or @is_computer_due(now)
      or @is_abandoned(now)
      or not @idlers(now).is_empty() {
    result
  }

  // The timekeeper asks this of every village, where a panic would end the whole server.
  claim never panics

  @is_overdue(now)
    or @is_computer_due(now)
    or @door.has_untold_news
    or @is_abandoned(now)
    or @villagers.any(villager => @is_idle(villager, now))
}

// Does what has been waiting on the clock. The timekeeper calls this once a second at most.
pub fn Village.tick(edit self, now: MonotonicTime) {
  claim @keeps_meeting_seated_as(old self)

  // A holder whose time is up always loses the stick, a computer that has waited always takes its
  // turn, and nothing else changes the meeting.
  claim succeeds
  claim if (old self).is_overdue(now) {
    @is_a_turn_after(old self)
  } else if (old self).is_computer_due(now) {
    old @sitting?.game is some(game) and @follows_plan(old self, computer.plan_turn(game.meeting))
  } else {
    @is_same_turn_as(old self)
  }

  if @door.has_untold_news { @summarize_door() }
  if @is_computer_due(now) {
    @take_computer_turn()
  } else if @is_overdue(now) {
    @end_overdue_turn()
  }
}

fn Village.is_computer_due(self, now: MonotonicTime) -> Bool {
  claim result
    == (@is_computers_turn()
      and @sitting?.turn is some(turn)
      and now - (turn.first_quit else turn.began) >= 1s)

  Sitting { game, turn } = @sitting else return false
  @villagers[game.meeting.stick.holder()].is_played_by_computer()
    and now - (turn.first_quit else turn.began) >= computer_wait
    and not @is_deserted()
}

fn Village.take_computer_turn(edit self) {
  // A computer never moves for someone who's here or was cut off, or in an empty room.
  proved require @is_computers_turn()
  claim succeeds and @keeps_meeting_seated_as(old self)
  claim old @sitting?.game is some(game)
    and @follows_plan(old self, computer.plan_turn(game.meeting))

  // Its card is on the board when it passes, even on the last turn, after which the board is gone.
  claim before Village.pass(passing, _, _) {
    old @sitting?.game is some(game)
      and passing.has_card_of(old self, computer.plan_turn(game.meeting))
  }

  holder = @game().meeting.stick.holder()
  plan = computer.plan_turn(@game().meeting)
  if plan.card is some(argument) { @play(argument, none) }
  @pass(holder, plan.rivals[Random.below(plan.rivals.size)])
}

fn Village.is_overdue(self, now: MonotonicTime) -> Bool {
  // Nobody runs out of time in an empty room, and a computer never does. Otherwise nobody has
  // longer than the limit, and a holder who's connected has all of it.
  claim if @sitting?.game is some(game) and @sitting?.turn.began is some(began) {
    if @is_computers_turn()
        or every villager in @villagers { villager.presence() is not some(:here(_)) } {
      not result
    } else if now - began >= @time_limits.turn {
      result
    } else {
      result
        == (@villagers.get(game.meeting.stick.holder())?.presence() is some(:away(since, _))
          and now - began >= 30s
          and now - since >= 30s)
    }
  }

  Sitting { game, turn } = @sitting else return false
  holder = @villagers[game.meeting.stick.holder()]
  if @is_deserted() or holder.is_played_by_computer() { return false }
  time_held = now - turn.began
  time_held >= @time_limits.turn
    or (holder.time_away(now) is some(absence) and min(time_held, absence) >= absence_limit)
}

// Passes the stick at random, for a holder whose time is up.
fn Village.end_overdue_turn(edit self) {
  holder = @game().meeting.stick.holder()
  candidates = @game().meeting.stick.candidates()
  @announce("{@villagers[holder].name} has run out of time.")
  @pass(holder, candidates[Random.below(candidates.size)])
}

fn Village.names(self) -> List<Text> { @villagers.map(villager => villager.name) }

fn Village.keys(self) -> List<Text> {
  @villagers.filter_map(villager => if villager.player is :person(person) {
    person.key
  } else {
    none
  })
}

fn titles(villagers: [Villager]) -> List<Text> { villagers.map(villager => villager.title()) }

fn Village.seat_of(self, client: ClientId) -> Size {
  @villagers.find_where(villager => villager.client() == client)
    else panic("a client is only sent to the village where it has a seat")
}

fn Village.tell(edit self, seat: Size, text: Str) {
  if @villagers[seat].client() is some(to) { @mail.letters.push(Letter { to, text }) }
}

fn Village.announce(edit self, text: Str) {
  for seat in 0..@villagers.size { @tell(seat, text) }
}
