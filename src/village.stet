// One village: who has a seat there, and who is told what. This file has its state, and runs a
// seated player's commands. Each of its parts has one of its other jobs.
part village/seats, village/moves, village/clock, village/computers, village/terms

import codec
import random
import ./archive { Results }
import ./command { Action }
import ./computer
import ./debate { Argument }
import ./hopes { Deal }
import ./lore
import ./mail { ClientId, Letter, Mail }
import ./meeting { Meeting }
import ./pacing { Breath, Door, UndoAllowance }
import ./refusal { Refusal }
import ./stick { max_villagers, min_villagers }
import ./turn { Turn }
import ./view { Game }
import ./villager { Departure, Person, Villager }

pub data TimeLimits {
  turn: Duration,  // for holding the stick
  keep: Duration,  // for a meeting that nobody is connected to, and for any meeting's results
  idle: Duration,  // for a seated player's silence outside a meeting
}

// A meeting that's under way.
data Sitting { game: Game, turn: Turn }

pub type Village {
  name: Text,
  time_limits: TimeLimits,
  villagers: List<Villager> = [],  // by seat
  sitting: Sitting? = none,        // none between meetings
  last_meeting_ended: MonotonicTime = MonotonicTime.distant_past(),
  spare_breath: List<Breath> = [],  // from the seats that were given up
  door: Door,
  undo_allowance: UndoAllowance,
  mail: Mail = Mail {},
}
  // A meeting that's over is put away at once, so it never blocks the next.
  claim if @sitting?.game.meeting is some(meeting) { meeting.phase is not :over }

  // Throughout a meeting, each of its seats has a villager.
  claim if @sitting?.game.meeting is some(meeting) { @villagers.size == meeting.stick.headcount }

pub fn Village.new(name: Str, time_limits: TimeLimits) -> Village {
  now = Clock.monotonic()
  Village { name, time_limits, door: Door(now), undo_allowance: UndoAllowance(now) }
}

pub fn Village.act(edit self, client: ClientId, action: Action) {
  claim @keeps_meeting_seated_as(old self)

  // Nothing that the holder does but passing buys more time.
  claim if old @sitting is not none and action is not :pass(_) {
    @sitting?.turn.began == old @sitting?.turn.began
  }

  // Only the connection in the holder's seat can play or take back a card, move the stick or
  // restart its clock.
  claim if old @sitting?.game is some(game)
      and not ((old @villagers).get(game.meeting.stick.holder()) is some(holder)
        and holder.presence() == :here(client)) {
    @is_same_turn_as(old self)
  }

  // Even the holder changes a meeting only by the card that they name, by taking it back, or by
  // passing.
  claim if old @sitting?.game is some(game) {
    match action {
      :play(tactic, target, _) if succeeds => @is_a_play_after(old self, Argument {
        speaker: game.meeting.stick.holder(),
        tactic,
        target,
      })
      :undo if succeeds => @is_an_undo_after(old self)
      :pass(_) if succeeds => @is_a_turn_after(old self)
      else => @is_same_turn_as(old self)
    }
  }

  // The stick goes to the villager whose name was given.
  claim if succeeds and action is :pass(some(name)) and @sitting?.game is some(game) {
    @villagers.get(game.meeting.stick.holder()) is some(holder) and holder.name == name
  }

  seat = @seat_of(client)
  match action {
    :invite(name) => @invite(seat, name)
    :dismiss(name) => @dismiss(client, name)
    :start => @start(seat)
    :board => {
      if @sitting is none { fail Refusal.no_meeting }
      @show_board(seat)
    }
    :who => @tell(seat, @roll_call())
    :say(words) => @say(seat, words)
    :play(tactic, target, words) => @play(Argument { speaker: seat, tactic, target }, words)
    :undo => @undo(seat)
    :pass(none) => @pass(seat, none)
    :pass(some(name)) => @pass(seat, @names().find(name) else fail Refusal.no_such_villager)
  }
}

fn Village.roll_call(self) -> Text {
  game = @sitting?.game else return "In {@name}: {titles(@villagers).join(", ")}."
  game.roll_call(@villagers.map(each => if each.has_stand_in() {
    "{each.name} (stand-in)"
  } else {
    each.title()
  }))
}

fn Village.say(edit self, seat: Size, words: Str) {
  @villagers[seat].person().breath.spend(Clock.monotonic())
  @announce("{@villagers[seat].name} says: {words}")
}

fn Village.game(self) -> edit Game fails Refusal { (@sitting else fail Refusal.no_meeting).game }

fn Village.turn(self) -> edit Turn fails Refusal { (@sitting else fail Refusal.no_meeting).turn }

pub fn Village.is_deserted(self) -> Bool { @villagers.all(villager => villager.client() is none) }

fn Village.seat_of(self, client: ClientId) -> Size {
  @villagers.find_where(villager => villager.client() == client)
    else panic("a client is only sent to the village where it has a seat")
}

fn Village.names(self) -> List<Text> { @villagers.map(villager => villager.name) }

fn Village.keys(self) -> List<Text> {
  @villagers.filter_map(villager => if villager.player is :person(person) {
    person.key
  } else {
    none
  })
}

fn titles(villagers: [Villager]) -> List<Text> { villagers.map(villager => villager.title()) }

fn Village.tell(edit self, seat: Size, text: Str) {
  if @villagers[seat].client() is some(to) { @mail.letters.push(Letter { to, text }) }
}

fn Village.announce(edit self, text: Str) {
  for seat in 0..@villagers.size { @tell(seat, text) }
}

// Returns what the village has said since the last call.
pub fn Village.take_mail(edit self) -> Mail { replace(edit @mail, Mail {}) }
