// What happens as time passes: a turn runs out, a silent player loses their seat, or an empty
// village is forgotten.
part of village

// How long the stick waits for a holder who isn't connected.
const absence_limit = 30s

pub fn Village.needs_tick(self, now: MonotonicTime) -> Bool {
  claim if @is_overdue(now)
      or @is_computer_due(now)
      or @is_abandoned(now)
      or not @idlers(now).is_empty() {
    result
  }

  // The timekeeper asks this of every village, where a panic would end the whole server.
  claim never panics

  @is_overdue(now)
    or @is_computer_due(now)
    or @door.has_untold_news
    or @is_abandoned(now)
    or @villagers.any(villager => @is_idle(villager, now))
}

// Does what has been waiting on the clock. The timekeeper calls this once a second at most.
pub fn Village.tick(edit self, now: MonotonicTime) {
  claim @keeps_meeting_seated_as(old self)

  // A holder whose time is up always loses the stick, a computer that has waited always takes its
  // turn, and nothing else changes the meeting.
  claim succeeds
  claim if (old self).is_overdue(now) {
    @is_a_turn_after(old self)
  } else if (old self).is_computer_due(now) {
    old @sitting?.game is some(game) and @follows_plan(old self, computer.plan_turn(game.meeting))
  } else {
    @is_same_turn_as(old self)
  }

  if @door.has_untold_news { @summarize_door() }
  if @is_computer_due(now) {
    @take_computer_turn()
  } else if @is_overdue(now) {
    @end_overdue_turn()
  }
}

fn Village.is_overdue(self, now: MonotonicTime) -> Bool {
  // Nobody runs out of time in an empty room, and a computer never does. Otherwise nobody has
  // longer than the limit, and a holder who's connected has all of it.
  claim if @sitting?.game is some(game) and @sitting?.turn.began is some(began) {
    if @is_computers_turn()
        or every villager in @villagers { villager.presence() is not some(:here(_)) } {
      not result
    } else if now - began >= @time_limits.turn {
      result
    } else {
      result
        == (@villagers.get(game.meeting.stick.holder())?.presence() is some(:away(since, _))
          and now - began >= 30s
          and now - since >= 30s)
    }
  }

  Sitting { game, turn } = @sitting else return false
  holder = @villagers[game.meeting.stick.holder()]
  if @is_deserted() or holder.is_played_by_computer() { return false }
  time_held = now - turn.began
  time_held >= @time_limits.turn
    or (holder.time_away(now) is some(absence) and min(time_held, absence) >= absence_limit)
}

// Passes the stick at random, for a holder whose time is up.
fn Village.end_overdue_turn(edit self) {
  holder = @game().meeting.stick.holder()
  candidates = @game().meeting.stick.candidates()
  @announce("{@villagers[holder].name} has run out of time.")
  @pass(holder, candidates[Random.below(candidates.size)])
}

// A meeting's clocks stand still while nobody is connected. So when someone returns, each time that
// they count from moves on by as long as it was empty.
fn Village.resume_clocks(edit self, now: MonotonicTime) {
  pause =
    @villagers.filter_map(villager => villager.time_away(now)).min() else panic("someone left last")
  if edit @sitting is some(sitting) { sitting.turn.resume_after(pause) }
  for edit villager in @villagers {
    if edit villager.player is :person(person) and person.presence is :away(since, how) {
      person.presence = :away(since + pause, how)
    }
  }
}

// Any line shows that a player is still there, even one that's blank or refused.
pub fn Village.note_line(edit self, client: ClientId, now: MonotonicTime) {
  claim @is_same_turn_as(old self) and @keeps_meeting_seated_as(old self)

  @villagers[@seat_of(client)].person().last_line = now
}

// Returns those who have been silent for too long to keep their seats.
pub fn Village.idlers(self, now: MonotonicTime) -> List<ClientId> {
  // Nobody is dropped for silence during a meeting.
  claim if @sitting is not none { result.is_empty() }
  claim if @sitting is none {
    every client: ClientId {
      result.has(client) == any villager in @villagers {
        villager.player is :person(person)
          and person.presence == :here(client)
          and now - person.last_line >= @time_limits.idle
          and now - @last_meeting_ended >= @time_limits.idle
      }
    }
  }

  @villagers.filter_map(villager => if @is_idle(villager, now) { villager.client() } else { none })
}

fn Village.is_idle(self, villager: Villager, now: MonotonicTime) -> Bool {
  @sitting is none
    and villager.player is :person(person)
    and now - max(person.last_line, @last_meeting_ended) >= @time_limits.idle
}

// Whether it's time to forget this village. Outside a meeting, that's as soon as its people go.
pub fn Village.is_abandoned(self, now: MonotonicTime) -> Bool {
  claim if any villager in @villagers { villager.presence() is some(:here(_)) } { not result }

  // Computers don't keep a village alive.
  claim if every villager in @villagers { villager.player is :computer } { result }

  // An empty meeting is kept for its time from the latest departure, unless everyone quit.
  claim every emptied: MonotonicTime {
    if @is_empty_since(emptied) {
      result
        == (now - emptied >= @time_limits.keep
          or not any villager in @villagers { villager.presence() is some(:away(_, :cut_off)) })
    }
  }

  @villagers.all(villager => villager.is_played_by_computer())
    or @villagers.all(
      villager => villager.player is :computer
        or (villager.time_away(now) is some(time) and time >= @time_limits.keep)
    )
}
