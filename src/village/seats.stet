// How people come and go, and how the others hear of it.
part of village

pub fn Village.join(edit self, client: ClientId, name: Str) {
  // Nobody joins a meeting, or takes a seat in it by giving its owner's name.
  claim if old @sitting is not none { fails }

  // Between meetings, only a name that's taken or a table full of people keeps a person out.
  claim if old @sitting is none {
    fails
      == (any villager in old @villagers { villager.name == name }
        or (old @villagers.size >= 8
          and every villager in old @villagers { villager.player is not :computer }))
  }

  // A refused join displaces nobody, and no join displaces a person.
  claim if fails { identical(self, old self) }
  claim @keeps_people_of(old self)

  if @sitting is not none { fail Refusal.doors_closed }
  if @names().has(name) { fail Refusal.name_taken }
  displaced = @make_room()

  key = codec.hex(Random.bytes(16))
  now = Clock.monotonic()

  // If every newcomer had all their breath, a talker could get more by leaving and joining again.
  breath = @spare_breath.pop() else Breath(now)
  person = Person { key, presence: :here(client), breath, last_line: now }
  @villagers.push(Villager { name, player: :person(person) })
  seat = @villagers.size - 1
  @tell(seat, "If you're cut off in a meeting, come back with:\n  rejoin {@name} {key}")
  hint = if @villagers.size >= min_villagers { "\nWhen everyone is here, type: start" } else { "" }
  if displaced is some(other) { @report_door(seat, "{other} leaves.") }
  @report_door(seat, "{name} joins {@name}. {@here_now()}{hint}")
}

pub type Return = wrong_key | resumed | took_over(from: ClientId)

// A key works even if its seat looks taken, since a dead connection can linger for a minute.
pub fn Village.rejoin(edit self, client: ClientId, key: Str, now: MonotonicTime) -> Return {
  claim (result is :wrong_key) == every villager in old @villagers { villager.key() != key }
  claim if result is :wrong_key {
    identical(self, old self)
  } else {
    any villager in @villagers {
      villager.key() == key and villager.presence() == :here(client)
    }
  }

  // Nobody loses their seat to someone who doesn't have its key.
  claim @keeps_seats_of(old self) and every seat, before in old @villagers {
    before.key() == key or match before.presence() {
      some(:here(_)) | none => @villagers[seat].presence() == before.presence()
      some(:away(_, how)) => @villagers[seat].presence() is some(:away(_, still)) and still == how
    }
  }

  // The hopes, cards and debate are as they were left.
  claim identical(@sitting?.game, old @sitting?.game)

  // If anyone was connected the clocks run on, and otherwise they go on from where they stopped.
  claim if any villager in old @villagers { villager.presence() is some(:here(_)) } {
    @is_same_turn_as(old self) and every seat, before in old @villagers {
      before.key() == key or @villagers[seat].presence() == before.presence()
    }
  }

  claim every emptied: MonotonicTime {
    if result is not :wrong_key and (old self).is_empty_since(emptied) and emptied <= now {
      @has_clocks_of(now, old self, emptied)
    }
  }

  seat = @villagers.find_where(villager => villager.has_key(key)) else return :wrong_key
  if @is_deserted() { @resume_clocks(now) }
  before = replace(edit @villagers[seat].person().presence, :here(client))
  if @sitting is not none { @show_board(seat) }

  if before is :here(previous) {
    @tell(seat, "You have {@villagers[seat].name}'s seat again.")
    return :took_over(previous)
  }

  @report_door(seat, "{@villagers[seat].name} is back.")
  :resumed
}

pub fn Village.leave(edit self, client: ClientId, how: Departure) {
  // A seat is kept for someone who leaves during a meeting, and nobody else is affected.
  claim if old @sitting is not none {
    @keeps_seats_of(old self) and every seat, before in old @villagers {
      before.presence() == :here(client) or @villagers[seat].presence() == before.presence()
    }
  }

  // Their own seat is marked as empty, so the stick doesn't wait long for them.
  claim if old @sitting is not none {
    any seat, before in old @villagers {
      before.presence() == :here(client)
        and @villagers[seat].presence() is some(:away(_, way))
        and way == how
    }
  }

  // No clock is restarted, not even a stand-in's.
  claim identical(@sitting?.game, old @sitting?.game)
    and @sitting?.turn.began == old @sitting?.turn.began
  claim if old @sitting?.turn.first_quit is some(quit) { @sitting?.turn.first_quit == quit }

  seat = @seat_of(client)
  now = Clock.monotonic()
  @villagers[seat].person().presence = :away(now, how)
  var news = "{@villagers[seat].name} leaves."
  if how is :quit and edit @sitting is some(sitting) {
    news.add(" {stand_in_news(@villagers[seat].name)}")
    if seat == sitting.game.meeting.stick.holder() { sitting.turn.note_quit(now) }
  }

  @report_door(seat, news)
  if @sitting is none { @free_empty_seats() }
}

fn Village.free_empty_seats(edit self) {
  proved require @sitting is none

  for villager in @villagers {
    if villager.is_away() { @spare_breath.push(villager.person().breath) }
  }

  @villagers.retain(villager => not villager.is_away())
}

// Tells everyone of a coming or going that the villager at `seat` caused. Past the limit it still
// happens, but the others only get a summary at the next tick.
fn Village.report_door(edit self, seat: Size, news: Str) {
  if @door.try_announce(Clock.monotonic()) { @announce(news) } else { @tell(seat, news) }
}

fn Village.summarize_door(edit self) {
  quitters = @villagers.filter(villager => villager.has_stand_in()).map(each => each.name)
  if not quitters.is_empty() { @announce(stand_in_news(quitters.join(", "))) }
  @announce("People keep coming and going. {@here_now()}")
  @door.note_summary()
}

fn Village.here_now(self) -> Text {
  present = @villagers.filter_map(each => if each.is_away() { none } else { each.title() })
  "Here now: {present.join(", ")}."
}

fn stand_in_news(names: Str) -> Text { "A computer stands in for {names}." }
