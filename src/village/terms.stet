// The terms that the village's claims are written in. None of this runs.
part of village

// Whether each seat still has the same name and key.
spec fn Village.keeps_seats_of(self, before: Village) -> Bool {
  @villagers.size == before.villagers.size and every seat, villager in @villagers {
    villager.name == before.villagers[seat].name and villager.key() == before.villagers[seat].key()
  }
}

// Whether every person who had a seat still has one.
spec fn Village.keeps_people_of(self, before: Village) -> Bool {
  every villager in before.villagers {
    villager.player is :computer or any kept in @villagers { identical(kept, villager) }
  }
}

// Whether everyone is where they were, unless a meeting has ended or hadn't begun.
spec fn Village.keeps_meeting_seated_as(self, before: Village) -> Bool {
  @sitting is none
    or before.sitting is none
    or (@keeps_seats_of(before) and every seat, villager in @villagers {
      villager.presence() == before.villagers[seat].presence()
    })
}

// Whether the meeting, and the time that its holder has left, are as they were.
spec fn Village.is_same_turn_as(self, before: Village) -> Bool {
  identical(@sitting, before.sitting)
}

// Whether the debate has gained just this argument, and the stick is where it was.
spec fn Village.is_a_play_after(self, before: Village, argument: Argument) -> Bool {
  before.sitting?.game is some(earlier)
    and @sitting?.game is some(later)
    and later.meeting.debate.arguments == earlier.meeting.debate.arguments + [argument]
    and identical(later.meeting.stick, earlier.meeting.stick)
}

spec fn Village.is_an_undo_after(self, before: Village) -> Bool {
  before.sitting?.game is some(earlier)
    and @sitting?.game is some(later)
    and later.meeting.is_an_undo_after(earlier.meeting)
}

// Whether the next turn has begun, with the same debate, or else the last one has ended.
spec fn Village.is_a_turn_after(self, before: Village) -> Bool {
  before.sitting?.game is some(earlier) and match @sitting?.game {
    some(later) => later.meeting.turn_number() == earlier.meeting.turn_number() + 1
      and identical(later.meeting.debate, earlier.meeting.debate)
    none => earlier.meeting.is_last_turn()
  }
}

// Whether a computer may move: it has the holder's seat or they quit, and somebody is connected.
spec fn Village.is_computers_turn(self) -> Bool {
  @sitting?.game is some(game)
    and @villagers.get(game.meeting.stick.holder()) is some(holder)
    and (holder.player is :computer or holder.presence() is some(:away(_, :quit)))
    and any villager in @villagers { villager.presence() is some(:here(_)) }
}

// Whether the next turn has begun as this plan has it, or else the last one has ended.
spec fn Village.follows_plan(self, before: Village, plan: computer.Plan) -> Bool {
  before.sitting?.game is some(earlier) and match @sitting?.game {
    some(later) => later.meeting.turn_number() == earlier.meeting.turn_number() + 1
      and plan.rivals.has(later.meeting.stick.holder())
      and @has_card_of(before, plan)
    none => earlier.meeting.is_last_turn()
  }
}

// Whether the debate has gained just this plan's card, if it has one.
spec fn Village.has_card_of(self, before: Village, plan: computer.Plan) -> Bool {
  before.sitting?.game is some(earlier)
    and @sitting?.game is some(later)
    and later.meeting.debate.arguments == match plan.card {
      some(card) => earlier.meeting.debate.arguments + [card]
      none => earlier.meeting.debate.arguments
    }
}

// Whether nobody is connected, and the last to go left at this time.
spec fn Village.is_empty_since(self, time: MonotonicTime) -> Bool {
  every villager in @villagers {
    villager.player is :computer or (villager.presence() is some(:away(since, _)) and since <= time)
  }
    and any villager in @villagers {
      villager.presence() is some(:away(since, _)) and since == time
    }
}

// Whether the turn, a stand-in's wait and each absence that goes on have lasted as long `now` as
// they had `then`.
spec fn Village.has_clocks_of(
  self,
  now: MonotonicTime,
  before: Village,
  then: MonotonicTime,
) -> Bool {
  (if before.sitting?.turn.began is some(began) and began <= then {
    @sitting?.turn.began is some(moved) and now - moved == then - began
  })
    and (if before.sitting?.turn.first_quit is some(quit) and quit <= then {
      @sitting?.turn.first_quit is some(moved) and now - moved == then - quit
    })
    and @villagers.size == before.villagers.size
    and every seat, villager in @villagers {
      if villager.presence() is some(:away(moved, _)) {
        before.villagers[seat].presence() is some(:away(since, _)) and now - moved == then - since
      }
    }
}
