// How computers get and lose their seats, and when they take a turn. What they choose to do in it
// is up to computer.stet.
part of village

// A computer waits this long, and then for the next tick, so that people can follow its turn.
const computer_wait = 1s

const computer_names: List<Text> = [
  "Alder", "Birch", "Cedar", "Elm", "Fern", "Hazel", "Ivy", "Juniper",
]

fn Village.invite(edit self, host: Size, chosen_name: Text?) {
  if @sitting is not none { fail Refusal.seats_fixed }

  // There's a name for each seat.
  name = chosen_name
    else computer_names.first_where(each => not @names().has(each))
    else fail Refusal.village_full
  if @names().has(name) { fail Refusal.name_taken }
  if @villagers.size >= max_villagers { fail Refusal.village_full }

  @villagers.push(Villager { name, player: :computer })
  @report_door(host, "{name} joins {@name}. {@here_now()}")
}

fn Village.dismiss(edit self, client: ClientId, name: Str) {
  claim @keeps_people_of(old self)

  if @sitting is not none { fail Refusal.seats_fixed }
  seat = @names().find(name) else fail Refusal.no_such_villager
  if @villagers[seat].player is not :computer { fail Refusal.not_a_computer }

  _ = @villagers.remove(seat)
  @report_door(@seat_of(client), "{name} leaves.")
}

// If the village is full, this removes its most recently invited computer, and returns its name.
fn Village.make_room(edit self) -> Text? {
  proved require @sitting is none

  if @villagers.size < max_villagers { return none }
  seat = @villagers.find_last_where(villager => villager.player is :computer)
    else fail Refusal.village_full
  @villagers.remove(seat).name
}

fn Village.is_computer_due(self, now: MonotonicTime) -> Bool {
  claim result
    == (@is_computers_turn()
      and @sitting?.turn is some(turn)
      and now - (turn.first_quit else turn.began) >= 1s)

  Sitting { game, turn } = @sitting else return false
  @villagers[game.meeting.stick.holder()].is_played_by_computer()
    and now - (turn.first_quit else turn.began) >= computer_wait
    and not @is_deserted()
}

fn Village.take_computer_turn(edit self) {
  // A computer never moves for someone who's here or was cut off, or in an empty room.
  proved require @is_computers_turn()
  claim succeeds and @keeps_meeting_seated_as(old self)
  claim old @sitting?.game is some(game)
    and @follows_plan(old self, computer.plan_turn(game.meeting))

  // Its card is on the board when it passes, even on the last turn, after which the board is gone.
  claim before Village.pass(passing, _, _) {
    old @sitting?.game is some(game)
      and passing.has_card_of(old self, computer.plan_turn(game.meeting))
  }

  holder = @game().meeting.stick.holder()
  plan = computer.plan_turn(@game().meeting)
  if plan.card is some(argument) { @play(argument, none) }
  @pass(holder, plan.rivals[Random.below(plan.rivals.size)])
}
