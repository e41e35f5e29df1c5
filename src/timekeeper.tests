// These tests run the real timekeeper beside villages that are set up by hand.
import sim
import ./command
import ./mail { ClientId }
import ./village { TimeLimits }

with Shared = state.new(TimeLimits { turn: 2s, keep: 5m, idle: 30m })

// Connects a client, who types these lines.
fn arrive(lines: [Str]) -> ClientId {
  client = shared_state.change(Shared, (all, tx) => all.connect(edit tx))
  for line in lines {
    order = command.parse(line)
    shared_state.change(Shared, (all, tx) => all.run(edit tx, client, order))
  }

  client
}

// Returns the one who starts the meeting.
fn meet(home: Str, people: Size, computers: Size) -> ClientId {
  for n in 1..people { _ = arrive(["join P{n} {home}"]) }
  arrive(["join Ann {home}"] + List.filled(computers, "invite") + ["start"])
}

fn news_for(client: ClientId) -> Text {
  shared_state.change(Shared, (all, _) => all.take_outbox(client)).text
}

// Stands for a bug that strikes some villages. It panics when the first holder at a table of eight
// runs out of time, which is the only choice of one in seven here.
type FaultyDice {}

FaultyDice is Random {
  fn below(self, n: Int) -> Int {
    if n == 7 { panic("this village is broken") }
    0
  }

  forward bytes
}

type Kind = broken | four_people | computers
type Kinds = List<Kind> where it.size <= 12

test "however many villages panic at every tick, the others' meetings go on to their scores" (
  drawn: Kinds,
) with Random = FaultyDice {} {
  sim.allow_panics(1000)
  kinds = [Kind.four_people, :broken, :computers] + drawn
  hosts = List.filled_by(kinds.size, n => match kinds[n] {
    :broken => meet("V{n}", 8, 0)
    :four_people => meet("V{n}", 4, 0)
    :computers => meet("V{n}", 1, 3)
  })

  // Each of the sixteen turns may run a second over.
  _ = tasks.within(3s * 16 + 1s, run)
  expect sim.panic_count() > 0
  for n, host in hosts {
    expect news_for(host).contains(" wins") == (kinds[n] is not :broken)
  }
}
