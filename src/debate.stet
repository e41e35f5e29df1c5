// The proposals, and the arguments played so far. Both are "points": the proposals are numbered
// from 0, and the arguments follow them in the order that they were played.
import ./refusal { Refusal }
import ./standing { Standing }

pub const proposal_count = 4

pub type Proposal = Int where 0 <= it < proposal_count

// How a card is played. Each objects to its target, and they differ in what objects to them.
pub type Tactic =
  | evidence                   // nothing, until it's answered
  | quarrel                    // its own target
  | bargain(unless: Proposal)  // a proposal that the speaker names

pub data Argument { speaker: Size, tactic: Tactic, target: Size }

pub type Debate { pub readonly arguments: List<Argument> = [] }
  // Each argument objects to a proposal or to an earlier argument.
  claim every at, argument in @arguments { argument.target < proposal_count + at }

pub fn Debate.new() -> Debate { Debate {} }

pub fn Debate.point_count(self) -> Size { proposal_count + @arguments.size }

// Returns none for a proposal.
fn Debate.argument_at(self, point: Size) -> Argument? { @arguments.get(point - proposal_count) }

pub spec fn Debate.admits(self, tactic: Tactic, target: Size) -> Bool {
  target < proposal_count + @arguments.size
    and not (tactic is :bargain(unless) and unless == target)
}

pub fn Debate.add(edit self, argument: Argument) fails Refusal {
  claim succeeds == (old self).admits(argument.tactic, argument.target)
  claim @arguments == if succeeds { old @arguments + [argument] } else { old @arguments }

  if @refusal_for(argument) is some(reason) { fail reason }
  @arguments.push(argument)
}

pub fn Debate.remove_latest(edit self) {
  proved require not @arguments.is_empty()
  claim @arguments == (old @arguments)[..old @arguments.size - 1]

  _ = @arguments.pop()
}

pub fn Debate.refusal_for(self, argument: Argument) -> Refusal? {
  if argument.target >= @point_count() { return :no_such_point }

  // That would be a quarrel, which has a card of its own.
  if argument.tactic is :bargain(unless) and unless == argument.target {
    return :bargain_with_itself
  }

  none
}

// Who objects to whom, as the rules put it for each card. The claims below are in these terms, so
// this mustn't call `objects` or its helpers.
spec fn Debate.has_objection(self, from: Int, to: Int) -> Bool {
  any at, argument in @arguments {
    (from == proposal_count + at and to == argument.target)
      or (argument.tactic is :quarrel and from == argument.target and to == proposal_count + at)
      or (argument.tactic is :bargain(unless) and from == unless and to == proposal_count + at)
  }
}

// The point that objects to an argument from the moment it's played. Only these lead from an
// earlier point to a later one, so every circle runs through one.
fn Argument.weakness(self) -> Size? {
  match @tactic {
    :evidence => none
    :quarrel => @target
    :bargain(unless) => unless
  }
}

fn Debate.objects(self, from: Size, to: Size) -> Bool {
  claim result == @has_objection(from, to)

  (@argument_at(from) is some(attacker) and attacker.target == to)
    or (@argument_at(to) is some(attacked) and attacked.weakness() == from)
}

// Lists, for each point, the points that object to it.
fn Debate.objectors(self) -> List<List<Size>> {
  claim result.size == @point_count() and standing.is_well_formed(result)
  claim every to, against in result {
    every from in 0..@point_count() { against.has(from) == @has_objection(from, to) }
  }

  points = List.filled_by(@point_count(), point => Size(point))
  points.map(to => points.filter(from => @objects(from, to)))
}

spec fn Debate.is_played_against(self, point: Int) -> Bool {
  any argument in @arguments { argument.target == point }
}

// Each point of the circle has an objection from inside it, and no standing one from outside.
spec fn Debate.is_unanswered(self, circle: [Int], standings: [Standing]) -> Bool {
  every point in circle {
    0 <= point < standings.size
      and any other in circle { @has_objection(other, point) }
      and every other in 0..standings.size {
        if @has_objection(other, point) { circle.has(other) or standings[other] != :stands }
      }
  }
}

spec fn Debate.is_felled_from_outside(self, one: Int, other: Int, standings: [Standing]) -> Bool {
  any third in 0..standings.size {
    third != one
      and third != other
      and standings[third] == :stands
      and (@has_objection(third, one) or @has_objection(third, other))
  }
}

// Says how each point stands, beginning with the proposals.
pub fn Debate.standings(self) -> List<Standing> {
  claim result.size == proposal_count + @arguments.size

  // A point stands exactly when every objection to it has fallen.
  claim every point in 0..result.size {
    (result[point] == :stands) == every other in 0..result.size {
      if @has_objection(other, point) { result[other] == :fallen }
    }
  }

  // A point falls exactly when a standing one attacks it.
  claim every point in 0..result.size {
    (result[point] == :fallen)
      == any other in 0..result.size { @has_objection(other, point) and result[other] == :stands }
  }

  // A circle with no outside answer stays undecided.
  claim every circle: [Int] {
    if @is_unanswered(circle, result) {
      every point in circle { result[point] == :deadlocked }
    }
  }

  // Neither side wins a quarrel, unless something else that stands objects to one of them.
  claim every at, argument in @arguments {
    if argument.tactic is :quarrel
        and not @is_felled_from_outside(proposal_count + at, argument.target, result) {
      result[proposal_count + at] == :deadlocked and result[argument.target] == :deadlocked
    }
  }

  // A card that stands is never ignored.
  claim every at, argument in @arguments {
    if result[proposal_count + at] == :stands { result[argument.target] == :fallen }
  }

  // Nobody loses a proposal or a piece of evidence that no card was played against.
  claim every point in 0..result.size {
    if (point < proposal_count or @arguments[point - proposal_count].tactic is :evidence)
        and not @is_played_against(point) {
      result[point] == :stands
    }
  }

  // A bargain is kept: it stands only if the proposal that it names has fallen.
  claim every at, argument in @arguments {
    if argument.tactic is :bargain(unless) and result[proposal_count + at] == :stands {
      result[unless] == :fallen
    }
  }

  standings = standing.judge(@objectors())

  // A quarrel and its target are a circle of two.
  prove every at, argument in @arguments {
    if argument.tactic is :quarrel
        and not @is_felled_from_outside(proposal_count + at, argument.target, standings) {
      @is_unanswered([proposal_count + at, argument.target], standings)
    }
  }

  standings
}
