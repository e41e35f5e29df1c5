// The speaking stick: who holds it, and who may have it next. Seats are numbered from 0.
import ./refusal { Refusal }

pub const min_villagers = 4
pub const max_villagers = 8

pub type Headcount = Int where min_villagers <= it <= max_villagers

pub type Stick {
  pub readonly headcount: Headcount,
  pub readonly past_rounds: List<List<Size>> = [],
  pub readonly heard: List<Size>,  // who has had it this round, in order, ending with the holder
}
  claim 1 <= @heard.size <= @headcount
  claim every seat in @heard { seat < @headcount }

  // Nobody holds the stick twice in a round.
  claim @heard.all_distinct(seat => seat)

  // Everyone held it exactly once in each round that's over.
  claim every round in @past_rounds { is_whole_round(round, @headcount) }
  claim if @heard.size == @headcount { is_whole_round(@heard, @headcount) }

spec fn is_whole_round(holders: [Size], headcount: Int) -> Bool {
  holders.size == headcount
    and holders.all_distinct(seat => seat)
    and every seat in 0..headcount { holders.has(seat) }
}

pub fn Stick.new(headcount: Headcount, opener: Size) -> Stick {
  require opener < headcount
  claim result.headcount == headcount and result.past_rounds.is_empty() and result.heard == [opener]

  Stick { headcount, heard: [opener] }
}

pub fn Stick.holder(self) -> Size {
  claim @heard.last() == result

  @heard[@heard.size - 1]
}

// Rounds are numbered from 1.
pub fn Stick.round(self) -> Int { @past_rounds.size + 1 }

pub fn Stick.is_closing_round(self) -> Bool { @heard.size == @headcount }

// Who may be heard next, as the rules put it. Claims use this, so it mustn't call `can_go_to`.
pub spec fn Stick.is_open_to(self, seat: Int) -> Bool {
  0 <= seat < @headcount
    and @heard.last() != seat
    and (@heard.size == @headcount or every earlier in @heard { earlier != seat })
}

fn Stick.can_go_to(self, seat: Size) -> Bool {
  claim result == @is_open_to(seat)

  seat < @headcount and if @is_closing_round() { seat != @holder() } else { not @heard.has(seat) }
}

pub fn Stick.candidates(self) -> List<Size> {
  claim every seat in result { @is_open_to(seat) }
  claim every seat in 0..@headcount {
    if @is_open_to(seat) { result.has(seat) }
  }

  claim result.size == @headcount - if @heard.size == @headcount { 1 } else { @heard.size }

  // The stick never gets stuck.
  claim result.size >= 1

  seats = List.filled_by(@headcount, seat => Size(seat))
  open = seats.filter(seat => @can_go_to(seat))

  // Each seat is either open or barred, and not both, so together they make up the headcount.
  spec barred = if @is_closing_round() { @heard[@heard.size - 1..] } else { @heard[..] }
  proof pigeonhole_in_range(open + barred, seat => seat, 0, @headcount)
  proof pigeonhole(seats, seat => seat, open + barred)
  open
}

pub fn Stick.hand_to(edit self, seat: Size) fails Refusal {
  claim succeeds == (old self).is_open_to(seat)
  claim if succeeds { @holder() == seat } else { identical(self, old self) }

  // The record of who held it is never rewritten.
  claim if succeeds {
    if old @heard.size == @headcount {
      @past_rounds == old @past_rounds + [old @heard] and @heard == [seat]
    } else {
      @past_rounds == old @past_rounds and @heard == old @heard + [seat]
    }
  }

  if seat == @holder() { fail Refusal.keeping_stick }
  if not @can_go_to(seat) { fail Refusal.already_heard }
  if @is_closing_round() { @past_rounds.push(replace(edit @heard, [])) }
  @heard.push(seat)
  proof pigeonhole_in_range(@heard, each => each, 0, @headcount)
}
