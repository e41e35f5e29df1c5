// What a village remembers of the turn that's under way. Each turn begins with a new one.

pub data Turn {
  began: MonotonicTime,
  first_quit: MonotonicTime? = none,  // by the holder
  play_news_size: Size = 0,           // for the latest card
  has_undone: Bool = false,
}

// If each quit began the stand-in's wait again, a holder could keep the stick by coming and going.
pub fn Turn.note_quit(edit self, now: MonotonicTime) {
  if @first_quit is none { @first_quit = now }
}

// Has the turn's clocks go on from where they were, after they stood still for this long.
pub fn Turn.resume_after(edit self, pause: Duration) {
  @began += pause
  @first_quit = @first_quit.map(time => time + pause)
}
