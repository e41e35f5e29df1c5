// A meeting from its start to its scores: the holder's moves, and who is told what of them.
part of village

fn Village.start(edit self, seat: Size) {
  if @sitting is not none { fail Refusal.already_meeting }
  if @villagers.size < min_villagers { fail Refusal.too_few }

  deal = Deal.draw(@villagers.size)
  var rng = random.new(Random.bytes(8).load_le64(0))
  game = Game {
    meeting: Meeting(deal, rng.below(@villagers.size)),
    names: @names(),
    agenda: lore.draw_agenda(edit rng),
  }

  @sitting = Sitting { game, turn: Turn { began: Clock.monotonic() } }
  @mail.milestones.push(:began(@keys()))
  @announce(
    "{@villagers[seat].name} calls the meeting to order. Your secret hopes are in brackets."
  )
  @announce(@game().round_heading())
  for viewer in 0..@villagers.size { @show_board(viewer) }
  @tell_turn_limit()
}

// Until the scores, this is all that may show a villager's hopes.
fn Village.show_board(edit self, seat: Size) fails nothing {
  // It looks at nobody else's.
  claim before Deal.hopes_of(_, owner) { owner == seat }

  // All that comes of it is one letter, to the connection in that seat.
  claim identical(self, Village { ..old self, mail: Mail { ..old @mail, letters: @mail.letters } })
  claim match @villagers[seat].presence() {
    some(:here(client)) => @mail.letters.size == old @mail.letters.size + 1
      and (old @mail.letters).is_prefix_of(@mail.letters)
      and @mail.letters[@mail.letters.size - 1].to == client
    some(:away(_, _)) | none => @mail == old @mail
  }

  game = @sitting?.game else panic("only a meeting has a board")
  @tell(seat, game.situation(seat))
}

fn Village.play(edit self, argument: Argument, own_words: Text?) {
  claim if succeeds { @is_a_play_after(old self, argument) } else { @is_same_turn_as(old self) }

  before = @game().meeting.debate.standings()
  words = own_words else lore.words_for(argument, @game().meeting.debate.arguments, @game().agenda)
  @game().meeting.play(argument)
  news = @game().latest_play(words, before)
  @turn().play_news_size = news.size
  @announce(news)
  @tell(argument.speaker, @game().prompt())
}

fn Village.undo(edit self, seat: Size) {
  claim if succeeds { @is_an_undo_after(old self) } else { @is_same_turn_as(old self) }

  var undone = copy @game()
  undone.meeting.undo(seat)
  news = undone.latest_undo(@game().meeting.debate.standings())
  @pace_undo(@turn().play_news_size + news.size)
  @game() = undone
  @announce(news)
  @tell(seat, @game().prompt())
}

fn Village.pace_undo(edit self, news_size: Int) fails Refusal {
  has_room = @undo_allowance.try_spend(news_size, Clock.monotonic())

  // A slip can always be mended, whatever the earlier speakers did.
  if not has_room and @turn().has_undone { fail Refusal.undoing_too_fast }
  @turn().has_undone = true
}

fn Village.pass(edit self, seat: Size, next: Size?) {
  claim if succeeds { @is_a_turn_after(old self) } else { @is_same_turn_as(old self) }
  claim if succeeds and next is some(chosen) and @sitting?.game is some(game) {
    game.meeting.stick.holder() == chosen
  }

  claim if old @sitting?.game is some(game)
      and seat == game.meeting.stick.holder()
      and next is some(chosen)
      and game.meeting.stick.is_open_to(chosen) {
    succeeds
  }

  // Only the end of a meeting gives results, which are for the keys of just those who sat in it.
  claim if succeeds and @sitting is none {
    @mail.milestones.last() is some(:ended(results))
      and @mail.milestones == old @mail.milestones + [:ended(results)]
      and results.village == @name
      and every key: Text {
        results.keys.has(key) == any villager in old @villagers { villager.key() == key }
      }
  } else {
    @mail.milestones == old @mail.milestones
  }

  @game().meeting.pass(seat, next)
  if @game().meeting.phase is :over {
    Sitting { game, .. } = @sitting.take() else panic("there was a meeting to pass in")
    @close_meeting(game)
  } else {
    @begin_next_turn(seat)
  }
}

fn Village.begin_next_turn(edit self, last_holder: Size) {
  @turn() = Turn { began: Clock.monotonic() }
  game = @game()
  @announce("{game.names[last_holder]} hands the stick to {game.holder_name()}.")
  if game.meeting.stick.heard.size == 1 { @announce(game.round_heading()) }
  @show_board(game.meeting.stick.holder())
  @tell_turn_limit()
}

fn Village.tell_turn_limit(edit self) {
  @tell(@game().meeting.stick.holder(), "> You have {@time_limits.turn}.")
}

// Gives the results of a game that's over, and frees the seats of those who left during it.
fn Village.close_meeting(edit self, game: Game) {
  proved require @sitting is none and game.meeting.phase is :over

  text = game.results(titles(@villagers))
  @last_meeting_ended = Clock.monotonic()
  results = Results { village: @name, keys: @keys(), ended: @last_meeting_ended, text }
  @mail.milestones.push(:ended(results))
  @announce("{game.holder_name()} lays down the stick.\n{text} To meet again, type: start")
  @free_empty_seats()
}
