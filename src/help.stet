// What the server tells a newcomer.

pub const welcome = """
  Welcome to Who Holds the Stick.
  One person can play, by inviting computer villagers.
  Take a seat with `join NAME`, or type `rules` or `help`.
  """

pub const commands = """
  join NAME [VILLAGE]      take a seat, in Greenhollow or a village that you name
  rejoin VILLAGE KEY       return to your seat after quitting or being cut off
  invite [NAME]            seat a computer villager, between meetings
  dismiss NAME             send a computer away, between meetings
  start                    open the meeting, once four to eight are seated
  board                    see the debate, your hopes and your cards
  who                      see who has been heard, and what cards they hold
  say WORDS                plead, promise or lie, at any time
  quit                     leave, and in a meeting have a computer stand in for you
  rules, help
  While you hold the stick:
  play evidence A          object to a proposal (A-D) or an argument (1, 2, ...)
  play quarrel 2           object to something that objects right back
  play bargain A unless B  object to A, unless proposal B stands
                           (add your own words after any play, if you like)
  undo                     take back the card that you played in this turn
  pass NAME                end your turn, and choose who is heard next
  """

pub const rules = """
  The village has four proposals to settle. You secretly hope that two will stand,
  one will fall and one will end in deadlock. Nobody else wants quite what you do.
  Your hopes are worth 7, 6, 5 and 3 points, in a secret order that's drawn for you
  alone. So a deadlock may be worth 7 to you and 3 to your neighbour.

  There are four rounds, and everyone holds the stick once in each. The holder may
  play one card against a proposal or an earlier argument, and then hands the stick
  to someone who hasn't had it this round. The last to speak picks anyone else to
  open the next round.

  Until the stick moves on, you may `undo` your play. The card returns to your hand,
  and you may play any card, or none. Once you pass or run out of time, it's final.

  A proposal or an argument stands when every objection to it has fallen, and falls
  when a standing one attacks it. A circle with no outside answer is deadlocked.

  You have five cards for the whole meeting:
    3 evidence  A plain objection, which stands until someone answers it.
    1 quarrel   Its target objects back, so they're deadlocked until one is felled.
    1 bargain   A proposal of your choice objects to it, so it only stands if that
                proposal falls. Take a rival's favourite hostage to protect yours.

  Each hope that has come true at the end scores its points, and the most points
  win. A tie goes to whoever spoke earlier in the last round. So work out who your
  friends are, and save the last word for them.

  A meeting needs four villagers, so `invite` computers if you're short. A computer
  knows only its own hopes. It plays the card that helps it most right now, if any
  does, and passes to whoever's cards have helped it least. If you `quit` a meeting,
  one stands in with your hopes and cards until you `rejoin`. If you're only cut
  off, nobody spends your cards.
  """
