// What all connections share: the villages, their latest results, and an outbox for each client. A
// change runs on a draft, so a command that's refused or panics leaves no trace.
import shared_state { KeyQueue, SharedState, Table, Tx, Visitor }
import tasks
import ./archive { Archive }
import ./command { Command }
import ./help
import ./mail { ClientId }
import ./refusal { Refusal }
import ./village { TimeLimits, Village }
import ./villager { Departure }

pub const max_outbox_size = 64 << 10  // A client that falls further behind is disconnected.
const max_empty_meetings = 1000
const output_added = tasks.Notify.new()
const wrong_key = "! No seat is being kept for that key."
pub const too_silent = "! You were silent for too long."

pub shared port Shared = SharedState<State>

// What a client has yet to be sent. If `is_last` is set, its connection ends after that.
pub data Outbox { text: Text = "", is_last: Bool = false }

type Client { village: Text? = none, outbox: Outbox = Outbox {} }

// Someone is connected to each village but those in `empty_meetings`. So the listener's limit on
// connections, with `max_empty_meetings`, bounds both tables.
pub type State {
  time_limits: TimeLimits,
  clients: Table<ClientId, Client> = Table(),
  villages: Table<Text, Village> = Table(),
  empty_meetings: KeyQueue<Text> = KeyQueue(),  // beginning with the one that's been empty longest
  archive: Archive = Archive(),
  clients_seen: Int = 0,
}

fn State.visit_tables(edit self, edit visitor: Visitor) {
  @clients.visit(edit visitor)
  @villages.visit(edit visitor)
  @empty_meetings.visit(edit visitor)
  @archive.visit_tables(edit visitor)
}

pub fn new(time_limits: TimeLimits) -> SharedState<State> {
  shared_state.new(State { time_limits }, State.visit_tables)
}

// Wakes when something is added to this client's outbox.
pub fn output_signal(client: ClientId) -> tasks.Notify { output_added.derive(Int(client)) }

pub fn State.connect(edit self, edit tx: Tx) -> ClientId {
  @clients_seen += 1
  client = ClientId(@clients_seen)
  @clients.put(client, Client {})
  @tell(edit tx, client, help.welcome)
  client
}

// This runs as a cleanup, which may be repeated, so the client may be gone already.
pub fn State.disconnect(edit self, edit tx: Tx, client: ClientId) {
  @leave_village(edit tx, client, :cut_off)
  @clients.remove(client)
}

fn State.leave_village(edit self, edit tx: Tx, client: ClientId, how: Departure) {
  home = @home_of(client) else return
  @clients.at_to_edit(client).village = none
  @villages.at_to_edit(home).leave(client, how)
  @deliver_mail(edit tx, home)
  if @villages.at(home).is_abandoned(Clock.monotonic()) { return @forget(home) }
  if @villages.at(home).is_deserted() { @empty_meetings.push_back(home) }
  if @empty_meetings.size() > max_empty_meetings and @empty_meetings.first() is some(oldest) {
    if not @villages.at(oldest).is_deserted() { panic("a return takes a meeting off the queue") }
    @forget(oldest)
  }
}

fn State.forget(edit self, home: Str) {
  // A village is never forgotten while somebody is connected to it.
  proved require @villages.get(home) is some(village) and village.is_deserted()

  @villages.remove(home)
  @empty_meetings.remove(home)
}

pub fn State.run(edit self, edit tx: Tx, client: ClientId, order: Command) fails Refusal {
  // Once a connection has been sent away, for any reason, nothing that it sent affects anyone.
  claim if (old @clients).get(client) is some(sender) and sender.outbox.is_last {
    identical(self, old self)
  }

  // Its task may have read this line before it saw its last message.
  if @clients.at(client).outbox.is_last { return }

  match order {
    :blank => {}
    :help => @tell(edit tx, client, help.commands)
    :rules => @tell(edit tx, client, help.rules)
    :quit => {
      @send_away(edit tx, client, "Farewell.")
      @leave_village(edit tx, client, :quit)
    }
    :join(name, home) => {
      if @is_seated(client) { fail Refusal.already_seated }
      @villages.get_or_insert(home, Village(home, @time_limits)).join(client, name)
      @clients.at_to_edit(client).village = home
    }
    :rejoin(home, key) => @rejoin(edit tx, client, home, key)
    :act(action) => {
      home = @home_of(client) else fail Refusal.not_seated
      @villages.at_to_edit(home).act(client, action)
    }
  }

  @note_line(client)
  if @home_of(client) is some(home) { @deliver_mail(edit tx, home) }
}

// Answers a line that couldn't be read, or that `run` refused.
pub fn State.refuse(edit self, edit tx: Tx, client: ClientId, reason: Refusal) {
  claim if (old @clients).get(client) is some(sender) and sender.outbox.is_last {
    identical(self, old self)
  }

  if @clients.at(client).outbox.is_last { return }
  @note_line(client)
  @tell(edit tx, client, "! {reason.message}")
}

fn State.note_line(edit self, client: ClientId) {
  home = @home_of(client) else return
  @villages.at_to_edit(home).note_line(client, Clock.monotonic())
}

fn State.rejoin(edit self, edit tx: Tx, client: ClientId, home: Str, key: Str) {
  if @is_seated(client) { fail Refusal.already_seated }
  if @archive.find(home, key, Clock.monotonic(), @time_limits.keep) is some(results) {
    @tell(edit tx, client, results.text)
  }

  edit place = @villages.get_to_edit(home) else return @send_away(edit tx, client, wrong_key)
  match place.rejoin(client, key, Clock.monotonic()) {
    :wrong_key => return @send_away(edit tx, client, wrong_key)
    :resumed => @empty_meetings.remove(home)
    :took_over(previous) => {
      @clients.at_to_edit(previous).village = none
      @send_away(edit tx, previous, "You have rejoined from somewhere else.")
    }
  }

  @clients.at_to_edit(client).village = home
}

pub fn State.villages_to_tick(self, now: MonotonicTime) -> List<Text> {
  @villages.keys_where((_, each) => each.needs_tick(now))
}

// The village may have moved on, or been forgotten, since it was found to need this.
pub fn State.tick(edit self, edit tx: Tx, home: Str) {
  if not @villages.has(home) { return }
  now = Clock.monotonic()
  if @villages.at(home).is_abandoned(now) { return @forget(home) }
  @villages.at_to_edit(home).tick(now)
  @deliver_mail(edit tx, home)

  // Their seats are freed now, since a client that reads slowly can put off its connection's end.
  idlers = @villages.at(home).idlers(now)
  for client in idlers { @send_away(edit tx, client, too_silent) }
  for client in idlers { @leave_village(edit tx, client, :cut_off) }
}

fn State.home_of(self, client: ClientId) -> Text? { @clients.get(client)?.village }

pub fn State.is_seated(self, client: ClientId) -> Bool { @home_of(client) is not none }

fn State.deliver_mail(edit self, edit tx: Tx, home: Str) {
  mail = @villages.at_to_edit(home).take_mail()
  for letter in mail.letters { @tell(edit tx, letter.to, letter.text) }
  for milestone in mail.milestones { @archive.note(milestone) }
}

fn State.tell(edit self, edit tx: Tx, client: ClientId, text: Str) {
  edit outbox = @clients.at_to_edit(client).outbox
  if outbox.is_last { return }
  outbox.is_last = outbox.text.size + text.size > max_outbox_size
  outbox.text.add(if outbox.is_last { "! You fell too far behind." } else { text })
  outbox.text.add("\n")
  tx.wake_all(output_signal(client))
}

// Ends a client's connection after one last message.
fn State.send_away(edit self, edit tx: Tx, client: ClientId, text: Str) {
  @tell(edit tx, client, text)
  @clients.at_to_edit(client).outbox.is_last = true
}

pub fn State.has_output(self, client: ClientId) -> Bool { @clients.at(client).outbox.text != "" }

pub fn State.take_outbox(edit self, client: ClientId) -> Outbox {
  edit outbox = @clients.at_to_edit(client).outbox
  Outbox { text: replace(edit outbox.text, ""), is_last: outbox.is_last }
}
