// Who sits in one seat of a village: a person or a computer.
import sha256
import ./mail { ClientId }
import ./pacing { Breath }

pub type Departure = quit | cut_off

// Someone who leaves during a meeting keeps their seat until it ends. If they quit, a computer
// stands in for them meanwhile.
pub type Presence = here(ClientId) | away(since: MonotonicTime, how: Departure)

pub data Person { key: Text, presence: Presence, breath: Breath, last_line: MonotonicTime }

pub type Player = person(Person) | computer

pub data Villager { name: Text, player: Player }

// Claims read a seat through these two, which are none for a computer.
pub spec fn Villager.key(self) -> Text? {
  if @player is :person(person) { person.key } else { none }
}

pub spec fn Villager.presence(self) -> Presence? {
  if @player is :person(person) { person.presence } else { none }
}

pub fn Villager.person(self) -> edit Person {
  if edit @player is :person(person) { person } else { panic("only a person types, comes or goes") }
}

pub fn Villager.has_key(self, key: Str) -> Bool {
  @player is :person(person) and sha256.constant_time_eq(person.key, key)
}

// Returns the connection that's in this seat, if there is one.
pub fn Villager.client(self) -> ClientId? {
  if @player is :person(person) and person.presence is :here(client) { client } else { none }
}

// Returns none for a computer, and for a person who's here.
pub fn Villager.time_away(self, now: MonotonicTime) -> Duration? {
  if @player is :person(person) and person.presence is :away(since, _) { now - since } else { none }
}

pub fn Villager.is_away(self) -> Bool {
  @player is :person(person) and person.presence is :away(_, _)
}

pub fn Villager.has_stand_in(self) -> Bool {
  @player is :person(person) and person.presence is :away(_, :quit)
}

pub fn Villager.is_played_by_computer(self) -> Bool { @player is :computer or @has_stand_in() }

pub fn Villager.title(self) -> Text {
  if @player is :computer { "{@name} (computer)" } else { @name }
}
