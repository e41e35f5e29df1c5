// One village: who has a seat there, and who is told what.
import ./refusal { Refusal }
import ./stick { max_villagers }

// Identifies one connection, and is never reused.
pub type ClientId = distinct Int

// Lines for one client, without the last line's ending.
pub data Letter { to: ClientId, text: Text }

type Villager { name: Text, client: ClientId }

pub type Village { name: Text, villagers: List<Villager> = [], mail: List<Letter> = [] }

pub fn Village.new(name: Str) -> Village { Village { name } }

pub fn Village.is_deserted(self) -> Bool { @villagers.is_empty() }

// Returns what the village has said since the last call.
pub fn Village.take_mail(edit self) -> List<Letter> { replace(edit @mail, []) }

pub fn Village.join(edit self, client: ClientId, name: Str) {
  if @names().has(name) { fail Refusal.name_taken }
  if @villagers.size >= max_villagers { fail Refusal.village_full }
  @villagers.push(Villager { name, client })
  @announce("{name} joins {@name}. Here now: {@names().join(", ")}.")
}

pub fn Village.leave(edit self, client: ClientId) {
  villager = @villagers.remove(@seat_of(client))
  @announce("{villager.name} leaves.")
}

fn Village.names(self) -> List<Text> { @villagers.map(villager => villager.name) }

fn Village.seat_of(self, client: ClientId) -> Size {
  @villagers.find_where(villager => villager.client == client)
    else panic("a client is only sent to the village where it has a seat")
}

fn Village.tell(edit self, seat: Size, text: Str) {
  @mail.push(Letter { to: @villagers[seat].client, text })
}

fn Village.announce(edit self, text: Str) {
  for seat in 0..@villagers.size { @tell(seat, text) }
}
