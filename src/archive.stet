// The results of the latest meetings, for players who come back after the end.
import shared_state { Table, Visitor }

const max_meetings = 1000

// What the table saw when a meeting ended, and the keys of those who sat in it.
pub data Results { village: Text, keys: List<Text>, ended: MonotonicTime, text: Text }

// What the archive has to hear of a meeting.
pub type Milestone = began(keys: List<Text>) | ended(Results)

// Meetings are numbered as they end.
pub type Archive {
  meetings: Table<Int, Results> = Table(),
  numbers_by_key: Table<Text, Int> = Table(),
  meetings_seen: Int = 0,
}
  claim @has_no_stray_key()

// Whether each key leads only to a meeting that it sat in.
spec fn Archive.has_no_stray_key(self) -> Bool {
  every key: Text {
    if @numbers_by_key.get(key) is some(number) {
      number <= @meetings_seen and @meetings.get(number) is some(results) and results.keys.has(key)
    }
  }
}

pub fn Archive.new() -> Archive { Archive {} }

pub fn Archive.visit_tables(edit self, edit visitor: Visitor) {
  @meetings.visit(edit visitor)
  @numbers_by_key.visit(edit visitor)
}

pub fn Archive.note(edit self, milestone: Milestone) {
  match milestone {
    :began(keys) => @withdraw(keys)
    :ended(results) => @add(results)
  }
}

fn Archive.add(edit self, results: Results) {
  @meetings_seen += 1
  @meetings.put(@meetings_seen, results)
  for key in results.keys {
    invariant @has_no_stray_key()

    @numbers_by_key.put(key, @meetings_seen)
  }

  if @meetings_seen > max_meetings { @remove(@meetings_seen - max_meetings) }
}

fn Archive.remove(edit self, number: Int) {
  keys = @meetings.at(number).keys
  for at, key in keys {
    invariant @has_no_stray_key()
    invariant every done in keys[..at] { @numbers_by_key.get(done) != number }

    if @numbers_by_key.get(key) == number { @numbers_by_key.remove(key) }
  }

  @meetings.remove(number)
}

// These keys have gone into another meeting, so they show nothing until that one ends.
fn Archive.withdraw(edit self, keys: [Text]) {
  for key in keys { @numbers_by_key.remove(key) }
}

// Returns the results of this key's latest meeting, if that ended here less than `keep` ago.
pub fn Archive.find(
  self,
  village: Str,
  key: Str,
  now: MonotonicTime,
  keep: Duration,
) -> read Results? {
  claim if result is some(shown) {
    shown.keys.has(key) and shown.village == village and now - shown.ended < keep
  }

  results = @meetings.at(try @numbers_by_key.get(key))
  if results.village == village and now - results.ended < keep { results } else { none }
}
