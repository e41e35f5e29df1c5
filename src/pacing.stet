// The three limits on how fast a village makes news. Without them, one player could overflow the
// others' outboxes, and so disconnect them.
import rate_limit { Bucket, BucketLimit }
import ./refusal { Refusal }
import ./stick { max_villagers }

// How much one person may `say`.
pub type Breath { lines: Bucket }

const chat_limit = BucketLimit { n: 1, per: 1s, burst: 10 }

pub fn Breath.new(now: MonotonicTime) -> Breath { Breath { lines: Bucket.full(chat_limit, now) } }

pub fn Breath.spend(edit self, now: MonotonicTime) fails Refusal {
  if @lines.try_take(chat_limit, now) is not :allowed { fail Refusal.out_of_breath }
}

// How many comings and goings a village announces.
pub type Door {
  announcements: Bucket,
  pub readonly has_untold_news: Bool = false,  // whether someone came or went unannounced
}

// A whole table can arrive and leave within this.
const door_limit = BucketLimit { n: 1, per: 1s, burst: 2 * max_villagers }

pub fn Door.new(now: MonotonicTime) -> Door { Door { announcements: Bucket.full(door_limit, now) } }

// Counts a coming or going, and returns whether it may be announced.
pub fn Door.try_announce(edit self, now: MonotonicTime) -> Bool {
  is_allowed = @announcements.try_take(door_limit, now) is :allowed
  if not is_allowed { @has_untold_news = true }
  is_allowed
}

pub fn Door.note_summary(edit self) { @has_untold_news = false }

// How much a village announces about cards that are played and taken back. This counts bytes, so
// that it holds back a flood of long speeches, and not a player who tries one card after another.
pub type UndoAllowance { bytes: Bucket }

const undo_limit = BucketLimit { n: 1 << 10, per: 1s, burst: 6 << 10 }

pub fn UndoAllowance.new(now: MonotonicTime) -> UndoAllowance {
  UndoAllowance { bytes: Bucket.full(undo_limit, now) }
}

// Counts the news of a play and its undo, if there's room for it, and returns whether there was.
pub fn UndoAllowance.try_spend(edit self, news_size: Int, now: MonotonicTime) -> Bool {
  decision = @bytes.try_take_many(undo_limit, now, news_size) catch _ {
    panic("a play and its undo are told in under 2 KB")
  }

  decision is :allowed
}
