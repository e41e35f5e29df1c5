// What a village has to tell its players and the archive. It waits here until the server passes it
// on, at the end of the same change.
import ./archive { Milestone }

// Identifies one connection, and is never reused.
pub type ClientId = distinct Int

// Lines for one client, without the last line's ending.
pub data Letter { to: ClientId, text: Text }

pub data Mail { letters: List<Letter> = [], milestones: List<Milestone> = [] }
