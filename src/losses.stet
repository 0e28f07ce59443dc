// What a dancer is told that a restating has cost them.
import json { Json }
import server/row_ids
import ./name { Name }

// `lost` has only the first, by copy and then by time.
pub data Losses is Json { lost_count: Int = 0, lost: List<Loss> = [] }
pub data Loss is Json { tour_id: Int, passage: Name }

// The name is from a piece, which is never deleted, so a repeat may always be shown it.
pub Loss is row_ids.Searchable { skip passage }

const max_listed = 100

// Adds what was lost in a copy that comes after all of those so far.
pub fn Losses.add(edit self, tour_id: Int, passages: [Name]) {
  @lost_count += passages.size
  @lost.append(passages.map(passage => Loss { tour_id, passage }))
  @lost.truncate(max_listed)
}

// Adds what was lost in other copies, whose ids may come between these.
pub fn Losses.merge(edit self, take other: Losses) {
  @lost_count += other.lost_count
  @lost.append(other.lost)
  @lost.sort_by(loss => loss.tour_id)
  @lost.truncate(max_listed)
}
