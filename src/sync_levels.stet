// What a sync tells a handheld about its levels, leaving out what it already holds.
import codec
import format
import json { Json }
import sha256
import time { Date }
import server/members { Members }
import ./layout { Layout }
import ./level_routes { Summary, summary }
import ./ranking_routes { Ghost, Place, standing }
import ./state { State }
import ./week_routes { week }

// A level that a handheld wants kept fresh, with the revision and the ghost's tag that it has.
pub data Held is Json { id: Text, revision: Int? = none, tag: Text? = none }

pub type HeldLevels = List<Held>
  where it.size <= 100, "must be at most 100",
    Set.of(it.map(held => held.id)).size == it.size, "must all be different"

// A tag is made from the path alone. A run's id would let anyone test a guess at its buttons, and
// a player can have two runs with the same frames and time of upload, but different paths.
pub fn tag_of(path: [(Int, Int)]) -> Text { codec.hex(sha256.sha256(json.encode(path))[..16]) }

// `path` is none if the handheld has it. If it's held back for a later sync, so is `tag`.
pub data TaggedGhost { rival: Place, path: List<(Int, Int)>?, tag: Text? }
pub TaggedGhost is Json { writes_null = true }

// `room` is how many more points of path the reply may carry.
fn tagged(take ghost: Ghost, held_tag: Text?, room: Int) -> TaggedGhost {
  Ghost { rival, path } = take ghost
  tag = tag_of(path)
  if held_tag == tag { return TaggedGhost { rival, path: none, tag } }
  if path.size > room { return TaggedGhost { rival, path: none, tag: none } }
  TaggedGhost { rival, path, tag }
}

// A level and the player's standing in it. `layout` is none if the handheld has it.
pub data Entry {
  level: format.Flat<Summary>,
  layout: Layout?,
  runs_to_retry: Int,
  best: Place?,
  ghost: TaggedGhost?,
}

pub Entry is Json { writes_null = true }

fn Entry.points(self) -> Int { @ghost?.path?.size else 0 }
fn Entry.is_held_back(self) -> Bool { @ghost is some(ghost) and ghost.tag is none }

fn entry(state: State, players: Members, player: Str, held: Held, room: Int) -> Entry {
  level = state.level(held.id)
  fresh = standing(state, players, held.id, player)
  Entry {
    level: format.Flat { value: summary(players, held.id, level) },
    layout: if held.revision == level.revision { none } else { level.layout },
    runs_to_retry: fresh.runs_to_retry,
    best: fresh.best,
    ghost: fresh.ghost.map(ghost => tagged(ghost, held.tag, room)),
  }
}

pub data Changes is Json { picks: List<Text>, missing: List<Text>, levels: List<Entry>, more: Bool }

// Handhelds have little memory.
const max_points = 50_000

pub fn changes(state: State, players: Members, player: Str, sent: [Held], monday: Date) -> Changes {
  picks = week(state, players, monday).levels.map(level => level.id)
  missing = sent.filter(held => not state.levels.has(held.id)).map(held => held.id)
  wanted = sent.filter(held => state.levels.has(held.id))
    + picks.filter(id => not sent.any(held => held.id == id)).map(id => Held { id })

  var levels = List<Entry>(), room = max_points
  for held in wanted {
    next = entry(state, players, player, held, room)
    room -= next.points()
    levels.push(next)
  }

  more = levels.any(shown => shown.is_held_back())
  Changes { picks, missing, levels, more }
}
