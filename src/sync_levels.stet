// What a sync tells a handheld about its levels, leaving out what it already holds.
import format
import json { Json }
import time { Date }
import server/members { Members }
import ./hashing { short_hash }
import ./layout { Layout }
import ./layout_match { compare_layout }
import ./level_routes { is_up_to_date, Summary, summary }
import ./ranking_routes { Leader, Place, ranking_head, Rival, ShownRun, standing }
import ./state { Level, State }
import ./week_routes { week }

// A level that a handheld wants kept fresh, with the revision and the tags that it has.
pub data Held is Json {
  id: Text,
  revision: Int? = none,
  layout_tag: Text? = none,
  tag: Text? = none,     // the ghost's
  leader: Bool = false,  // whether it wants the leader too
  leader_tag: Text? = none,
}

pub type HeldLevels = List<Held>
  where it.size <= 100, "must be at most 100",
    Set.of(it.map(held => held.id)).size == it.size, "must all be different"

// A tag is made from the path alone. A run's id would let anyone test a guess at its buttons, and
// a player can have two runs with the same frames and time of upload, but different paths.
pub fn tag_of(path: [(Int, Int)]) -> Text { short_hash(json.encode(path)) }

// A ghost or a leader in a sync. `path` is none if the handheld has it. If it's held back for a
// later sync, so is `tag`.
pub data TaggedRun<Role> { role: format.Flat<Role>, path: List<(Int, Int)>?, tag: Text? }
pub TaggedRun<Role: Json> is Json { writes_null = true }

// `room` is how many more points of path the reply may carry.
fn tagged<Role>(take fresh: ShownRun<Role>?, held_tag: Text?, room: Int) -> TaggedRun<Role>? {
  ShownRun { role, path } = try take fresh
  tag = tag_of(path)
  if held_tag == tag { return TaggedRun { role, path: none, tag } }
  if path.size > room { return TaggedRun { role, path: none, tag: none } }
  TaggedRun { role, path, tag }
}

fn points_in<Role>(sent: TaggedRun<Role>?) -> Int {
  claim result == if sent is some(given) and given.path is some(path) { path.size } else { 0 }

  sent?.path?.size else 0
}

fn is_held_back<Role>(sent: TaggedRun<Role>?) -> Bool { sent is some(given) and given.tag is none }

// A level and the player's standing in it. `layout` and its tag are none if the handheld has it.
// `leader` is left out unless it was asked for, and is null if the level has none.
pub data Entry {
  level: format.Flat<Summary>,
  layout: Layout?,
  layout_tag: Text?,
  runs_to_retry: Int,
  best: Place?,
  ghost: TaggedRun<Rival>?,
  leader: TaggedRun<Leader>??,
}

pub Entry is Json { writes_null = true }

fn Entry.points(self) -> Int {
  claim result
    == (@ghost?.path?.size else 0)
      + if @leader is some(some(leader)) { leader.path?.size else 0 } else { 0 }

  points_in(@ghost) + if @leader is some(leader) { points_in(leader) } else { 0 }
}

fn Entry.is_held_back(self) -> Bool {
  is_held_back(@ghost) or (@leader is some(leader) and is_held_back(leader))
}

// Whether an entry has what fresh reads would show. It may leave out only what the handheld says
// that it has, or a path that's marked as held back.
spec fn is_fresh(state: State, players: Members, player: Str, held: Held, shown: Entry) -> Bool {
  state.levels.row(held.id) is some(level)
    and shown.level.value.id == held.id
    and is_up_to_date(state, shown.level.value)
    and has_fresh_layout(level, held, shown)
    and standing(state, players, held.id, player) returns fresh
    and shown.runs_to_retry == fresh.runs_to_retry
    and shown.best == fresh.best
    and is_same_run(shown.ghost, fresh.ghost, held.tag)
    and has_fresh_leader(state, players, held, shown)
}

// Whether an entry has the layout and its tag, unless the handheld has that layout.
spec fn has_fresh_layout(level: Level, held: Held, shown: Entry) -> Bool {
  is_held = match held.layout_tag {
    some(sent) => level.layout.tag() returns _ and sent == level.layout.tag()
    none => held.revision == level.revision
  }

  if is_held { return shown.layout is none and shown.layout_tag is none }
  shown.layout == some(level.layout)
    and level.layout.tag() returns _
    and shown.layout_tag == level.layout.tag()
}

// Whether an entry has the leader if it was asked for, and otherwise lacks the field.
spec fn has_fresh_leader(state: State, players: Members, held: Held, shown: Entry) -> Bool {
  given = shown.leader else return not held.leader
  held.leader
    and ranking_head(state, players, held.id) returns fresh
    and is_same_run(given, fresh.leader, held.leader_tag)
}

spec fn is_same_run<Role: Equal>(
  given: TaggedRun<Role>?,
  fresh: ShownRun<Role>?,
  held_tag: Text?,
) -> Bool {
  ShownRun { role, path } = fresh else return given is none
  given is some(sent)
    and sent.role.value == role.value
    and tag_of(path) returns _
    and if held_tag == tag_of(path) {
      sent.tag == held_tag and sent.path is none
    } else {
      (sent.tag == tag_of(path) and sent.path == some(path))
        or (sent.tag is none and sent.path is none)
    }
}

pub fn entry(state: State, players: Members, player: Str, held: Held, room: Int) -> Entry {
  claim succeeds == state.levels.has(held.id)
  claim if succeeds { is_fresh(state, players, player, held, result) }
  claim if succeeds { result.points() <= max(room, 0) }

  // A path is held back only if there's no room for it, and an empty reply has room for any.
  claim if succeeds and is_held_back(result.ghost) {
    standing(state, players, held.id, player).ghost is some(ghost)
      and room < ghost.path.size <= 18_001
  }

  claim if succeeds and result.leader is some(sent) and is_held_back(sent) {
    ranking_head(state, players, held.id).leader is some(leader)
      and room - points_in(result.ghost) < leader.path.size <= 18_001
  }

  level = state.level(held.id)
  (layout, layout_tag) = layout_if_lacking(level, held)
  fresh = standing(state, players, held.id, player)

  // The ghost has the first call on the room.
  ghost = tagged(fresh.ghost, held.tag, room)
  leader = leader_if_wanted(state, players, held, room - points_in(ghost))

  Entry {
    level: format.Flat { value: summary(players, held.id, level) },
    layout,
    layout_tag,
    runs_to_retry: fresh.runs_to_retry,
    best: fresh.best,
    ghost,
    leader,
  }
}

fn layout_if_lacking(level: Level, held: Held) -> (Layout?, Text?) {
  match compare_layout(level, held.layout_tag, held.revision) {
    :same => (none, none)
    :different | :unstated => (level.layout, level.layout.tag())
  }
}

fn leader_if_wanted(state: State, players: Members, held: Held, room: Int) -> TaggedRun<Leader>?? {
  if not held.leader { return none }
  some(tagged(ranking_head(state, players, held.id).leader, held.leader_tag, room))
}

pub data Changes is Json { picks: List<Text>, missing: List<Text>, levels: List<Entry>, more: Bool }

// Handhelds have little memory.
const max_points = 50_000

// The levels that get an entry. The handheld is taken to have nothing of a pick that it didn't
// send, and not to want its leader.
fn wanted_levels(state: State, sent: [Held], picks: [Text]) -> List<Held> {
  claim every held in sent {
    if state.levels.has(held.id) { result.has(held) }
  }

  claim every id in picks { sent.any(held => held.id == id) or result.has(Held { id }) }
  claim every held in result {
    sent.has(held)
      or (held.revision is none
        and held.layout_tag is none
        and held.tag is none
        and not held.leader
        and picks.has(held.id))
  }

  sent.filter(held => state.levels.has(held.id))
    + picks.filter(id => not sent.any(held => held.id == id)).map(id => Held { id })
}

pub fn changes(state: State, players: Members, player: Str, sent: [Held], monday: Date) -> Changes {
  claim if succeeds {
    result.picks == week(state, players, monday).levels.map(level => level.id)
  }

  claim if succeeds {
    spec wanted = wanted_levels(state, sent, result.picks)
    result.levels.size == wanted.size
      and every i, shown in result.levels { is_fresh(state, players, player, wanted[i], shown) }
  }

  claim if succeeds { result.levels.sum(shown => shown.points()) <= 50_000 }

  // Unless there's more, every ghost and leader has its tag, and so the handheld has its path.
  claim if succeeds {
    result.more == any shown in result.levels {
      (shown.ghost is some(ghost) and ghost.tag is none)
        or (shown.leader is some(some(leader)) and leader.tag is none)
    }
  }

  // A reply that has more to come has sent a path, so syncing again gets further.
  claim if succeeds and result.more { result.levels.sum(shown => shown.points()) > 0 }

  picks = week(state, players, monday).levels.map(level => level.id)
  missing = sent.filter(held => not state.levels.has(held.id)).map(held => held.id)

  var levels = List<Entry>(), room = max_points
  for held in wanted_levels(state, sent, picks) {
    invariant room == max_points - levels.sum(shown => shown.points()) and 0 <= room <= max_points

    next = entry(state, players, player, held, room)
    room -= next.points()
    levels.push(next)
  }

  more = levels.any(shown => shown.is_held_back())
  Changes { picks, missing, levels, more }
}
