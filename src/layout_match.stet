// Whether a handheld has a level's present layout, going by what it sends in a sync.
import ./state { Level }

// With neither a tag nor a revision, it's `unstated`. The two halves of a sync take that
// differently on purpose: an entry has the layout, in case the handheld lacks it, but a run isn't
// `outdated`, just as one that's uploaded alone isn't.
pub type LayoutMatch = same | different | unstated

// A tag decides in place of a revision, whose number may be used again after a restore.
pub fn compare_layout(level: Level, tag: Text?, revision: Int?) -> LayoutMatch {
  is_same = match (tag, revision) {
    (some(sent), _) => sent == level.layout.tag()
    (none, some(sent)) => sent == level.revision
    (none, none) => return :unstated
  }

  if is_same { :same } else { :different }
}
