// A merge of a town that was entered twice, as a volunteer is shown it.
import ./geography { Path, Town, TownId }

// `paths` are listed by the town at their other end.
pub data Side { id: TownId, town: Town, paths: Map<TownId, Path> }

pub data Merge { duplicate: Side, kept: Side }

// Whether the duplicate's path to this town moves to the kept town. If not, it goes.
pub fn Merge.moves_path(self, to: TownId) -> Bool { to != @kept.id and not @kept.paths.has(to) }
