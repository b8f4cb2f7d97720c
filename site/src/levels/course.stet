// All the levels, in the order that they're meant to be played.
import ./chains
import ./level { Level }
import ./reversals
import ./rings
import ./trees

pub data Chapter { key title: Text, levels: List<Level> }

pub const chapters: List<Chapter> = [
  Chapter { title: "Chains", levels: chains.levels },
  Chapter { title: "Rings", levels: rings.levels },
  Chapter { title: "Trees", levels: trees.levels },
  Chapter { title: "Reversals", levels: reversals.levels },
]

pub const levels: List<Level> = chapters.flat_map(chapter => chapter.levels)

pub fn find(id: Str) -> Level? { levels.first_where(level => level.id == id) }

// Levels are numbered from 1.
pub fn number(level: Level) -> Int {
  1 + (levels.find_where(other => other.id == level.id) else panic("every level is in a chapter"))
}

pub fn after(level: Level) -> Level? { levels.get(number(level)) }
