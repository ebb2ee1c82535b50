// A handmade log is a level with a name.
import ../rules/level { Growth, Level, SlugCount }

pub data HandmadeLog { name: Text, level: Level }

// rules/level.stet explains the map's signs.
pub fn HandmadeLog.new(
  map: Str,
  name: Str,
  advice: Str,
  growth: Growth,
  slugs: SlugCount = 1,
) -> HandmadeLog {
  HandmadeLog { name, level: Level(map, advice: advice, growth: growth, slugs: slugs) }
}
