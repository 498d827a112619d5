// The schools that the transcripts name. Their names match as those of courses do.
import ./spelling

// `name` is as it was first spelled, and `place` counts the schools that appeared before it.
pub data School { name: Text, key: Text, place: Size }

pub type Schools { by_key: Map<Text, Frozen<School>> }

pub fn Schools.new() -> Schools { Schools { by_key: Map() } }

// Adds the school if it's new.
pub fn Schools.named(edit self, name: Str) -> Frozen<School> {
  key = spelling.name_key(name)
  place = @by_key.size
  @by_key.get_or_insert_by(key, () => Frozen.of(School { name, key, place }))
}
