// A stretch as a link holds it. Links get damaged and altered, so each is solved when it's read.
import codec
import json { Json }
import ./creature { Species }
import ./levels { Level }
import ./own { Title }
import ./stiff

// The start comes last, so that a link that's cut short can't be read.
data Sent {
  creature: Species,
  title: Title,
  limits: List<Int>? = none,
  picture: List<Int>,
  start: List<Int>,
}

Sent is Json { is_saved = true }

fn Sent.new(level: Level) -> Sent {
  Sent {
    creature: level.creature.species,
    title: Title.of(level.title) else panic("a stretch's title can't be sent"),
    limits: stiff.limits_to_keep(level.creature.anatomy, level.puzzle.skeleton),
    picture: level.puzzle.picture,
    start: level.puzzle.start,
  }
}

// It has only letters, digits, - and _, which a message passes on unchanged.
pub fn code_for(level: Level) -> Text {
  claim unpacked(result) == Sent(level)

  text = json.encode(Sent(level))
  proof codec.base64_round_trip(text, codec.base64_url_safe)
  codec.base64_url(text)
}

fn unpacked(code: Str) -> Sent? {
  bytes = try codec.from_base64_exact(code, codec.base64_url_safe)
  json.try_decode<Sent>(try bytes.utf8())
}

// Returns none unless the code holds a stretch that could have been made.
pub fn read(code: Str) -> Level? {
  claim if result is some(level) {
    level.kind == :own
      and own.is_title(level.title)
      and stiff.suits(level.creature.anatomy, level.puzzle.skeleton)
      and level.puzzle.has_true_par()
      and 1 <= level.puzzle.par() <= 14
  }

  sent = try unpacked(code)
  creature = levels.creature_of(sent.creature)
  skeleton = try stiff.skeleton_for(creature.anatomy, sent.limits)
  puzzle = try own.puzzle_between(skeleton, sent.picture, sent.start)
  own.level_for(creature, sent.title, puzzle)
}

// A copied link gives a friend the very same puzzle, with the same limits, par and title.
pub proof fn a_link_gives_the_same_puzzle(level: Level) {
  require identical(level.creature, levels.creature_of(level.creature.species))
  require stiff.suits(level.creature.anatomy, level.puzzle.skeleton)
  require own.is_title(level.title)
    and level.puzzle.has_true_par()
    and 1 <= level.puzzle.par() <= 14

  claim if code_for(level) returns code {
    if read(code) returns opened {
      opened is some(got)
        and identical(got.creature, level.creature)
        and got.title == level.title
        and got.puzzle.skeleton == level.puzzle.skeleton
        and got.puzzle.picture == level.puzzle.picture
        and got.puzzle.start == level.puzzle.start
        and got.puzzle.par() == level.puzzle.par()
    }
  }
}
