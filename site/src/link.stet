// A stretch as a link holds it. Links get damaged and altered, so each is solved when it's read.
import codec
import json { Json }
import ./creature { Species }
import ./own { Title }
import ./series
import ./stiff
import ./stretch { Stretch }

// The start comes last, so that a link that's cut short can't be read.
data Sent {
  creature: Species,
  title: Title,
  limits: List<Int>? = none,
  picture: List<Int>,
  start: List<Int>,
}

Sent is Json { is_saved = true }

fn Sent.new(stretch: Stretch) -> Sent {
  Sent {
    creature: stretch.creature.species,
    title: Title.of(stretch.title) else panic("a stretch's title can't be sent"),
    limits: stiff.limits_to_keep(stretch.creature.anatomy, stretch.puzzle.skeleton),
    picture: stretch.puzzle.picture,
    start: stretch.puzzle.start,
  }
}

// It has only letters, digits, - and _, which a message passes on unchanged.
pub fn code_for(stretch: Stretch) -> Text {
  claim unpacked(result) == Sent(stretch)

  text = json.encode(Sent(stretch))
  proof codec.base64_round_trip(text, codec.base64_url_safe)
  codec.base64_url(text)
}

fn unpacked(code: Str) -> Sent? {
  bytes = try codec.from_base64_exact(code, codec.base64_url_safe)
  json.try_decode<Sent>(try bytes.utf8())
}

// Returns none unless the code holds a stretch that could have been made.
pub fn read(code: Str) -> Stretch? {
  claim if result is some(stretch) {
    stretch.kind == :own
      and own.is_title(stretch.title)
      and stiff.suits(stretch.creature.anatomy, stretch.puzzle.skeleton)
      and stretch.puzzle.has_true_par()
      and 1 <= stretch.puzzle.par() <= 14
  }

  sent = try unpacked(code)
  creature = series.creature_of(sent.creature)
  skeleton = try stiff.skeleton_for(creature.anatomy, sent.limits)
  puzzle = try own.puzzle_between(skeleton, sent.picture, sent.start)
  own.stretch_for(creature, sent.title, puzzle)
}

// A copied link gives a friend the very same puzzle, with the same limits, par and title.
pub proof fn a_link_gives_the_same_puzzle(stretch: Stretch) {
  require identical(stretch.creature, series.creature_of(stretch.creature.species))
  require stiff.suits(stretch.creature.anatomy, stretch.puzzle.skeleton)
  require own.is_title(stretch.title)
    and stretch.puzzle.has_true_par()
    and 1 <= stretch.puzzle.par() <= 14

  claim if code_for(stretch) returns code {
    if read(code) returns opened {
      opened is some(got)
        and identical(got.creature, stretch.creature)
        and got.title == stretch.title
        and got.puzzle.skeleton == stretch.puzzle.skeleton
        and got.puzzle.picture == stretch.puzzle.picture
        and got.puzzle.start == stretch.puzzle.start
        and got.puzzle.par() == stretch.puzzle.par()
    }
  }
}
