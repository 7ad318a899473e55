// All the creatures, from which to choose a stretch.
import storage
import widgets/dialog
import ./creature { Creature }
import ./den { Den, is_awake }
import ./dialog_header { DialogHeader }
import ./making
import ./play
import ./saving/best_stars
import ./saving/listing { Listing }
import ./saving/own_stretches { Entry }
import ./series

pub live stars_earned = series.all.sum(stretch => Int(best_stars.of(stretch)))
pub const stars_possible = series.all.size * 3

pub view Gallery(on.close) {
  var listing = Listing()
  live other_tabs = storage.watch("", on.outside_change: @listing = Listing())
  live sleepers = series.creatures.count(creature => not is_awake(creature))

  action ask_to_delete(entry: Entry) {
    skip if running

    if await dialog.confirm(
      "Delete “{entry.title}”?",
      detail: "Its stars and its round go with it.",
      accept: "Delete",
      is_destructive: true,
    ) {
      play.delete(entry.id)
      @listing = Listing()
    }
  }

  action begin_making(creature: Creature) {
    skip if running

    if making.work_at_stake() is some(drafted) {
      agrees = await dialog.confirm(
        "Replace your draft for {drafted.name}?",
        detail: "Its picture, limits, kinks and title will be lost.",
        accept: "Yes, replace it",
        decline: "No, keep it",
        is_destructive: true,
      )
      if not agrees { return }
    }

    making.begin(creature)
    await on.close()
  }

  <dialog.Dialog class="gallery" aria-label="Creatures" on.close={on.close()}>
    <DialogHeader
      title={if @sleepers == 0 { "Everyone is up. Good morning!" } else { "Who’s still asleep?" }}
      detail="{@stars_earned} of {stars_possible} stars. Finish all four stretches to get a creature up."
      on.close={on.close()}
    />
    <div class="dens">
      for creature in series.creatures key creature.species {
        <Den
          creature={creature}
          listing={@listing}
          on.choose={on.close()}
          on.make={begin_making(creature)}
          on.delete={ask_to_delete(value)}
        />
      }
    </div>
  </dialog.Dialog>
}
