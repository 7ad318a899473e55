// All the creatures, from which to choose a stretch.
import icons { Icon }
import storage
import widgets/dialog
import ./body { Body }
import ./creature { Creature }
import ./dialog_header { DialogHeader }
import ./frame { Frame }
import ./making
import ./play
import ./saving/best_stars
import ./saving/listing { Listing }
import ./saving/own_stretches { Entry }
import ./scenery
import ./series
import ./star_row { StarRow }

pub live stars_earned = series.all.sum(stretch => Int(best_stars.of(stretch)))
pub const stars_possible = series.all.size * 3

fn is_awake(creature: Creature) -> Bool {
  series.of(creature).all(stretch => best_stars.of(stretch) > 0)
}

pub view Gallery(on.close) {
  var listing = Listing()
  live other_tabs = storage.watch("", on.outside_change: @listing = Listing())
  live sleepers = series.creatures.count(creature => not is_awake(creature))

  action ask_to_delete(entry: Entry) {
    skip if running

    if await dialog.confirm(
      "Delete “{entry.title}”?",
      detail: "Its stars and its round go with it.",
      accept: "Delete",
      is_destructive: true,
    ) {
      play.delete(entry.id)
      @listing = Listing()
    }
  }

  action begin_making(creature: Creature) {
    skip if running

    if making.work_at_stake() is some(drafted) {
      agrees = await dialog.confirm(
        "Replace your draft for {drafted.name}?",
        detail: "Its picture, limits, kinks and title will be lost.",
        accept: "Yes, replace it",
        decline: "No, keep it",
        is_destructive: true,
      )
      if not agrees { return }
    }

    making.begin(creature)
    await on.close()
  }

  <dialog.Dialog class="gallery" aria-label="Creatures" on.close={on.close()}>
    <DialogHeader
      title={if @sleepers == 0 { "Everyone is up. Good morning!" } else { "Who’s still asleep?" }}
      detail="{@stars_earned} of {stars_possible} stars. Finish all four stretches to get a creature up."
      on.close={on.close()}
    />
    <div class="dens">
      for creature in series.creatures key creature.species {
        <Den
          creature={creature}
          listing={@listing}
          on.choose={on.close()}
          on.make={begin_making(creature)}
          on.delete={ask_to_delete(value)}
        />
      }
    </div>
  </dialog.Dialog>
}

view Den(creature: Creature, listing: Listing, on.choose, on.make, on.delete: Entry) {
  live own = listing.own.filter(entry => entry.species == creature.species)

  // It takes the focus from a row that's deleted.
  <section
    class="den"
    tabindex="-1"
    class.up={is_awake(creature)}
    aria-label={creature.full_name()}
  >
    <Portrait creature={creature}/>
    <div class="choices">
      <h3>{creature.name} <small>" {creature.anatomy.joints.size} joints"</small></h3>
      for stretch in series.of(creature) key stretch.title {
        id = stretch.id() else continue
        <Choice
          id={id}
          title={stretch.title}
          under_way={listing.under_way}
          on.choose={
            play.open(stretch)
            on.choose()
          }
        />
      }
      <button
        class="ghost more"
        aria-label="Random kinks for {creature.name}"
        on.click={
          play.deal(creature)
          on.choose()
        }
      >
        "Random kinks" <Icon name={icons.dices}/>
      </button>
      <button
        class="ghost more"
        aria-label="Make your own for {creature.name}"
        on.click={on.make()}
      >
        "Make your own" <Icon name={icons.pencil}/>
      </button>
      if making.draft?.creature.species == creature.species {
        <button
          class="ghost more"
          on.click={
            on.choose()
            making.resume()
          }
        >
          "Go on with your draft" <Icon name={icons.arrow_right}/>
        </button>
      }
    </div>
    if not @own.is_empty() {
      <ul class="choices own" aria-label="Your own stretches for {creature.name}">
        for entry in @own {
          <li>
            <Choice
              id={entry.id}
              title={entry.title}
              under_way={listing.under_way}
              on.choose={
                play.open(entry.stretch())
                on.choose()
              }
            />
            <button
              class="icon ghost delete"
              aria-label="Delete {entry.title}"
              on.click={on.delete(entry)}
            >
              <Icon name={icons.trash_2}/>
            </button>
          </li>
        }
      </ul>
    }
  </section>
}

view Choice(id: Str, title: Str, under_way: [Text], on.choose) {
  live is_current = play.stretch.id() == id

  <button class="ghost" aria-current={@is_current} autofocus={@is_current} on.click={on.choose()}>
    <span class="words">
      <span class="title">{title}</span>
      if under_way.has(id) { <span class="under-way">"under way"</span> }
    </span>
    <StarRow stars={best_stars.under(id)}/>
  </button>
}

view Portrait(creature: Creature) {
  live puzzle = series.of(creature)[0].puzzle
  live figure =
    creature.anatomy.posed(if is_awake(creature) { @puzzle.picture } else { @puzzle.start })

  <svg class="portrait" viewBox={Frame.around([@figure]).view_box()} aria-hidden="true">
    <scenery.Crag/>
    <Body
      species={creature.species}
      figure={@figure}
      mood={if is_awake(creature) { :awake } else { :asleep }}
    />
  </svg>
}
