// One creature's part of the list: its portrait, and all that can be played or made with it.
import icons { Icon }
import ./body { Body }
import ./creature { Creature }
import ./frame { Frame }
import ./making
import ./play
import ./saving/best_stars
import ./saving/listing { Listing }
import ./saving/own_stretches { Entry }
import ./scenery
import ./series
import ./star_row { StarRow }

pub fn is_awake(creature: Creature) -> Bool {
  series.of(creature).all(stretch => best_stars.of(stretch) > 0)
}

pub view Den(creature: Creature, listing: Listing, on.choose, on.make, on.delete: Entry) {
  // It takes the focus from a row that's deleted.
  <section
    class="den"
    tabindex="-1"
    class.up={is_awake(creature)}
    aria-label={creature.full_name()}
  >
    <Portrait creature={creature}/>
    <div class="choices">
      <h3>{creature.name} <small>" {creature.anatomy.joints.size} joints"</small></h3>
      <SetStretches creature={creature} listing={listing} on.choose={on.choose()}/>
      <MoreKinks creature={creature} on.choose={on.choose()} on.make={on.make()}/>
    </div>
    <OwnStretches
      creature={creature}
      listing={listing}
      on.choose={on.choose()}
      on.delete={on.delete(value)}
    />
  </section>
}

view Portrait(creature: Creature) {
  live puzzle = series.of(creature)[0].puzzle
  live figure =
    creature.anatomy.posed(if is_awake(creature) { @puzzle.picture } else { @puzzle.start })

  <svg class="portrait" viewBox={Frame.around([@figure]).view_box()} aria-hidden="true">
    <scenery.Crag/>
    <Body
      species={creature.species}
      figure={@figure}
      mood={if is_awake(creature) { :awake } else { :asleep }}
    />
  </svg>
}

view SetStretches(creature: Creature, listing: Listing, on.choose) {
  for stretch in series.of(creature) key stretch.title {
    id = stretch.id() else continue
    <StretchButton
      id={id}
      title={stretch.title}
      under_way={listing.under_way}
      on.choose={
        play.open(stretch)
        on.choose()
      }
    />
  }
}

view MoreKinks(creature: Creature, on.choose, on.make) {
  <button
    class="ghost more"
    aria-label="Random kinks for {creature.name}"
    on.click={
      play.deal(creature)
      on.choose()
    }
  >
    "Random kinks" <Icon name={icons.dices}/>
  </button>
  <button class="ghost more" aria-label="Make your own for {creature.name}" on.click={on.make()}>
    "Make your own" <Icon name={icons.pencil}/>
  </button>
  if making.draft?.creature.species == creature.species {
    <button
      class="ghost more"
      on.click={
        on.choose()
        making.resume()
      }
    >
      "Go on with your draft" <Icon name={icons.arrow_right}/>
    </button>
  }
}

view OwnStretches(creature: Creature, listing: Listing, on.choose, on.delete: Entry) {
  live entries = listing.own.filter(entry => entry.species == creature.species)

  if not @entries.is_empty() {
    <ul class="choices own" aria-label="Your own stretches for {creature.name}">
      for entry in @entries {
        <li>
          <StretchButton
            id={entry.id}
            title={entry.title}
            under_way={listing.under_way}
            on.choose={
              play.open(entry.stretch())
              on.choose()
            }
          />
          <button
            class="icon ghost delete"
            aria-label="Delete {entry.title}"
            on.click={on.delete(entry)}
          >
            <Icon name={icons.trash_2}/>
          </button>
        </li>
      }
    </ul>
  }
}

view StretchButton(id: Str, title: Str, under_way: [Text], on.choose) {
  live is_current = play.stretch.id() == id

  <button class="ghost" aria-current={@is_current} autofocus={@is_current} on.click={on.choose()}>
    <span class="words">
      <span class="title">{title}</span>
      if under_way.has(id) { <span class="under-way">"under way"</span> }
    </span>
    <StarRow stars={best_stars.under(id)}/>
  </button>
}
