// The controls and readings around the picture.
import icons { Icon }
import ./keeping
import ./lab
import ./rules/place { Place }
import ./tour

table icon_of(place: Place) -> icons.Drawing {
  :ice   => icons.snowflake
  :sand  => icons.sun
  :water => icons.waves
  :bath  => icons.droplets
  :polar => icons.moon_star
}

pub view Heading() {
  <header>
    <h1>"Warm Bird, Cold Feet"</h1>
    <button
      aria-pressed={tour.is_playing}
      data-tip="Watch the duck try each layout and place"
      on.click={tour.toggle()}
    >
      <Icon name={icons.play}/>
      "Tour"
    </button>
    <button
      aria-pressed={lab.is_hurrying}
      data-tip="Run the heat four times as fast"
      on.click={lab.toggle_hurry()}
    >
      <Icon name={icons.fast_forward}/>
      "Faster"
    </button>
    <button
      aria-pressed={lab.is_paused}
      data-tip="Hold the duck still"
      data-tip-keys="P"
      on.click={lab.toggle_pause()}
    >
      <Icon name={icons.pause}/>
      "Pause"
    </button>
  </header>
}

pub view Advice() {
  live note = if tour.is_playing { tour.chapter.note } else { lab.note }

  <p class="advice" role="status"><strong>{@note.title}</strong>" {@note.body}"</p>
}

pub view Places() {
  <div class="places" role="group" aria-label="Places">
    for place in Place.all {
      <button
        aria-pressed={place == lab.place}
        aria-description={if lab.shown_marks.has(place) { "passed" } else { "not passed yet" }}
        on.click={keeping.move_by_hand(place)}
      >
        <Icon name={icon_of(place)}/>
        {place.title}
        if lab.shown_marks.has(place) { <span class="passed"><Icon name={icons.check}/></span> }
      </button>
    }
  </div>
}
