// The controls and readings around the picture.
import icons { Icon }
import ./lab
import ./rules/place { Place }

table icon_of(place: Place) -> icons.Drawing {
  :ice   => icons.snowflake
  :sand  => icons.sun
  :water => icons.waves
  :bath  => icons.droplets
  :polar => icons.moon_star
}

pub view Heading() {
  <header>
    <h1>"Warm Bird, Cold Feet"</h1>
    <button aria-pressed={lab.is_hurrying} data-tip="Run the heat four times as fast" on.click={lab.toggle_hurry()}>
      <Icon name={icons.fast_forward}/>
      "Faster"
    </button>
  </header>
}

pub view Advice() {
  <p class="advice" role="status"><strong>{lab.note.title}</strong>" {lab.note.body}"</p>
}

pub view Places() {
  <div class="places" role="group" aria-label="Places">
    for place in Place.all {
      <button
        aria-pressed={place == lab.place}
        aria-description={if lab.passed.has(place) { "passed" } else { "not passed yet" }}
        on.click={lab.move_to(place)}
      >
        <Icon name={icon_of(place)}/>
        {place.title}
        if lab.passed.has(place) { <span class="passed"><Icon name={icons.check}/></span> }
      </button>
    }
  </div>
}
