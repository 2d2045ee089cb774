// The controls and readings around the picture.
import icons { Icon }
import ./lab
import ./rules/place { Place }

table icon_of(place: Place) -> icons.Drawing {
  :ice   => icons.snowflake
  :sand  => icons.sun
  :water => icons.waves
  :bath  => icons.droplets
  :polar => icons.moon_star
}

pub view Places() {
  <div class="places" role="group" aria-label="Places">
    for place in Place.all {
      <button aria-pressed={place == lab.place} on.click={lab.move_to(place)}>
        <Icon name={icon_of(place)}/>
        {place.title}
      </button>
    }
  </div>
}
