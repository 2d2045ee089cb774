// The thermometers that lie over the close-up.
import shading { Vec2, vec2 }
import ./lab
import ./numerals { rounded }
import ./picture/lens
import ./rules/place { Place }
import ./rules/readings { Toe }

const toe_labels = [vec2(18.4, 13.4), vec2(18.6, 26.2), vec2(11.4, 27)]

pub view Thermometers() {
  <Label at={vec2(0, -7.6)} class="body">"Body {rounded(lab.readings.body, 1)}°"</Label>
  for gauge in lab.readings.gauges {
    <Label at={vec2(5, F32(gauge.y) - 0.25)} class="gauge">
      <span class="down">"↓ {degrees(gauge.down)}"</span>
      <span class="up">"↑ {degrees(gauge.up)}"</span>
    </Label>
  }
  for k, toe in lab.readings.toes key k {
    <Label at={toe_labels[k]} class="toe">
      <span class.bad={toe.celsius < 0.0 or not toe.has_blood}>{describe(toe)}</span>
    </Label>
  }
}

fn degrees(celsius: F64?) -> Text { "{rounded(celsius else return "none", 0)}°" }

fn describe(toe: Toe) -> Text {
  if toe.has_blood { "Toe {rounded(toe.celsius, 1)}°" } else { "No blood" }
}

view Label(at: Vec2, children: view(), ...div) {
  uv = lens.to_uv(at) * 100
  <div class="label" style.left="{uv.x}%" style.top="{uv.y}%" ...>children()</div>
}

fn surroundings(place: Place) -> Text {
  (air, ground) = (rounded(F64(place.air), 0), rounded(F64(place.ground), 0))
  "Air {air}°, {ground_name(place)} {ground}°"
}

table ground_name(place: Place) -> Str {
  :ice or :polar  => "ice"
  :sand           => "sand"
  :water or :bath => "water"
}

pub view Legend() {
  <div class="legend">
    <p>{surroundings(lab.place)}</p>
    <div class="scale"></div>
    <div class="ticks"><span>"0°"</span><span>"20°"</span><span>"40 °C"</span></div>
  </div>
}

pub view Key() {
  <div class="key">
    <p class="down">"↓ blood going down"</p>
    <p class="up">"↑ blood coming up"</p>
    <p class="fresh">"● warmth"</p>
    <p class="saved">"● after a shortcut"</p>
    <p class="lost">"● being lost"</p>
  </div>
}
