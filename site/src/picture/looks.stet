// The colors of each place, and what there is to see in it.
import shading { Rgb, srgb }
import ../rules/place { Place }

// The amounts run from 0 to 1, so that one look can fade into another. `light` falls on the duck,
// and `shade` darkens the scenery in the close-up, where it would compete with the leg.
pub data Look {
  zenith: Rgb,
  sky: Rgb,
  horizon: Rgb,
  far_hills: Rgb,
  near_hills: Rgb,
  trees: Rgb,
  ground: Rgb,
  light: Rgb,
  sun: Rgb,
  shade: Rgb = shading.white,
  mountains: F32 = 0,
  forest: F32 = 0,
  night: F32 = 0,
  ice: F32 = 0,
  beach: F32 = 0,
  lake: F32 = 0,
}

pub Look is vector

const winter_dawn = Look {
  zenith: srgb(0x1d3573),
  sky: srgb(0x8577cf),
  horizon: srgb(0xffb9a6),
  far_hills: srgb(0xa9a3d6),
  near_hills: srgb(0xdfe2f7),
  trees: srgb(0x33487a),
  ground: srgb(0x7cc4ee),
  light: srgb(0xfffcff),
  sun: srgb(0xffd9a0),
  shade: srgb(0x48699c),
  mountains: 1,
  forest: 1,
  ice: 1,
}

const polar_night = Look {
  zenith: srgb(0x040818),
  sky: srgb(0x0c2040),
  horizon: srgb(0x1b4166),
  far_hills: srgb(0x244a70),
  near_hills: srgb(0x4f7fa6),
  trees: srgb(0x4f7fa6),
  ground: srgb(0x1d4468),
  light: srgb(0xbcd6ea),
  sun: srgb(0x8fa3b5),
  mountains: 0.8,
  night: 1,
  ice: 1,
}

const summer_noon = Look {
  zenith: srgb(0x1160c4),
  sky: srgb(0x3fa9f0),
  horizon: srgb(0xc4ecf7),
  far_hills: srgb(0x8fc0d8),
  near_hills: srgb(0x6aa9a8),
  trees: srgb(0x6aa9a8),
  ground: srgb(0xf5dba3),
  light: srgb(0xfffdf2),
  sun: srgb(0xfffbe0),
  shade: srgb(0xfff2dc),
  beach: 1,
}

const autumn_morning = Look {
  zenith: srgb(0x1f5590),
  sky: srgb(0x6fb6d8),
  horizon: srgb(0xfdeec8),
  far_hills: srgb(0x9db2bd),
  near_hills: srgb(0xb98a4e),
  trees: srgb(0xc4682a),
  ground: srgb(0x2f8496),
  light: srgb(0xfbf8f0),
  sun: srgb(0xfff3d0),
  mountains: 0.45,
  forest: 1,
  lake: 1,
}

pub table Look.of(place: Place) -> Look {
  :ice            => winter_dawn
  :sand           => summer_noon
  :water or :bath => autumn_morning
  :polar          => polar_night
}
