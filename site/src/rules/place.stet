import json { Json }

// The places where the bird can be. Temperatures are in degrees Celsius. `fluid` is the air or
// water around the leg, `draft` is how fast that takes heat from skin compared with still air, and
// `contact` is how fast the ground takes it from the foot.
pub table Place | title: Str     | air: Int | fluid: Int | draft: F64 | ground: Int | contact: F64 {
  ice           | "Ice"          | -10      | -10        | 1.0        | -1          | 0.12
  sand          | "Hot sand"     | 23       | 23         | 5.0        | 46          | 0.06
  water         | "Chilly water" | 3        | 4          | 4.0        | 4           | 0.3
  bath          | "Bath time"    | 3        | 4          | 4.0        | 4           | 0.3
  polar         | "Polar night"  | -20      | -20        | 1.0        | -7          | 0.07
}

Place is Json

// A bathing duck beats its wings, which is hot work.
pub fn Place.is_flapping(self) -> Bool { self == :bath }
