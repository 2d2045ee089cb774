// The script of the tour.
import ./advice { Note }
import ./rules/designs { Design }
import ./rules/place { Place }

pub data Chapter { place: Place, design: Design, seconds: Int, note: Note }

fn chapter(place: Place, design: Design, seconds: Int, title: Text, body: Text) -> Chapter {
  Chapter { place, design, seconds, note: Note { title, body } }
}

pub const all: List<Chapter> = [
  chapter(
    :ice,
    :side_by_side,
    18,
    "Warmth takes a shortcut.",
    "Blood going down hands its heat to blood coming up, so little is left for the ice. Watch on, or drag in the leg to draw vessels of your own.",
  ),
  chapter(
    :ice,
    :far_apart,
    18,
    "Now pull the two apart.",
    "Hot blood gets all the way to the foot, and the ice takes its heat. It comes home cold, and the duck starts to shiver.",
  ),
  chapter(
    :water,
    :side_by_side,
    22,
    "Side by side again, in chilly water.",
    "Water takes heat much faster than air does. But the foot is hardly warmer than the lake, so it has little to lose.",
  ),
  chapter(
    :polar,
    :side_by_side,
    28,
    "A shortcut can be too good.",
    "In the polar night the body stays warm, but so little heat gets past the ankle that frost creeps into the toes.",
  ),
  chapter(
    :polar,
    :two_pairs,
    28,
    "Two pairs carry more blood.",
    "A little more warmth gets through, and the toes thaw. Many birds have a whole bundle like this, called a wonderful net.",
  ),
  chapter(
    :sand,
    :side_by_side,
    30,
    "On hot sand, the trick backfires.",
    "The duck has heat to spare, but the shortcut keeps sending it home. As the leg warms up, all that it can do is pant.",
  ),
  chapter(
    :sand,
    :bypassed,
    20,
    "A bypass lets the heat out.",
    "This green vessel only opens when the duck is too warm. It brings blood back along the skin, where the breeze can cool it.",
  ),
  chapter(
    :bath,
    :bypassed,
    20,
    "A bath is hot work.",
    "Beating its wings doubles the heat that the duck makes. The bypass stays open, and the lake takes the extra.",
  ),
  chapter(
    :water,
    :bypassed,
    18,
    "At rest, the bypass shuts.",
    "Warmth takes the shortcut again. Now it's your turn: can you draw one leg that earns a check mark in all five places?",
  ),
]
