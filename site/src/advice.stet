// What the page says about how the bird is doing, and what to try next.
import ./rules/forecast { Verdict }
import ./rules/health { Health }
import ./rules/place { Place }
import ./rules/trials

pub data Note { title: Text, body: Text }

// This is for vessels that have changed during a pause.
pub const untried = Note {
  title: "The vessels have changed.",
  body: "End the pause to see what they do.",
}

pub fn note(
  health: Health,
  place: Place,
  has_bypass: Bool,
  shown_marks: [Place],
  verdict: Verdict?,
) -> Note {
  match health {
    :no_circuit => Note {
      title: "No blood is flowing.",
      body: "Drag from a red artery, down the leg and round the toes, and back up to a blue vein.",
    }
    :starved_toe => Note {
      title: "A toe is getting no blood.",
      body: "Take the loop out close to the tip of each of the three toes.",
    }
    :shivering => Note {
      title: "The duck is shivering.",
      body: "Too much heat is leaving by its leg. Run the vein right beside the artery, away from the skin, and don't let them join early.",
    }
    :panting => Note { title: "The duck is panting.", body: how_to_cool(has_bypass) }
    :frozen_toe => Note {
      title: "Its toes are freezing!",
      body: "Too little warmth reaches them. Send more blood, by a second loop or a shorter one.",
    }
    :well => if shown_marks.has(place) { praise(shown_marks) } else { why_no_mark(verdict) }
  }
}

table how_to_cool(has_bypass: Bool) -> Str {
  false => "Draw a bypass from the artery at the ankle, up along the skin, to an outer vein. It will only open when the duck is too warm."
  true  => "The bypass isn't shedding enough. It works best right along the skin, all the way from the ankle to an outer vein."
}

fn why_no_mark(verdict: Verdict?) -> Note {
  match verdict {
    some(:too_close) => Note {
      title: "It's too close to call.",
      body: "The duck ends up on the very edge of shivering, panting or a frozen toe, so there's no check mark here. Give it a little more room.",
    }
    some(:ends_unwell) => Note {
      title: "The duck's comfort won't last.",
      body: "Left here with these vessels it won't stay well, so there's no check mark. Wait and see what goes wrong.",
    }
    some(:stays_well) | none => Note {
      title: "The duck is comfortable so far.",
      body: "If it stays that way once its temperature settles, this place gets a check mark.",
    }
  }
}

fn praise(shown_marks: [Place]) -> Note {
  next = trials.next_to_try(shown_marks) else return Note {
    title: "One leg for all seasons!",
    body: "It keeps the duck well in all five places. How little heat can you lose on the ice?",
  }

  Note {
    title: "This leg works here.",
    body: "Can the same vessels earn all five check marks? Try {next.title} next.",
  }
}
