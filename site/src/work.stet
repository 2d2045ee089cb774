// A student's work, as the browser keeps it from one visit to the next.
import json { Json }
import ./rules/place { Place }
import ./world { MarkedLeg }

pub data Work { leg: MarkedLeg, place: Place }

Work is Json { is_saved = true }

pub fn Work.text(self) -> Text { json.encode(self) }

pub fn Work.read(text: Str) -> Work? {
  claim if result is some(found) { found.leg.vessels.fit_the_leg() }

  found = try json.try_decode<Work>(text)
  if found.leg.vessels.fit_the_leg() { found } else { none }
}

pub proof fn reads_back(kept: Work) {
  require kept.leg.vessels.fit_the_leg()
  claim Work.read(kept.text()) == kept
}

// ## In the browser
// All of it is one text, so what two tabs write is never mixed. This isn't a `storage.slot`, since
// one of those follows the other tabs.

const storage_key = "warm-bird-cold-feet"

pub fn from_storage() -> Work? { Work.read(try Storage.get(:local, storage_key)) }

// Returns false if the browser refuses.
pub fn to_storage(done: Work) -> Bool { Storage.set(:local, storage_key, done.text()) }
