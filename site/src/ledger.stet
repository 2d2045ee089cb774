// The bird's heat budget: the totals so far, and how fast it's making and losing heat now.
import ./lab
import ./numerals
import ./rules/units

// A bar is full at this many watts.
const full_bar = 11.0

pub view Ledger() {
  live books = lab.readings.books
  live making = lab.readings.making
  live losing = lab.readings.losing

  <section class="ledger" aria-label="Heat budget">
    <Budget
      title="Making"
      parts={[
        ("resting", @making.resting),
        ("shivering", @making.shivering),
        ("flapping", @making.flapping),
      ]}
    />
    <Budget
      title="Losing"
      parts={[("leg", @losing.leg), ("feathers", @losing.feathers), ("panting", @losing.breath)]}
    />
    <p class="books">
      <span>"Heat made " <b>{joules(@books.made)}</b></span>
      <span>" = stored " <b>{joules(@books.stored)}</b></span>
      <span>" + lost " <b>{joules(@books.lost)}</b></span>
    </p>
  </section>
}

fn joules(amount: Int) -> Text { "{numerals.with_commas(amount)} J" }

fn watts(heat: Int) -> Text { numerals.rounded(units.watts(heat), 1) }

view Budget(title: Str, parts: List<(Literal, Int)>) {
  <div class="budget">
    <h2>"{title} " <b>"{watts(parts.sum(part => part.1))} W"</b></h2>
    <div class="bar">
      for k, (name, heat) in parts key k {
        <div class={name} style.width="{100.0 * max(units.watts(heat), 0.0) / full_bar}%"></div>
      }
    </div>
    <ul>
      for k, (name, heat) in parts key k {
        <li class={name} class.idle={heat == 0}>"{name} {watts(heat)}"</li>
      }
    </ul>
  </div>
}
