import ./rules/designs { Design }
import ./rules/samples { Leg }
import ./stays { after_a_minute }
import ./world { World, steps_per_second }

test "a bird that's well is sent to the first place that shows no mark" {
  expect note(:well, :ice, false, [], none).title == "The duck is comfortable so far."
  expect note(:well, :ice, false, [:sand, :ice], :stays_well).body
    .ends_with("Try Chilly water next.")
  expect note(:well, :ice, true, Place.all, :stays_well).title == "One leg for all seasons!"
}

test "a panting bird's owner is only told to draw a bypass if there's none" {
  expect note(:panting, :sand, false, [], none).body.starts_with("Draw a bypass")
  expect note(:panting, :sand, true, [], none).body.starts_with("The bypass")
}

test "a mark is only held out while it may still come" {
  expect note(:well, :sand, true, [:ice], :stays_well).title == "The duck is comfortable so far."
  expect note(:well, :sand, true, [:ice], :too_close).title == "It's too close to call."
  expect note(:well, :sand, true, [:ice], :ends_unwell).title == "The duck's comfort won't last."
}

test "each trouble is called by its name, whatever marks there are" (
  shown_marks: List<Place>,
  verdict: Verdict?,
) {
  (health, title): (Health, Str) = each(
    (:no_circuit, "No blood is flowing."),
    (:starved_toe, "A toe is getting no blood."),
    (:shivering, "The duck is shivering."),
    (:panting, "The duck is panting."),
    (:frozen_toe, "Its toes are freezing!"),
  )

  expect note(health, :ice, false, shown_marks, verdict).title == title
}

test "a leg is only praised where it has its mark" (
  place: Place,
  is_marked: [Bool; 5],
  verdict: Verdict?,
) {
  shown_marks = Place.all.filter(it => is_marked[Int(it)])
  title = note(:well, place, false, shown_marks, verdict).title
  expect (title == "One leg for all seasons!") == (shown_marks.size == 5)
  expect (title == "This leg works here.") == (shown_marks.has(place) and shown_marks.size < 5)
}

// ## The trouble that the advice names

// A world, beside a diary of how its duck has been at every tick since the page last forgot.
data Watch { world: World, now: MonotonicTime, diary: List<(MonotonicTime, Health)> = [] }

const worst_first: List<Health> = [:no_circuit, :starved_toe, :shivering, :panting, :frozen_toe]

fn Watch.expect_worst_trouble(edit self) {
  now = @now
  @diary.retain(((then, _)) => now - then <= 2s)
  had = @diary.map(((_, state)) => state) + [health.of(@world.bird)]
  expect @world.trouble(@now) == (worst_first.first_where(state => had.has(state)) else :well)
}

fn Watch.look_for(edit self, steps: Int, speed: Int) {
  var twin = copy @world.bird
  for _ in 0..steps {
    @now += 1s / steps_per_second
    @world.step(speed, @now)
    for _ in 0..2 * speed {
      twin.tick()
      @diary.push((@now, health.of(twin)))
    }

    if @world.trials.shown_marks().has(twin.place) { @diary.clear() }
    @expect_worst_trouble()
  }

  expect twin == @world.bird
}

// No steps are taken during a gap, as when the tab is hidden.
type Event = visit(Place) | draw(Leg) | choose(Design) | gap(fiftieths: u8)
type Events = List<(Event, u8, Bool)> where it.size <= 6

test "the trouble named is the worst of the last two seconds, whatever is done" (events: Events) {
  set_time_limit(600s)
  var watch = Watch { world: World(), now: Clock.monotonic() }
  for (event, tenths, is_hurrying) in events {
    before = copy watch.world.bird
    match event {
      :visit(place) => watch.world.move_to(place)
      :draw(drawn) => watch.world.set_vessels(drawn.vessels())
      :choose(design) => watch.world.set_vessels(design.vessels())
      :gap(fiftieths) => watch.now += 20ms * Int(fiftieths)
    }

    after = watch.world.bird
    if after.place != before.place or after.blood.vessels != before.blood.vessels {
      watch.diary.clear()
    }

    watch.expect_worst_trouble()
    watch.look_for(6 * Int(tenths), if is_hurrying { 4 } else { 1 })
  }
}

// Each journey has the duck go from one trouble to another, or get over one.
test "the trouble named is the worst of the last two seconds, on every journey" {
  set_time_limit(600s)
  drawn = each(Leg.bypassed(:one, 16, 13), Leg.crossing(4), Leg.crossing(13), Leg.shunted(:one, 5))
  speed = each(1, 4)
  var watch = Watch { world: after_a_minute(drawn.vessels(), :water), now: Clock.monotonic() }
  for place in [Place.sand, :polar, :bath, :ice] {
    watch.world.move_to(place)
    watch.diary.clear()
    watch.look_for(60 * steps_per_second / speed, speed)
  }
}
