// A graph of the blood in the entries that are picked, with its figures as a table.
import fields
import extra/data_table { column }
import ./notebook
import ./numerals
import ./rules/graph { Line, Scale }
import ./rules/place { Place }
import ./rules/results { Celsius, last_row }

// These are ids, with the oldest pick first.
var picks = List<Text>()

// Any tab may delete an entry, and its pick goes with it.
pub live picked = @picks.filter(id => notebook.all.any(listed => listed.id == id))

pub fn toggle(id: Str) { @picks = graph.toggle(@picked, id) }

pub view Comparison() {
  var place = Place.ice
  live compared = notebook.all.filter(listed => @picked.has(listed.id))
  live lines = graph.lines(@compared, @place)

  <section id="comparison" class="comparison" aria-label="Comparison" tabindex="0">
    <header>
      <h3>"Blood down the leg"</h3>
      <select aria-label="Place to compare in" value={edit @place}>
        for choice in Place.all { <option value={choice.name}>{choice.title}</option> }
      </select>
    </header>
    if @compared.is_empty() {
      <p class="hint">"Tick one or two entries to see them here."</p>
    }
    for listed in @compared {
      if listed.needs_test() {
        <p class="hint">"“{listed.entry.name}” is still being tested."</p>
      }
    }
    if not @lines.is_empty() {
      <Graph lines={@lines} place={@place}/>
      <Key lines={@lines}/>
      <Figures lines={@lines}/>
    }
  </section>
}

// ## The graph
// Down and up have their own arrowheads, and the second entry's lines are dashed and hollow.

const left = 44.0
const right = 390.0
const top = 10.0
const bottom = 220.0

fn x_of(row: Int) -> F64 { left + (right - left) * (F64(row) - 0.5) / F64(last_row) }

fn y_of(reading: Celsius, scale: Scale) -> F64 { bottom - (bottom - top) * scale.share(reading) }

fn point(row: Int, reading: Celsius, scale: Scale) -> Text {
  "{x_of(row).to_fixed(1)} {y_of(reading, scale).to_fixed(1)}"
}

// The pen is lifted over a row where no blood passes.
fn course(line: Line, scale: Scale) -> Text {
  var path = ""
  for k, reading in line.readings {
    is_joined = k > 0 and line.readings[k - 1] is not none
    path.add("{if is_joined { "L" } else { "M" }}{point(k + 1, reading else continue, scale)}")
  }

  path
}

fn arrowheads(line: Line, scale: Scale) -> Text {
  var path = ""
  for k, reading in line.readings {
    path.add("M{point(k + 1, reading else continue, scale)}{arrowhead(line.direction)}")
  }

  path
}

table arrowhead(direction: graph.Direction) -> Str {
  :down => "m0 4l-4-7h8z"
  :up   => "m0-4l-4 7h8z"
}

view Stroke(line: Line, course: Str, arrowheads: Str) {
  <g class="line {line.direction.name}" class.second={line.is_second}>
    <path class="course" d={course}/>
    <path class="arrowheads" d={arrowheads}/>
  </g>
}

view Graph(lines: List<Line>, place: Place) {
  live scale = Scale.to_fit(lines)

  <svg
    class="graph"
    viewBox="0 0 400 262"
    role="img"
    aria-label="{place.title}: the blood's temperature at each row. The table below has the figures."
  >
    for degrees in @scale.graduations() {
      y = y_of(Celsius.units(10 * degrees), @scale)
      <line x1={left} x2={right} y1={y} y2={y}/>
      <text class="degrees" x={left - 6.0} y={y + 4.0}>{numerals.rounded(F64(degrees), 0)}</text>
    }
    for row in 1..=last_row {
      <text class="row-number" x={x_of(row)} y={bottom + 17.0}>"{row}"</text>
    }
    <text class="axis" x={(left + right) / 2.0} y="256">"Row, from the body to the ankle"</text>
    <text class="axis" transform="translate(12 115) rotate(-90)">"Blood, °C"</text>
    for k, line in lines key k {
      <Stroke line={line} course={course(line, @scale)} arrowheads={arrowheads(line, @scale)}/>
    }
  </svg>
}

view Key(lines: List<Line>) {
  <ul class="line-key">
    for k, line in lines key k {
      <li>
        <svg viewBox="0 0 40 12" aria-hidden="true">
          <Stroke line={line} course="M0 6H40" arrowheads="M20 6{arrowhead(line.direction)}"/>
        </svg>
        {line.label}
      </li>
    }
  </ul>
}

// ## The figures

data Row { number: Int }

Row is fields.Fields

fn figure_at(lines: [Line], field: Str, row: Int) -> Text {
  line = lines.get(field.to_int() else return "{row}") else return ""
  numerals.exact(line.readings[row - 1] else return "none")
}

view Figures(lines: List<Line>) {
  live columns = [column("number", "Row", sortable: false)] + List.filled_by(
    lines.size,
    k => column("{k}", "{lines[k].label}, °C", numeric: true, has_data: false),
  )
  live rows = List.filled_by(last_row, k => Row { number: k + 1 })
  live table = data_table.table(@rows, row => "{row.number}", @columns)

  <data_table.Table table={@table} label="The graph's figures" cards={false} class="figures">
    view cell(row, field) { {figure_at(lines, field, row.number)} }
  </data_table.Table>
}
