// The sheet that's printed for the crew: a drawing, what to bring, and where each line goes.
import fields
import icons { Icon }
import extra/data_table { column }
import ../rules/estimate { arrow_area, figure_area, symbol_area }
import ../rules/lengths { show, whole_feet }
import ../rules/markings { side_space_bar_step }
import ../rules/shares { Shares }
import ../rules/tape { AreaSheet, RowSheet, Tie }
import ../rules/zones
import ../state/document
import ./drawing { Fixtures, Paintwork, Pavement }
import ./labels { Frame, Labels }
import ./paths

pub view CrewSheet() {
  live survey = document.survey
  live areas = tape.area_sheets(document.plan)
  live shares = Shares(document.markings)

  <article class="crew-sheet light">
    <header>
      <hgroup>
        <h2>{document.plan.name}</h2>
        <p id="tally">
          "{@survey.counted.size.with_noun("stall")}, including {@survey.accessible_count()} accessible "
          "({@survey.van_count()} van)"
        </p>
      </hgroup>
      <button class="primary" on.click={Window.print()}><Icon name={icons.printer}/>"Print"</button>
    </header>
    if not document.findings.is_empty() {
      <p class="alert">"Not ready to paint: {document.findings.map(it => it.title).join(". ")}."</p>
    }
    if document.rows.is_empty() and @areas.is_empty() {
      <p class="empty">"No stalls count yet, so there's nothing to measure."</p>
    } else {
      <Drawing areas={@areas}/>
      <Quantities/>
      <h3>"Tape measurements"</h3>
      <Instructions has_areas={not @areas.is_empty()}/>
      for row in document.rows {
        <RowMeasurements row={row} footage={@shares.describe(row.owner)}/>
      }
      for area in @areas {
        <AreaMeasurements area={area} footage={@shares.describe(area.owner)}/>
      }
    }
  </article>
}

view Instructions(has_areas: Bool) {
  if not document.rows.is_empty() {
    <p>
      "For each row, chalk the front line from Zero (the green dot) to End, and then the back line. "
      "Begin the back tape square across from Zero. Mark both tapes, and join each pair of marks. "
      "Paint the back line too, except where the tape reads Gap, and close the front of any hatching."
    </p>
  }
  if has_areas {
    <p>
      "For each area, chalk the front line from Zero (the green dot) to End, and then the back line. "
      "Join their ends square across. Outline a fire lane in red, with no bars or lettering. "
      "Outline a hatched area in white, and fill it with white bars."
    </p>
  }
  if has_areas or not document.markings.zones.white.is_empty() {
    <p>
      "In a hatched area, or in hatching that isn't an accessible stall's side space, run one bar "
      "through the middle and the rest {show(zones.bar_spacing)} apart, measured square. They're at "
      "45° to the front line, and lean against angled stalls, as drawn."
    </p>
    <p>
      "Stop the paint of that hatching, and of any area, at the lot's edge and at poles, islands and "
      "buildings, but not at drains. Do paint a line that only runs along the edge or a wall. "
      "Where two overlap, the later one stops at the earlier: fire lanes come first, then hatched "
      "areas, each by number, and then the rows' hatching, by row. Paint lines that are within an "
      "inch of each other as one line, in red if either is red."
    </p>
  }
  <p>
    "A shared line is in the feet of just one row or area: a fire lane, else the first row with a "
    "stall or a side space on it, else the first hatched area, else the first row with hatching on it."
  </p>
}

view Drawing(areas: List<AreaSheet>) {
  live frame = Frame(document.plan)
  live zeros = document.rows.map(it => it.zero_at) + areas.map(it => it.zero_at)
  live placed = Labels.for_sheet(document.plan, document.survey, document.markings, @zeros)

  <svg class="drawing" viewBox={@frame.view_box()} role="img" aria-label="The striping plan">
    <Pavement plan={document.plan}/>
    <Paintwork survey={document.survey} markings={document.markings}/>
    <Fixtures
      plan={document.plan}
      zones={document.markings.zones}
      placed={@placed}
      feet_per_pixel={@frame.feet_per_pixel}
    />
    for i, place in @zeros key i {
      <circle class="zero" r="4" transform={paths.pinned(place, @frame.feet_per_pixel)}/>
    }
  </svg>
}

data Quantity { item: Text, amount: Text, basis: Text }
pub Quantity is fields.Fields

fn Quantity.new(item: Str, amount: Str, basis: Str) -> Quantity { Quantity { item, amount, basis } }

view Quantities() {
  live estimate = document.estimate
  live settings = document.plan.paint
  live rate = "{@settings.coats.with_noun("coat")} at {@settings.coverage} sq ft per gallon"
  live rows = [
    Quantity("White paint", "{@estimate.white} gal", @rate),
    Quantity("Blue paint", "{@estimate.blue} gal", "{symbol_area} sq ft behind each symbol"),
    Quantity("Red paint", "{@estimate.red} gal", @rate),
    Quantity(
      "Lines",
      whole_feet(@estimate.line_length),
      "{show(@settings.line_width)} wide, with shared lines counted once",
    ),
    Quantity(
      "Red lines",
      whole_feet(@estimate.red_length),
      "{show(@settings.line_width)} wide, round the fire lanes",
    ),
    Quantity(
      "Hatching",
      whole_feet(@estimate.hatch_length),
      "Bars about {show(side_space_bar_step)} apart",
    ),
    Quantity("Arrows", "{@estimate.arrows}", "{arrow_area} sq ft each"),
    Quantity("Accessible symbols", "{@estimate.symbols}", "{figure_area} sq ft each"),
  ].filter(it => @estimate.red_length > 0 or it.item is not ("Red paint" | "Red lines"))
  live columns = [
    column("item", "Item", sortable: false),
    column("amount", "Amount", sortable: false, numeric: true),
    column("basis", "Basis", sortable: false, cell_class: "wrap"),
  ]
  live table = data_table.table(@rows, row => row.item, @columns)

  <section>
    <h3>"Quantities"</h3>
    <data_table.Table table={@table} label="Quantities" cards={false}/>
  </section>
}

view RowMeasurements(row: RowSheet, footage: Str) {
  <section class="measurements" id="row-{row.name}">
    <h4>"Row {row.name} " <small>"{row.stalls.with_noun("stall")} at {row.degrees}°"</small></h4>
    <p class="footage">"Paint: {footage}"</p>
    <Baselines zero={row.zero} end={row.end} depth={row.depth}/>
    <ol class="tape">
      for i, reading in row.readings key i {
        <li data-next={reading.next}>
          <b>{show(reading.front)}</b>
          if reading.back != reading.front { <span>" back {show(reading.back)}"</span> }
          <small>" {reading.next.label}"</small>
        </li>
      }
    </ol>
  </section>
}

view AreaMeasurements(area: AreaSheet, footage: Str) {
  <section class="measurements">
    <h4>{area.name}</h4>
    <p class="footage">"Paint: {footage}"</p>
    <Baselines zero={area.zero} end={area.end} depth={area.depth}/>
  </section>
}

view Baselines(zero: Tie, end: Tie, depth: Int) {
  <dl>
    <dt>"Zero"</dt><dd>{zero.directions()}</dd>
    <dt>"End"</dt><dd>{end.directions()}</dd>
    <dt>"Back line"</dt><dd>"{tape.sideways(depth)}, as you face End from Zero."</dd>
  </dl>
}
