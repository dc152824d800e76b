// The dimension table and the paint's settings, which sit beside the board so that each change
// shows.
import fields
import extra/data_table { column }
import ../rules/dimensions { Angle, Sizes }
import ../state/document { change }
import ./controls { LengthField, LengthInput }

data AngleRow { angle: Angle }
pub AngleRow is fields.Fields

pub view DimensionTable() {
  <StallSizes/>
  <OtherSizes/>
  <PaintSettings/>
}

view StallSizes() {
  live columns = [
    column("angle", "Angle", sortable: false),
    column("width", "Width", has_data: false),
    column("depth", "Depth", has_data: false),
    column("one_way", "One-way", has_data: false),
    column("two_way", "Two-way", has_data: false),
  ]
  live rows = Angle.all.map(angle => AngleRow { angle })
  live table = data_table.table(@rows, row => row.angle.name, @columns)

  <section>
    <h2>"Stalls and their aisles"</h2>
    <data_table.Table table={@table} label="Dimensions by angle" cards={false} class="sizes">
      view cell(row, field) { <SizeCell angle={row.angle} field={field}/> }
    </data_table.Table>
    <small class="muted">
      "Width is square to a stall's lines, and depth is square to the aisle. "
      `Type a length as 8.5, 8' 6" or 102".`
    </small>
  </section>
}

view SizeCell(angle: Angle, field: Str) {
  live sizes = document.plan.dimensions.at(angle)

  fn save(changed: Sizes) {
    change(plan => plan.dimensions.by_angle[Int(angle)] = changed)
  }

  match field {
    "width" => <LengthInput
      label="{angle.degrees}° stall width"
      length={@sizes.width}
      on.enter={save(Sizes { ..@sizes, width: value })}
    />
    "depth" => <LengthInput
      label="{angle.degrees}° stall depth"
      length={@sizes.depth}
      on.enter={save(Sizes { ..@sizes, depth: value })}
    />
    "one_way" => <LengthInput
      label="{angle.degrees}° one-way aisle"
      length={@sizes.one_way}
      on.enter={save(Sizes { ..@sizes, one_way: value })}
    />
    "two_way" => <LengthInput
      label="{angle.degrees}° two-way aisle"
      length={@sizes.two_way}
      on.enter={save(Sizes { ..@sizes, two_way: value })}
    />
    else => <b>"{angle.degrees}°"</b>
  }
}

view OtherSizes() {
  live sizes = document.plan.dimensions

  <section>
    <h2>"Aisles with no stalls"</h2>
    <div class="fields">
      <LengthField
        label="One-way lane"
        length={@sizes.one_way_lane}
        on.enter={change(plan => plan.dimensions.one_way_lane = value)}
      />
      <LengthField
        label="Two-way lane"
        length={@sizes.two_way_lane}
        on.enter={change(plan => plan.dimensions.two_way_lane = value)}
      />
    </div>
  </section>
  <section>
    <h2>"Accessible stalls"</h2>
    <div class="fields">
      <LengthField
        label="Car width"
        length={@sizes.accessible_width}
        on.enter={change(plan => plan.dimensions.accessible_width = value)}
      />
      <LengthField
        label="Van width"
        length={@sizes.van_width}
        on.enter={change(plan => plan.dimensions.van_width = value)}
      />
      <LengthField
        label="Side space"
        length={@sizes.side_space}
        on.enter={change(plan => plan.dimensions.side_space = value)}
      />
    </div>
  </section>
}

view PaintSettings() {
  live paint = document.plan.paint

  <section>
    <h2>"Paint"</h2>
    <div class="fields">
      <LengthField
        label="Line width"
        length={@paint.line_width}
        least={dimensions.thinnest_line}
        most={dimensions.thickest_line}
        on.enter={change(plan => plan.paint.line_width = value)}
      />
      <label>
        "Sq ft per gallon"
        <input
          inputmode="numeric"
          value={@paint.coverage}
          on.change={change(plan => plan.paint.coverage = value)}
        />
      </label>
      <label>
        "Coats"
        <input
          inputmode="numeric"
          value={@paint.coats}
          on.change={change(plan => plan.paint.coats = value)}
        />
      </label>
    </div>
  </section>
}
