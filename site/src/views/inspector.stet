// The settings of whatever is selected.
import icons { Icon }
import ../rules/areas { areas_of }
import ../rules/dimensions { Angle }
import ../rules/packing { StallId }
import ../rules/pieces { corner_name, row_name, stall_name }
import ../rules/plan {
  Door, Flow, GateKind, Mark, Side, StallKind, least_extent, most_extent, spot_near,
}
import ../rules/vectors { Ruler }
import ../state/commands
import ../state/document { change }
import ./controls { Choices, IconButton, LengthField }

pub view Inspector() {
  piece = document.selection else return

  <section id="inspector" key={piece}>
    match piece {
      :corner(i) => <CornerSettings index={i}/>
      :gate(i) => <GateSettings index={i}/>
      :obstacle(i) => <ObstacleSettings index={i}/>
      :aisle(i) => <AisleSettings index={i}/>
      :stall(id) => <StallSettings id={id}/>
    }
  </section>
}

view Title(text: Str) {
  <header>
    <h2>{text}</h2>
    <IconButton label="Delete" icon={icons.trash_2} on.click={commands.run(:delete)}/>
  </header>
}

view CornerSettings(index: Size) {
  live corners = document.plan.corners

  fn set_distance(neighbor: Size, length: Int) {
    moved = spot_near(Ruler(@corners[neighbor].vec(), @corners[index].vec()).at(F64(length)))
    change(plan => plan.corners[index] = moved)
  }

  <Title text="Corner {corner_name(index)}"/>
  <div class="fields">
    for step in [-1, 1] {
      neighbor = (index + step).floor_mod(@corners.size)
      <LengthField
        label="Distance from {corner_name(neighbor)}"
        length={@corners[index].distance_to(@corners[neighbor])}
        least={least_extent}
        most={most_extent}
        on.enter={set_distance(neighbor, value)}
      />
    }
  </div>
  <p class="muted">"Drag a yellow dot to add a corner beside this one."</p>
}

view GateSettings(index: Size) {
  live gate = document.plan.gates[index]

  <Title text="Gate {index + 1}"/>
  <Choices label="Kind of gate">
    for kind in GateKind.all {
      <button
        aria-pressed={@gate.kind == kind}
        on.click={change(plan => plan.gates[index].kind = kind)}
      >
        {kind.label}
      </button>
    }
  </Choices>
  <LengthField
    label="Width"
    length={@gate.width}
    on.enter={change(plan => plan.gates[index].width = value)}
  />
}

view ObstacleSettings(index: Size) {
  live obstacle = document.plan.obstacles[index]
  live area = areas_of(document.plan).first_where(it => it.index == index)

  <Title text={@area?.name else @obstacle.kind.label}/>
  <div class="fields">
    <LengthField
      label="Width"
      length={@obstacle.width}
      least={least_extent}
      most={most_extent}
      on.enter={change(plan => plan.obstacles[index].width = value)}
    />
    <LengthField
      label="Depth"
      length={@obstacle.depth}
      least={least_extent}
      most={most_extent}
      on.enter={change(plan => plan.obstacles[index].depth = value)}
    />
    <label>
      "Turn (°)"
      <input value={@obstacle.turn} on.change={change(plan => plan.obstacles[index].turn = value)}/>
    </label>
  </div>
}

view AisleSettings(index: Size) {
  live aisle = document.plan.aisles[index]
  live is_two_way = @aisle.flow == :two_way

  fn set_flow(flow: Flow) { change(plan => plan.aisles[index].flow = flow) }

  fn set_row(side: Side, is_on: Bool) {
    change(plan => plan.aisles[index].rows[Int(side)].is_on = is_on)
  }

  <Title text="Aisle {index + 1}"/>
  <div class="direction">
    <Choices label="Traffic">
      <button aria-pressed={not @is_two_way} on.click={if @is_two_way { set_flow(:forward) }}>
        "One-way"
      </button>
      <button aria-pressed={@is_two_way} on.click={set_flow(:two_way)}>"Two-way"</button>
    </Choices>
    <button
      disabled={@is_two_way}
      on.click={set_flow(if @aisle.flow == :forward { :backward } else { :forward })}
    >
      <Icon name={icons.arrow_left_right}/>"Reverse"
    </button>
  </div>
  <Choices label="Stall angle">
    for angle in Angle.all {
      <button
        aria-pressed={@aisle.angle == angle}
        on.click={change(plan => plan.aisles[index].angle = angle)}
      >
        "{angle.degrees}°"
      </button>
    }
  </Choices>
  <div class="row">
    for side in Side.all {
      <label>
        <input type="checkbox" checked={@aisle.row(side).is_on} on.change={set_row(side, checked)}/>
        "Row {row_name(index, side)}"
      </label>
    }
    <button
      class="end"
      data-tip="Slide the rows to where the most stalls fit"
      on.click={commands.fit_rows(index)}
    >
      <Icon name={icons.wand_sparkles}/>"Best fit"
    </button>
  </div>
}

view StallSettings(id: StallId) {
  live mark = document.plan.aisles[id.aisle].row(id.side).mark(id.slot)

  <header>
    <h2>"Stall {stall_name(id)}"</h2>
    if document.survey.find(id) is some(found) {
      <span class={if found.verdict == :counted { "badge success" } else { "badge danger" }}>
        {found.verdict.label}
      </span>
    }
  </header>
  <Choices label="Kind of stall">
    for kind in StallKind.all {
      <button
        aria-pressed={@mark.kind == kind}
        on.click={document.mark_stall(id, Mark { ..@mark, kind })}
      >
        {kind.label}
      </button>
    }
  </Choices>
  if @mark.kind.is_accessible {
    <p class="muted">"Its side space can be shared with a neighbor."</p>
    <Choices label="Side space">
      for door in Door.all {
        <button
          aria-pressed={@mark.space_on == door}
          on.click={document.mark_stall(id, Mark { ..@mark, space_on: door })}
        >
          {door.label}
        </button>
      }
    </Choices>
  }
}
