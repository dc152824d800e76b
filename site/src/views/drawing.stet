// The lot as it will be painted. The board and the crew sheet both show this, in their own colors.
import ../rules/lengths { in_feet }
import ../rules/markings { Markings, blue_square }
import ../rules/plan { Gate, Obstacle, Plan }
import ../rules/shapes { Segment }
import ../rules/survey { Survey }
import ../rules/vectors { Vec }
import ../rules/zones { ZonePaint }
import ./labels { Labels, tag_height }
import ./paths

const wheelchair =
  "M10 2.5a1 1 0 1 0 .1 0M10 7V14H16L19 20M10 10H15M6.6 11.2A5.4 5.4 0 1 0 14.4 17.6"

pub view Pavement(plan: Plan) {
  <path class="asphalt" d={paths.ring(plan.corners)}/>
  <g class="aisles">
    for i, aisle in plan.aisles key i {
      <path class="aisle" d={paths.quad(aisle.pavement(plan.dimensions))}/>
    }
  </g>
}

pub view Paintwork(survey: Survey, markings: Markings) {
  for i, stall in survey.counted key i {
    <path class="stall" data-kind={stall.mark.kind} d={paths.quad(stall.bay.shape)}/>
  }
  <path class="hatching" d={paths.segments(markings.hatching)}/>
  <path class="lines" d={paths.segments(markings.lines)}/>
  for i, arrow in markings.arrows key i {
    <path class="arrow" d="M-4 -.5H.7V-1.5L4 0L.7 1.5V.5H-4Z" transform={paths.placed(arrow)}/>
  }
  for i, symbol in markings.symbols key i {
    <path class="symbol-square" d={paths.quad(blue_square(symbol))}/>
    <path
      class="symbol"
      d={wheelchair}
      transform="{paths.placed(symbol)} rotate(90) scale(.17) translate(-11.5 -11)"
    />
  }
}

pub view Fixtures(plan: Plan, zones: ZonePaint, placed: Labels, feet_per_pixel: F64) {
  live outline = plan.outline()

  for i, obstacle in plan.obstacles key i {
    if not obstacle.kind.is_area { <ObstacleShape obstacle={obstacle}/> }
  }
  for i, gate in plan.gates key i {
    <GateShape gate={gate} outline={@outline} feet_per_pixel={feet_per_pixel}/>
  }

  // These go on top, since a wall's own outline would hide a line that runs along it.
  <path class="bars" d={paths.strokes(zones.bars)}/>
  <path class="outlines" d={paths.strokes(zones.white)}/>
  <path class="red-lines" d={paths.strokes(zones.red)}/>
  for i, label in placed.letters + placed.names key i {
    if label.points_to is some(target) {
      line = paths.line([target, label.place.at])
      <path class="leader-backing" d={line}/>
      <path class="leader" d={line}/>
    }
  }
  for tag in placed.rows key tag.text {
    <Tag class="row-tag" text={tag.text} at={tag.place.at} feet_per_pixel={tag.feet_per_pixel}/>
  }
  for name in placed.names key name.text {
    <g transform={paths.placed(name.place)}>
      <Tag
        class="area-tag"
        text={name.text}
        at={Vec { x: 0.0, y: 0.0 }}
        feet_per_pixel={name.feet_per_pixel}
      />
    </g>
  }
  for i, letter in placed.letters key i {
    <g class="corner" transform={paths.pinned(letter.place.at, letter.feet_per_pixel)}>
      <circle r="9"/>
      <text>{letter.text}</text>
    </g>
  }
}

view ObstacleShape(obstacle: Obstacle) {
  live width = in_feet(obstacle.width)
  live depth = in_feet(obstacle.depth)

  <g class="obstacle" data-kind={obstacle.kind} transform={paths.placed(obstacle.pose())}>
    if obstacle.kind == :pole {
      <circle class="glow" r={@width + 3.5}/>
      <circle class="glow" r={@width + 1.0}/>
    }
    <rect x={-@width / 2.0} y={-@depth / 2.0} width={@width} height={@depth}/>
    if obstacle.kind == :drain {
      <path
        class="grate"
        d="M-.25 -.35v.7M0 -.35v.7M.25 -.35v.7"
        transform="scale({@width} {@depth})"
      />
    }
  </g>
}

view GateShape(gate: Gate, outline: List<Segment>, feet_per_pixel: F64) {
  opening = gate.opening(outline) else return
  tag = labels.gate_tag(gate, outline, feet_per_pixel) else return

  <g class="gate" data-kind={gate.kind}>
    <path d={paths.line([opening.start, opening.at(opening.length)])}/>
    <Tag text={tag.text} at={tag.place.at} feet_per_pixel={feet_per_pixel}/>
  </g>
}

// A few words on a rounded label.
pub view Tag(text: Str, at: Vec, feet_per_pixel: F64, ...g) {
  live width = labels.tag_width(text)

  <g ... class="tag" transform={paths.pinned(at, feet_per_pixel)}>
    <rect x={-@width / 2.0} y={-tag_height / 2.0} width={@width} height={tag_height} rx="9"/>
    <text>{text}</text>
  </g>
}
