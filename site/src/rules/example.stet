// The lot that a first visit opens. Its last aisle is a trap, so that there's something to mend.
import ./lengths { foot }
import ./plan { Aisle, Gate, Mark, Obstacle, ObstacleKind, Plan, Row, Spot }
import ./vectors { Point }

fn at(x: Int, y: Int) -> Spot { Point { x: x * foot, y: y * foot } }

fn obstacle(kind: ObstacleKind, center: Spot, width: Int, depth: Int) -> Obstacle {
  Obstacle { kind, center, width: width * foot, depth: depth * foot }
}

pub fn market() -> Plan {
  no_row = Row { is_on: false }
  var by_the_door = Row {}
  by_the_door.marks[6] = Mark { kind: :van }
  by_the_door.marks[7] = Mark { kind: :accessible, space_on: :driver }
  by_the_door.marks[8] = Mark { kind: :accessible }
  by_the_door.marks[9] = Mark { kind: :accessible, space_on: :driver }
  by_the_door.marks[10] = Mark { kind: :accessible }

  Plan {
    name: "Juniper Street Market",
    corners: [
      at(0, 50), at(187, 50), at(187, 4), at(247, 4), at(247, 172), at(229, 222), at(0, 222),
    ],
    gates: [
      Gate { near: at(10, 222), kind: :entrance, width: 16 * foot },
      Gate { near: at(217, 222), kind: :exit, width: 20 * foot },
    ],
    obstacles: [
      obstacle(:building, at(92, 24), 164, 40),
      obstacle(:island, at(22, 110), 8, 32),
      obstacle(:island, at(200, 110), 8, 32),
      obstacle(:pole, at(78, 110), 2, 2),
      obstacle(:pole, at(141, 110), 2, 2),
      obstacle(:drain, at(166, 216), 3, 3),
    ],
    aisles: [
      Aisle { from: at(10, 222), to: at(10, 80), rows: [no_row, no_row] },
      Aisle { from: at(10, 80), to: at(217, 80), flow: :two_way, rows: [by_the_door, Row {}] },
      Aisle { from: at(217, 138), to: at(10, 138), angle: :sixty },
      Aisle { from: at(10, 194), to: at(217, 194), angle: :sixty },
      Aisle { from: at(217, 80), to: at(217, 222), rows: [Row {}, no_row] },
      Aisle { from: at(217, 80), to: at(217, 6) },
    ],
  }
}
