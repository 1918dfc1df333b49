// Pieces and firings for the tests to start from.
import time { Date }
import ./work { Firing, Heat, Piece }

pub fn january(day: Int) -> Date { Date.of(2027, 1, day) else panic("January has no such day") }

pub fn mug() -> Piece {
  Piece {
    name: "Mug",
    student: "Ana",
    width: 120,
    depth: 90,
    height: 80,
    bisque: Heat { low: 950, high: 1060 },
    clay_limit: 1280,
    glaze: Heat { low: 1220, high: 1260 },
    handed_in: january(4),
    due: january(29),
  }
}

pub fn bisque_on(day: Int) -> Firing {
  Firing { kind: :bisque, temperature: 1000, date: january(day) }
}

pub fn glaze_on(day: Int) -> Firing {
  Firing { kind: :glaze, temperature: 1240, date: january(day) }
}
