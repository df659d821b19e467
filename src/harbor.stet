// Draws the harbor: seven stalls along a quay, you and the cat, and the ships.
import extra/tui { Frame, Style }
import ./game { Game }
import ./meaning { Color }
import ./town { Place }

pub const height = 6
pub const wave_length = 7

const label_row = 2
const quay_row = 3
const sea_row = 4

// The `o` in each front is the local.
table stall_art(place: Place) -> (Str, Str, Str, tui.Color) {
  :beach      => (` \|/  `, `__|_o.`, "Beach", :yellow)
  :fish_stall => (`/\/\/\`, `|><>o|`, "Fish", :cyan)
  :cookshop   => (`_||___`, `|() o|`, "Cook", :magenta)
  :lamp_shop  => (`,-**-.`, `|[*]o|`, "Lamp", :yellow)
  :inn        => (`/^^^^\`, `|z  o|`, "Inn", :magenta)
  :bank       => (`/====\`, `|($)o|`, "Bank", :cyan)
  :pier       => (`,--.  `, `|  &o_`, "Pier", :yellow)
}

pub table ink(color: Color?) -> tui.Color {
  some(:red)   => :numbered(9)
  some(:green) => :numbered(10)
  some(:blue)  => :numbered(12)
  none         => :usual
}

// Positions along the quay are counted in strides, so that they don't depend on the map's width.
const strides_per_stall = 6

pub fn position_of(place: Place) -> Int { Int(place) * strides_per_stall + strides_per_stall / 2 }

fn column_of(frame: Frame, position: Int) -> Int {
  position * frame.columns / (Place.all.size * strides_per_stall)
}

// `walker` is your position, and `swell` counts the waves that have passed.
pub fn draw(edit frame: Frame, played: Game, walker: Int, swell: Int) {
  for place in Place.all { draw_stall(edit frame, played, place) }

  column = column_of(frame, walker)
  frame.put(0, quay_row, "═".repeat(frame.columns), Style { dim: true })
  frame.put(column - 2, quay_row, " @ ", Style { bold: true })
  frame.put(column + 1, quay_row, "^.^", Style { color: :yellow })

  draw_sea(edit frame, swell)
  for at, color in Color.all { draw_ship(edit frame, frame.columns - 26 + 9 * at, color) }
}

fn draw_stall(edit frame: Frame, played: Game, place: Place) {
  (roof, front, name, color) = stall_art(place)
  center = column_of(frame, position_of(place))
  frame.put(center - 3, 0, roof, Style { color })
  frame.put(center - 3, 1, front, Style { color })

  (face, face_style): (Str, Style) = if played.is_awaited_at(place) {
    ("!", Style { bold: true, reverse: true })
  } else if played.progress.errand_at(place) is none {
    ("♥", Style { color: ink(:red) })
  } else {
    ("o", Style {})
  }

  frame.put(center + 1, 1, face, face_style)
  label_style = Style { reverse: place == played.place }
  frame.put(center - 3, label_row, "{Int(place) + 1} {name}", label_style)
}

fn draw_sea(edit frame: Frame, swell: Int) {
  for row in sea_row..height {
    for column in 0..frame.columns {
      if (column + swell + 4 * row) % wave_length < 2 {
        frame.put(column, row, "~", Style { color: :blue })
      }
    }
  }
}

fn draw_ship(edit frame: Frame, column: Int, color: Color) {
  frame.put(column, sea_row, " ▟█|▙  ", Style { color: ink(color) })
  frame.put(column, sea_row + 1, `\_____/`, Style {})
}
