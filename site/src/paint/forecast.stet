// Shows what a flop would do, before it's made.
import browser
import ./mattress { corner_of, outline }
import ./pen { disc, glow, ink, line, placed, shape, write }
import ./sleepers
import ../bed { Sleeper, blanket_columns, blanket_rows }
import ../bounce { Flight, flight_of }
import ../grid { Square }
import ../scene { Figure, Scene }
import ../surface { Point, Surface, middle_of, mix }
import ../turn { Turn }

const bounce_color = "#ff8a5c"
const roll_color = "#7dffc4"
const hit_color = "#fff36b"

// The marks that go under the numbers: where you'd land, and where everything would end up.
pub fn draw_moves(pen: CanvasRenderingContext2D, scene: Scene, turn: Turn) {
  claim draw_blanket_ghost.calls.size == 1
  claim before draw_blanket_ghost(_, _, shown) { shown == turn }
  claim draw_journey.calls.size == turn.before.sleepers.size
  claim before draw_journey(_, _, was, landed, last) {
    i = draw_journey.calls.size
    was == turn.before.sleepers[i]
      and landed == turn.stages[0].sleepers[i].square
      and last == turn.after().sleepers[i].square
  }

  // A wait lands nowhere, and throws nobody.
  claim draw_target.calls.size == if turn.flop == :wait { 0 } else { 1 }
  claim draw_hit.calls.size == if turn.flop == :wait { 0 } else { turn.before.sleepers.size }
  claim before draw_hit(_, _, flight) {
    turn.flop is :onto(square)
      and flight == flight_of(turn.before.sleepers[draw_hit.calls.size], turn.before, square)
  }

  surface = scene.surface
  if turn.flop is :onto(square) { draw_target(pen, surface.at(middle_of(square))) }
  draw_blanket_ghost(pen, surface, turn)
  for i, was in turn.before.sleepers {
    (landed, last) = (turn.stages[0].sleepers[i].square, turn.after().sleepers[i].square)
    draw_journey(pen, surface, was, landed, last)
  }

  // The hits come last, so that no face or arrow hides one.
  :onto(square) = turn.flop else return
  for was in turn.before.sleepers { draw_hit(pen, surface, flight_of(was, turn.before, square)) }
}

// If a sleeper stops the flight, an arrow goes on from where it ends, and bursts against them.
fn draw_hit(pen: CanvasRenderingContext2D, surface: Surface, flight: Flight) {
  claim draw_burst.calls.size == if flight.hits is none { 0 } else { 1 }
  claim before draw_burst(_, tail, tip) {
    flight.hits is some(hit)
      and identical(tail, surface.at(middle_of(flight.to)))
      and identical(tip, surface.at(middle_of(hit)))
  }

  hit = flight.hits else return
  (from, to) = (surface.at(middle_of(flight.to)), surface.at(middle_of(hit)))

  // Two numbers lie on the diagonal that rises to the right, so there the mark passes below them.
  is_rising = (hit.column - flight.to.column) * (hit.row - flight.to.row) < 0
  aside = if is_rising { 17.0 } else { 0.0 }
  placed(pen, aside, aside, () => draw_burst(pen, from, to))
}

fn draw_burst(pen: CanvasRenderingContext2D, from: Point, to: Point) {
  burst = "M0 -25 L6 -13 L18 -18 L13 -6 L25 0 L13 6 L18 18 L6 13 L0 25 L-6 13 L-18 18 L-13 6 "
    + "L-25 0 L-13 -6 L-18 -18 L-6 -13 Z"

  at = part_way(from, to, 0.54)
  placed(pen, at.x, at.y, () => {
    line(pen, burst, ink, 5.0)
    shape(pen, burst, hit_color)
  })

  // An arrow stops short of both ends, so this one is set back to end in the burst.
  draw_arrow(pen, part_way(from, to, -0.15), part_way(from, to, 0.77), 0.0, bounce_color)
}

fn part_way(from: Point, to: Point, share: F64) -> Point {
  Point { x: mix(from.x, to.x, share), y: mix(from.y, to.y, share) }
}

// One sleeper's bounce and roll, and their face where they would end up.
fn draw_journey(
  pen: CanvasRenderingContext2D,
  surface: Surface,
  was: Sleeper,
  landed: Square,
  last: Square,
) {
  claim draw_arrow.calls.size == [landed != was.square, last != landed].count(it => it)
  claim before draw_arrow(_, tail, tip, _, color) {
    is_bounce = landed != was.square and not draw_arrow called
    (start, end) = if is_bounce { (was.square, landed) } else { (landed, last) }
    identical(tail, surface.at(middle_of(start)))
      and identical(tip, surface.at(middle_of(end)))
      and color == if is_bounce { bounce_color } else { roll_color }
  }

  (from, via, to) =
    (surface.at(middle_of(was.square)), surface.at(middle_of(landed)), surface.at(middle_of(last)))
  if last != was.square {
    pen.global_alpha = 0.7
    placed(
      pen,
      to.x,
      to.y - 14.0,
      size: 0.8,
      () => sleepers.draw_portrait(pen, was.who, :dozing, 0.0),
    )
    pen.global_alpha = 1
  }

  if landed != was.square { draw_arrow(pen, from, via, 30.0, bounce_color) }
  if last != landed { draw_arrow(pen, via, to, 0.0, roll_color) }
}

fn draw_target(pen: CanvasRenderingContext2D, at: Point) {
  rings =
    "M-30 0 a30 27 0 1 0 60 0 a30 27 0 1 0 -60 0 M-15 0 a15 13.5 0 1 0 30 0 a15 13.5 0 1 0 -30 0"
  placed(pen, at.x, at.y, () => {
    line(pen, rings, ink, 8.0)
    line(pen, rings, bounce_color, 4.5)
    disc(pen, 0.0, 0.0, 4.0, bounce_color)
  })
}

pub fn draw_hint(pen: CanvasRenderingContext2D, surface: Surface, square: Square, clock: F64) {
  star = "M0 -24 L7 -9 L23 -7 L11 4 L14 20 L0 12 L-14 20 L-11 4 L-23 -7 L-7 -9 Z"
  at = surface.at(middle_of(square))
  glow(pen, at.x, at.y, 52.0, "255 220 120", 0.8)
  placed(pen, at.x, at.y, size: 1.0 + 0.1 * (clock * 4.0).sin(), () => {
    line(pen, star, ink, 6.0)
    shape(pen, star, "#ffc93c")
  })
}

fn draw_blanket_ghost(pen: CanvasRenderingContext2D, surface: Surface, turn: Turn) {
  spec last = turn.after().blanket
  claim outline.calls.size == if last == turn.before.blanket { 0 } else { 1 }
  claim before outline(_, x, y, width, height) {
    x == F64(last.column) and y == F64(last.row) and width == 3.0 and height == 2.0
  }

  blanket = turn.after().blanket
  if blanket == turn.before.blanket { return }
  edge =
    outline(surface, F64(blanket.column), F64(blanket.row), F64(blanket_columns), F64(blanket_rows))
  pen.set_line_dash([0.1, 11.0])
  line(pen, edge, "white", 7.5)
  line(pen, edge, "#b8455c", 5.0)
  pen.set_line_dash(List<F64>())
}

// The arrow stops short of both ends, to keep clear of faces, and bows out by `arch`.
fn draw_arrow(pen: CanvasRenderingContext2D, from: Point, to: Point, arch: F64, color: Str) {
  tip = (to.x - from.x).hypot(to.y - from.y) - 26.0
  bow = if to.x < from.x { arch } else { -arch }
  shaft = "M28 0 Q{tip / 2.0 + 14.0} {bow} {tip - 6.0} 0"
  head = "M7 0 L-9 -9 L-9 9 Z"
  placed(pen, from.x, from.y, turn: (to.y - from.y).atan2(to.x - from.x), () => {
    line(pen, shaft, ink, 10.0)
    placed(pen, tip - 6.0, 0.0, turn: (-bow).atan2(tip / 2.0 - 20.0), () => {
      line(pen, head, ink, 5.0)
      shape(pen, head, color)
    })

    line(pen, shaft, color, 5.0)
  })
}

// A tag goes on each sleeper who would be bumped, between their number and their square's sag.
pub fn draw_bumps(pen: CanvasRenderingContext2D, scene: Scene, turn: Turn, size: F64) {
  claim draw_tag.calls.size == scene.figures.size
  claim before draw_tag(_, figure, now) {
    i = draw_tag.calls.size
    identical(figure, scene.figures[i]) and now == turn.after().sleepers[i]
  }

  for i, figure in scene.figures {
    draw_tag(pen, figure, turn.after().sleepers[i], scene.surface, size)
  }
}

fn draw_tag(
  pen: CanvasRenderingContext2D,
  figure: Figure,
  now: Sleeper,
  surface: Surface,
  size: F64,
) {
  claim write.calls.size == if now.bumps_left == figure.bumps_left { 0 } else { 1 }
  claim before write(_, text) {
    text == if now.bumps_left == 0 { "wakes!" } else { "−1" }
  }

  if now.bumps_left == figure.bumps_left { return }
  (text, width, color, text_color) = if now.is_awake() {
    ("wakes!", 42.0, "#d5293f", "white")
  } else {
    ("−1", 12.0, "#ffe3a8", ink)
  }

  (middle, sag) = (surface.at(figure.spot), corner_of(figure.spot, surface))
  placed(pen, middle.x, sag.y - 22.0 * size, size: size, () => {
    line(pen, "M{-width / 2.0} 0 h{width}", color, 20.0)
    write(pen, text, 0.0, 0.5, 14.0, text_color)
  })
}
