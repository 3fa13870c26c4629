// Puts each sleeper's body, head and number in their place. They're drawn separately, so that the
// blanket can go between them.
import browser
import ./pen { disc, glow, ink, line, placed, write }
import ./people
import ./pets
import ../family { Member }
import ../scene { Figure, Mood }
import ../surface { Point, Surface }

// How far the neck is below the middle of the head.
const neck = 14.0

// The heavier someone is, the larger they're drawn.
fn size_of(who: Member) -> F64 { 0.76 + 0.05 * F64(who.weight) }

// Small lungs breathe faster.
fn breath_of(who: Member, clock: F64) -> F64 {
  (clock * (2.6 - 0.18 * F64(who.weight)) + F64(who.weight)).sin()
}

// Runs `draw` with the origin in the middle of the figure's head.
fn posed(pen: CanvasRenderingContext2D, figure: Figure, surface: Surface, draw: fn()) {
  at = surface.at(figure.spot)
  lean = if figure.who.weight % 2 == 0 { 0.14 } else { -0.14 }
  size = size_of(figure.who) * (1.0 + figure.lift / 220.0)
  placed(pen, at.x + 4.0, at.y - figure.lift, turn: figure.spin + lean, size: size, () => {
    pen.translate(0, -19)
    draw()
  })
}

pub fn draw_body(pen: CanvasRenderingContext2D, figure: Figure, surface: Surface, clock: F64) {
  at = surface.at(figure.spot)
  glow(pen, at.x + 4.0, at.y + 14.0, 46.0 * size_of(figure.who), "20 14 70", 0.5)
  breath = breath_of(figure.who, clock)
  posed(pen, figure, surface, () => {
    pen.translate(0, neck)
    match people.Look.from_name(figure.who.name) {
      some(look) => people.draw_body(pen, look, breath)
      none if figure.who == :biscuit => pets.draw_dog_body(pen, breath)
      none => pets.draw_cat_body(pen, breath)
    }
  })
}

pub fn draw_head(pen: CanvasRenderingContext2D, figure: Figure, surface: Surface, clock: F64) {
  breath = breath_of(figure.who, clock)
  posed(pen, figure, surface, () => {
    if figure.mood == :awake { draw_alarm(pen, clock) }
    draw_portrait(pen, figure.who, figure.mood, breath)
  })
}

// Rays burst from the head of whoever has woken.
fn draw_alarm(pen: CanvasRenderingContext2D, clock: F64) {
  glow(pen, 0.0, 0.0, 70.0, "255 70 90", 0.7)
  for ray in -3..=3 {
    length = 12.0 + 3.0 * (clock * 9.0 + F64(ray) * 2.0).sin()
    placed(
      pen,
      0.0,
      0.0,
      turn: F64(ray) * 0.55,
      () => line(pen, "M0 -39 v{-length}", "#ffe14d", 4.0),
    )
  }
}

pub fn draw_portrait(pen: CanvasRenderingContext2D, who: Member, mood: Mood, breath: F64) {
  match people.Look.from_name(who.name) {
    some(look) => people.draw_head(pen, look, mood, breath)
    none if who == :biscuit => pets.draw_dog_head(pen, mood, breath)
    none => pets.draw_cat_head(pen, mood)
  }
}

// Where the number of bumps is shown.
fn above(figure: Figure, surface: Surface) -> Point {
  at = surface.at(figure.spot)
  Point { x: at.x + 26.0, y: at.y - figure.lift - 22.0 - 26.0 * size_of(figure.who) }
}

pub fn draw_bumps_left(pen: CanvasRenderingContext2D, figure: Figure, surface: Surface, size: F64) {
  claim write.calls.size == 1
  claim before write(_, text) { text == "{figure.bumps_left}" }

  at = above(figure, surface)
  is_close = figure.bumps_left <= 1
  placed(pen, at.x, at.y, size: size, () => {
    disc(pen, 0.0, 0.0, 14.5, "white")
    disc(pen, 0.0, 0.0, 12.5, if is_close { "#d5293f" } else { ink })
    write(pen, "{figure.bumps_left}", 0.0, 1.0, 17.0, "white")
  })
}

// Zs drift up from a head that's on a pillow.
pub fn draw_snores(pen: CanvasRenderingContext2D, figure: Figure, surface: Surface, clock: F64) {
  if figure.mood != :cozy { return }
  at = surface.at(figure.spot)
  for offset in [0.0, 0.5] {
    age = (clock * 0.3 + offset + 0.37 * F64(figure.who.weight)).floor_mod(1.0)
    x = at.x - 24.0 - 12.0 * age + 3.0 * (age * 7.0).sin()
    color = "rgb(255 255 255 / {(4.0 * age * (1.0 - age)).to_fixed(2)})"
    placed(pen, x, at.y - 42.0 - 36.0 * age, size: 0.6 + age, () => {
      line(pen, "M-4 -4 h8 l-8 8 h8", color, 2.0)
    })
  }
}
