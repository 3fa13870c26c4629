// The dog and the cat, in the same two parts as a person.
import browser
import ./face
import ./pen { disc, ink, line, oval, shape }
import ../scene { Mood }

const dog_coat = "#d8a868"
const dog_patch = "#7c4c2c"
const cat_coat = "#f08a3c"
const cat_stripe = "#c25a1e"
const cream = "#fff1dc"

pub fn draw_dog_body(pen: CanvasRenderingContext2D, breath: F64) {
  line(pen, "M30 22 q13 -3 {11.0 + breath * 3.0} -19", dog_patch, 7.0)
  oval(pen, 5.0, 21.0, 32.0, 22.0 + breath * 0.8, dog_coat)
  oval(pen, 20.0, 14.0, 12.0, 9.0, dog_patch)
  line(pen, "M-17 24 l-3 16 M-2 28 l0 14 M28 36 l-11 5", dog_coat, 11.0)
  for (x, y) in [(-20.5, 42.0), (-2.0, 44.0), (15.0, 42.0)] { oval(pen, x, y, 6.6, 5.0, cream) }
  line(pen, "M-14 6 Q0 18 14 6", "#d9534f", 5.0)
  disc(pen, 0.0, 17.0, 3.6, "#ffd37a")
}

pub fn draw_dog_head(pen: CanvasRenderingContext2D, mood: Mood, breath: F64) {
  oval(pen, 0.0, 0.0, 22.0, 20.0, dog_coat)
  shape(pen, "M-3 -20 h6 l2 26 h-10 Z", cream)
  shape(pen, "M-11 -18 Q-31 -21 -33 8 Q-31 21 -23 15 Q-17 2 -11 -18 Z", dog_patch)
  shape(pen, "M11 -18 Q31 -21 33 8 Q31 21 23 15 Q17 2 11 -18 Z", dog_patch)
  oval(pen, 3.0, 22.0 + breath, 4.0, 5.5, "#f27a8c")
  oval(pen, 0.0, 13.0, 12.5, 9.0, cream)
  face.draw_eyes(pen, mood)
  oval(pen, 0.0, 9.5, 4.8, 3.4, ink)
  line(pen, "M-6 16 q4 3 6 -2 q2 5 6 2", ink, 1.5)
}

pub fn draw_cat_body(pen: CanvasRenderingContext2D, breath: F64) {
  oval(pen, 8.0, 17.0, 30.0, 23.0 + breath * 0.8, cat_coat)
  line(pen, "M25 0 l-5 8 M34 10 l-9 5 M36 22 l-9 0", cat_stripe, 4.0)
  line(pen, "M35 25 Q30 48 -6 {41.0 + breath * 2.0}", cat_stripe, 10.0)
  disc(pen, -8.0, 40.5 + breath * 2.0, 5.4, cream)
  for x in [-13.0, 3.0] { oval(pen, x, 20.0, 7.0, 5.5, cream) }
}

pub fn draw_cat_head(pen: CanvasRenderingContext2D, mood: Mood) {
  shape(pen, "M-23 -4 L-23 -30 L-4 -17 Z M23 -4 L23 -30 L4 -17 Z", cat_coat)
  shape(pen, "M-20 -11 L-20 -24 L-10 -16 Z M20 -11 L20 -24 L10 -16 Z", "#f9b8b0")
  oval(pen, 0.0, 1.0, 25.0, 20.0, cat_coat)
  line(pen, "M0 -17 v8 M-7 -16 l1 6 M7 -16 l-1 6", cat_stripe, 2.8)
  oval(pen, 0.0, 13.0, 11.0, 7.5, cream)
  face.draw_eyes(pen, mood)
  shape(pen, "M-3.5 8 h7 l-3.5 4 Z", "#e0607a")
  line(pen, "M-6 14 q4 3 6 -2 q2 5 6 2", ink, 1.5)
  line(pen, "M-15 10 l-18 -3 M-15 14 l-17 3 M15 10 l18 -3 M15 14 l17 3", "#6b3a1e", 1.2)
}
