// The five people. A head is drawn around its own middle, and a body hangs from its neck.
import browser
import ./face
import ./pen { disc, line, oval, shape }
import ../scene { Mood }

pub table Look | skin: Str | hair: Str | pajamas: Str | trim: Str | belly: F64 {
  dad          | "#e9b48c" | "#5a3a28" | "#d9534f"    | "#f6d5c8" | 31.0
  mum          | "#a96c47" | "#2c1c22" | "#2fa596"    | "#c4f0e4" | 25.0
  ivy          | "#c98d62" | "#7b3fa8" | "#3b3550"    | "#a9a0d0" | 20.0
  otis         | "#c58759" | "#33221f" | "#62ad45"    | "#e4f5b8" | 20.0
  pip          | "#d9a074" | "#5a3a28" | "#f6c433"    | "#fff3c4" | 22.0
}

pub fn draw_body(pen: CanvasRenderingContext2D, look: Look, breath: F64) {
  belly = look.belly + breath * 0.8
  line(pen, "M-9 26 l-3 14 M9 26 q9 6 5 13", look.pajamas, 15.0)
  oval(pen, -14.0, 48.0, 7.0, 5.0, look.skin)
  oval(pen, 16.0, 47.0, 7.0, 5.0, look.skin)
  oval(pen, 0.0, 16.0, belly, 21.0, look.pajamas)
  line(
    pen,
    "M{4.0 - belly} 13 Q0 21 {belly - 4.0} 13 M{7.0 - belly} 24 Q0 32 {belly - 7.0} 24",
    look.trim,
    3.0,
  )

  // One arm is flung up, and the other rests on the belly.
  arms = "M{7.0 - belly} 7 q-13 0 -14 -11 M{belly - 6.0} 6 q10 10 -3 16"
  line(pen, arms, "rgb(0 0 0 / 0.16)", 13.0)
  line(pen, arms, look.pajamas, 10.5)
  disc(pen, -7.5 - belly, -10.0, 5.5, look.skin)
  disc(pen, belly - 14.0, 24.0, 5.5, look.skin)
}

pub fn draw_head(pen: CanvasRenderingContext2D, look: Look, mood: Mood, breath: F64) {
  draw_back_hair(pen, look)
  for x in [-22.0, 22.0] { disc(pen, x, 3.0, 4.6, look.skin) }
  oval(pen, 0.0, 0.0, 22.5, 21.5, look.skin)
  face.draw_cheeks(pen)
  draw_front_hair(pen, look)
  face.draw_eyes(pen, mood)
  face.draw_mouth(pen, mood, breath)
  if look == :dad {
    shape(pen, "M0 6 q-9 -2 -14 7 q9 1 14 -3 q5 4 14 3 q-5 -9 -14 -7 Z", look.hair)
  }

  if look == :pip and mood != :awake { draw_pacifier(pen, breath) }
}

fn draw_back_hair(pen: CanvasRenderingContext2D, look: Look) {
  match look {
    :mum => {
      for curl in 0..9 {
        angle = 2.5 + F64(curl) * 0.553
        disc(pen, 23.0 * angle.cos(), 20.0 * angle.sin(), 10.5, look.hair)
      }
    }
    :ivy => shape(
      pen,
      "M0 -26 Q-30 -26 -28 4 Q-28 20 -35 27 Q-16 32 0 20 Q16 32 35 27 Q28 20 28 4 Q30 -26 0 -26 Z",
      look.hair,
    )
    :otis => {
      shape(pen, "M-20 -16 l0 -15 l10 6 l10 -13 l10 13 l10 -6 l0 15 Z", "#f08a3c")
      disc(pen, 0.0, -1.0, 27.0, look.pajamas)
    }
    :dad | :pip => {}
  }
}

fn draw_front_hair(pen: CanvasRenderingContext2D, look: Look) {
  match look {
    :dad => {
      shape(
        pen,
        "M-22 1 Q-28 -14 -14 -19 Q-18 -8 -22 1 Z M22 1 Q28 -14 14 -19 Q18 -8 22 1 Z",
        look.hair,
      )
      line(pen, "M-5 -20 q1 -6 5 -7 M1 -20 q2 -5 6 -5 M-13 -6 h8 M5 -6 h8", look.hair, 2.2)
    }
    :mum => {
      shape(pen, "M-23 -4 Q-22 -25 0 -24 Q22 -25 23 -4 Q0 -18 -23 -4 Z", look.hair)
      line(pen, "M-22 -11 Q0 -27 22 -11", "#f58fa8", 6.0)
    }
    :ivy => {
      shape(pen, "M-24 6 Q-25 -25 0 -24 Q25 -25 24 4 Q16 -4 11 -13 Q-4 -3 -24 -3 Z", look.hair)
      line(pen, "M-26 0 C-28 -36 28 -36 26 0", "#f4f0ff", 3.5)
      for x in [-26.0, 26.0] { oval(pen, x, 3.0, 5.5, 9.0, "#ff7eb0") }
    }
    :otis => {
      shape(pen, "M-21 -8 Q-14 -23 0 -22 Q14 -23 21 -8 Q0 -14 -21 -8 Z", look.hair)
      shape(pen, "M-17 -16 l6 6 l3 -10 l8 8 l8 -8 l3 10 l6 -6 Q0 -29 -17 -16 Z", "white")
    }
    :pip => line(pen, "M0 -17 c-9 -7 1 -17 6 -11 c3 5 -4 6 -4 3", look.hair, 3.0)
  }
}

fn draw_pacifier(pen: CanvasRenderingContext2D, breath: F64) {
  oval(pen, 0.0, 13.0, 8.5, 5.5, "#5cc4ee")
  disc(pen, 0.0, 13.5 + breath * 0.7, 3.4, "white")
}
