// Faces, drawn around the middle of a head whose radius is about 22.
import browser
import ./pen { disc, ink, line, oval }
import ../scene { Mood }

pub fn draw_eyes(pen: CanvasRenderingContext2D, mood: Mood) {
  match mood {
    :cozy | :dozing => line(pen, "M-13 1 q4.5 5 9 0 M4 1 q4.5 5 9 0", ink, 2.0)
    :stirring => {
      line(pen, "M-13 3 q4.5 2 9 0 M-14 -4 l9 2 M5 -5 q5 -3 9 0", ink, 2.0)
      oval(pen, 8.5, 2.5, 4.6, 3.2, "white")
      disc(pen, 8.0, 2.8, 2.2, ink)
      line(pen, "M4 0 h9", ink, 2.0)
    }
    :startled => line(pen, "M-13 -2 l8 4 l-8 3 M13 -2 l-8 4 l8 3", ink, 2.0)
    :awake => {
      for x in [-8.5, 8.5] {
        disc(pen, x, 1.0, 7.6, ink)
        disc(pen, x, 1.0, 6.6, "white")
        disc(pen, x, 1.5, 2.6, ink)
      }
    }
  }
}

// `breath` goes from -1 to 1.
pub fn draw_mouth(pen: CanvasRenderingContext2D, mood: Mood, breath: F64) {
  match mood {
    :cozy => line(pen, "M-5 11.5 q5 5 10 0", "#7a2f3a", 2.0)
    :dozing => oval(pen, 0.0, 13.0, 2.8, 2.4 + breath, "#7a2f3a")
    :stirring => line(pen, "M-5 14 q2.5 -3 5 -1 t5 -1", "#7a2f3a", 2.0)
    :startled | :awake => oval(pen, 0.0, 14.5, 4.2, 4.6, "#7a2f3a")
  }
}

pub fn draw_cheeks(pen: CanvasRenderingContext2D) {
  for x in [-13.5, 13.5] { oval(pen, x, 9.5, 4.4, 3.0, "rgb(240 90 100 / 0.35)") }
}
