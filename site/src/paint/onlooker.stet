// Writing can't be read back from a canvas, so an onlooker is told what each frame had on it. The
// page has nobody looking on, and a test puts itself in that place.
import ../surface { Point }

// `at` is the middle of the text and `size` is its font's, both in the canvas's pixels.
pub data Word { text: Text, at: Point, size: F64 }

// It's told once a frame, since each call that goes to a test is slow.
pub port Onlooker {
  sees(words: [Word])
}

pub data Nobody {}

pub Nobody is Onlooker {
  fn sees(self, _words: [Word]) {}
}

var written = List<Word>()

pub fn note(take word: Word) { @written.push(word) }

pub fn end_frame() {
  Onlooker.sees(@written)
  @written.clear()
}
