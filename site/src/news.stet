// The line in the panel that says what has just happened.
import ./grid { Square }
import ./words

// A first tap is remembered only here, so it counts just as long as the panel asks for a second.
type News = invitation | told(text: Text) | tap_again(square: Square)

var latest = News.invitation

pub live text = match @latest {
  :invitation => Text(words.invitation)
  :told(told) => told
  :tap_again(square) => words.tap_again(square)
}

// The square that a finger or a pen has tapped once.
pub live tapped = if @latest is :tap_again(square) { square } else { none }

pub fn invite() { @latest = :invitation }

pub fn tell(told: Str) { @latest = :told(told) }

pub fn ask_for_second_tap(square: Square) { @latest = :tap_again(square) }
