// Puts the bed, and what a flop does to it, into words.
import ./bed { Bed }
import ./family { Member }
import ./grid { Square }
import ./hints { Hint }
import ./turn { Turn }

// As in "Dad, Ivy and Pip".
pub fn names(members: [Member]) -> Text {
  labels = members.map(who => Text(who.label))
  if labels.size <= 1 { return labels.join("") }
  "{labels[..labels.size - 1].join(", ")} and {labels[labels.size - 1]}"
}

// Everything that the picture shows on a square, for someone who can't see it.
pub fn describe_square(bed: Bed, square: Square) -> Text {
  var parts: List<Text> = [square.name(), "sag {bed.sag_at(square)}"]
  if bed.sleeper_at(square) is some(sleeper) {
    parts.push("{sleeper.who.label} with {sleeper.bumps_left.with_noun("bump", "bumps")} left")
  }

  if bed.has_pillow(square) { parts.push("pillow") }
  if bed.is_yours(square) { parts.push("your space") }
  if bed.blanket.covers(square) { parts.push("blanket") }
  parts.join(", ")
}

// As in "Bumped: Dad and Pip. Spared by the blanket: Mum. Bounced: Pip. Rolled: Ivy."
pub fn describe_turn(turn: Turn) -> Text {
  var sentences = List<Text>()
  for (label, members) in [
    ("Bumped", turn.bumped()),
    ("Spared by the blanket", turn.spared()),
    ("Bounced", turn.bounced()),
    ("Rolled", turn.rolled()),
  ] {
    if not members.is_empty() { sentences.push("{label}: {names(members)}.") }
  }

  if sentences.is_empty() { "Nobody stirred." } else { sentences.join(" ") }
}

pub const invitation = "Pick an empty square to flop on. Get every head onto a pillow, "
  + "and leave the space marked YOU empty."

pub const nobody_would_roll = "Nobody would roll."
pub const shortcut = "Every empty square is beside someone, and a wait here would be a shortcut."

pub fn taken_by(who: Member) -> Text { "That's {who.label}! Flop onto an empty square." }

pub fn tap_again(square: Square) -> Text { "Tap {square.name()} again to flop there." }

pub fn describe_hint(hint: Hint) -> Text {
  match hint {
    :flop(square, 1) => "Flop on the star, at {square.name()}. That will do it."
    :flop(square, flops) =>
      "Flop on the star, at {square.name()}. You can be in bed in {flops} flops."
    :go_back(flops) =>
      "There's no quick way from here. Undo {flops.with_noun("flop", "flops")}, and ask again."
  }
}

pub table complaint(who: Member) -> Str {
  :dad     => "“Wha… who… is it the bins?”"
  :mum     => "“Do you have any idea what time it is?”"
  :ivy     => "“You are literally ruining my life.”"
  :biscuit => "He has decided that it's time for a walk."
  :otis    => "“Is it morning? Can I have a dinosaur fact?”"
  :pip     => "There's a deep breath, and then the siren."
  :crumpet => "She will remember this."
}
