// These read back what the pen writes on the canvas, and where.
import random
import test_tabs { BoundingBox, BrowserTab, css, wait }
import ./bed { Bed }
import ./deal { Deal }
import ./dealer { Dealt }
import ./fortnight { nights }
import ./grid { Square }
import ./helpers { at, bed_after }
import ./paint/onlooker { Nobody, Onlooker, Word }
import ./surface { Point, surface_of }
import ./tab { choose_night, open_game, open_game_in, play_dealt, square }
import ./turn { flop_onto }

with test_tabs, Onlooker = Nobody {}

// All the writing that's showing, placed in the picture's own 800 by 730 units.
fn read_everything(tab: BrowserTab) -> List<Word> {
  wait(200ms)
  scale = 800.0 / tab.bounding_box(css(".picture canvas")).width
  frame = Onlooker.sees.calls.last() else panic("nothing has been painted")
  frame.args.words.map(word => Word {
    text: word.text,
    at: Point { x: word.at.x * scale, y: word.at.y * scale },
    size: word.size * scale,
  })
}

// The mattress starts inside the left rail and below the headboard.
fn is_on_frame(word: Word) -> Bool { word.at.x < 36.0 or word.at.y < 115.0 }

// The numbers and tags that are on the mattress.
fn read_picture(tab: BrowserTab) -> List<Word> {
  read_everything(tab).filter(word => word.text != "YOU" and not is_on_frame(word))
}

// What's written near a spot in a square, which is given as shares of its width and height.
fn written_in(words: [Word], bed: Bed, place: Square, across: F64, down: F64) -> Text {
  spot = surface_of(bed).point(F64(place.column) + across, F64(place.row) + down)
  near = words.filter(word => (word.at.x - spot.x).hypot(word.at.y - spot.y) < 22.0)
  near.map(word => word.text).join(" ")
}

fn sags(words: [Word], bed: Bed) -> List<Text> {
  grid.all_squares().map(place => written_in(words, bed, place, 0.18, 0.84))
}

// The number over each sleeper's head, heaviest first, and then any tag that's on their chest.
fn on_sleepers(words: [Word], bed: Bed) -> List<Text> {
  bed.sleepers.map(sleeper => {
    body = surface_of(bed).at(surface.middle_of(sleeper.square))
    above = words.filter(it => 10.0 < it.at.x - body.x < 40.0 and -56.0 < it.at.y - body.y < -35.0)
    on_chest =
      words.filter(it => (it.at.x - body.x).abs() < 5.0 and (it.at.y - body.y).abs() < 22.0)
    (above + on_chest).map(word => word.text).join(" ")
  })
}

fn marked_you(words: [Word], bed: Bed) -> List<Text> {
  marked = grid.all_squares().filter(place => written_in(words, bed, place, 0.5, 0.35) == "YOU")
  marked.map(place => place.name())
}

test "the first night shows each square's sag, and each sleeper's bumps" {
  tab = open_game()
  (words, bed) = (read_picture(tab), nights[0].bed())
  expect sags(words, bed).chunks(7).map(row => row.join(" ")).list() == [
    "9 19 35 32 29 17 12",
    "7 17 29 25 25 16 11",
    "2 5 15 11 10 5 6",
    "1 0 9 10 7 0 3",
    "0 5 10 15 10 5 0",
  ]
  expect on_sleepers(words, bed) == ["4", "2", "5", "3", "3", "2", "3"]
  expect words.size == 35 + 7
}

test "Mum's number counts down to her waking, and the forecast warns of each bump" {
  tab = open_game()
  tab.set_reduced_motion(true)
  choose_night(tab, 2)
  var bed = nights[1].bed(), seen = List<Text>()
  for _ in 0..2 {
    tab.hover(css("h1"))
    tab.hover(square("G5"))
    seen.push(on_sleepers(read_picture(tab), bed)[1])
    tab.click(square("G5"))
    bed = bed_after(bed, "G5")
  }

  seen.push(on_sleepers(read_picture(tab), bed)[1])
  expect seen == ["2 −1", "1 wakes!", "0"] and tab.is_visible("You woke Mum!")
}

test "before each flop of each night, the numbers are the bed's and the tags are the flop's" {
  set_time_limit(5m)
  tab = open_game()
  tab.set_reduced_motion(true)
  for index, night in nights {
    if index > 0 { tab.click("Next night") }
    var bed = night.bed()
    for name in night.solution.words() {
      tab.hover(square(name))
      (words, after) = (read_picture(tab), bed_after(bed, name))
      var expected = List<Text>()
      for i, was in bed.sleepers {
        is_bumped = after.sleepers[i].bumps_left < was.bumps_left
        expected.push("{was.bumps_left}{if is_bumped { " −1" } else { "" }}")
      }

      expect on_sleepers(words, bed) == expected
      expect sags(words, bed) == grid.all_squares().map(place => "{bed.sag_at(place)}")
      tab.click(square(name))
      bed = after
    }
  }
}

test "while a flop plays, the numbers change at the bounce and after each roll" {
  tab = open_game()
  tab.click(square("D2"))
  wait(6s)
  var shown = List<List<Text>>()
  for frame in Onlooker.sees.calls {
    words = frame.args.words.filter(word => not is_on_frame(word))
    numbers = words.map(word => word.text).filter(text => text.to_int() is not none)
    if shown.last() != numbers { shown.push(numbers) }
  }

  // The three heaviest have pillows, so their chances to roll change nothing.
  turn = flop_onto(nights[0].bed(), at("D2")) else panic("the flop was refused")
  beds = [turn.before] + turn.stages[3..]
  expect shown == beds.map(bed => {
    grid.all_squares().map(place => "{bed.sag_at(place)}")
      + bed.sleepers.map(sleeper => "{sleeper.bumps_left}")
  })
}

// The room that a word takes in a wide, bold font.
fn box_of(word: Word) -> BoundingBox {
  (width, height) = (0.65 * word.size * F64(word.text.char_count()), word.size)
  BoundingBox { x: word.at.x - width / 2.0, y: word.at.y - height / 2.0, width, height }
}

fn overlapping(words: [Word]) -> List<Text> {
  var pairs = List<Text>()
  for later, word in words {
    for earlier in words[..later] {
      if box_of(word).overlaps(box_of(earlier)) { pairs.push("{word.text} over {earlier.text}") }
    }
  }

  pairs
}

test "no writing lies over other writing, as random flops heap the family up and wake them" {
  set_time_limit(5m)
  tab = open_game_in(each(390, 1280), 800)
  tab.set_reduced_motion(true)
  var dice = random.new(1), warnings = 0
  for index, night in nights {
    choose_night(tab, index + 1)
    var bed = night.bed()
    for _ in 0..4 {
      var turns = grid.all_squares().filter_map(place => flop_onto(bed, place))
      dice.shuffle(edit turns)
      turn = turns.first_where(it => it.bumped().size >= 2) else break
      :onto(target) = turn.flop else panic("these are all on squares")
      tab.hover(square(target.name()))
      words = read_picture(tab)
      expect words.size == 35 + 7 + turn.bumped().size
      everything = read_everything(tab)
      expect overlapping(everything) == []
      yours = [0, 1].map(row => Square { column: bed.your_column, row })
      expect marked_you(everything, bed) == yours.filter(it => bed.is_free(it)).map(it => it.name())
      warnings += words.count(word => word.text == "wakes!")
      tab.press_in(square(target.name()), "enter")
      tab.hover(css("h1"))
      bed = turn.after()
    }
  }

  expect warnings >= 10
}

test "the frame has each column's letter and each row's number, large enough to read on a phone" {
  tab = open_game_in(each(320, 390, 1280), 800)
  choose_night(tab, each(1, 14))
  (names, numbers) = (read_everything(tab).filter(is_on_frame), read_picture(tab))
  expect names.map(word => word.text).join("") == "ABCDEFG12345"

  // Each is in line with the buttons of all the squares that it names.
  canvas = tab.bounding_box(css(".picture canvas"))
  (scale, buttons) = (canvas.width / 800.0, tab.bounding_boxes(css(".squares button")))
  for i, place in grid.all_squares() {
    (letter, number) = (names[place.column], names[7 + place.row])
    expect letter.text + number.text == place.name()
    expect 0.0 < canvas.x + letter.at.x * scale - buttons[i].x < buttons[i].width
    expect 0.0 < canvas.y + number.at.y * scale - buttons[i].y < buttons[i].height
  }

  expect names.all(name => name.size * scale >= 11.0 and numbers.all(it => it.size < name.size))
}

test "on the last night, YOU shows on the blanket, and aiming at D3 leaves all the writing clear" {
  tab = open_game_in(each(390, 1280), 800)
  choose_night(tab, 14)
  bed = nights[13].bed()
  expect marked_you(read_everything(tab), bed) == ["E2"]
  tab.hover(square("D3"))
  words = read_everything(tab)
  expect marked_you(words, bed) == ["E2"] and on_sleepers(words, bed)[1] == "1 wakes!"
  expect overlapping(words) == []
}

test "a dealt night is painted and forecast as any other, with no writing over other writing" {
  set_time_limit(120s)
  tab = open_game_in(390, 800)
  tab.set_reduced_motion(true)
  play_dealt(tab, "Rowdy", 12)
  layout = Dealt(Deal { kind: :rowdy, number: 12 }).layout
  var bed = layout.bed
  for place in layout.route {
    turn = flop_onto(bed, place) else panic("the flop was refused")
    tab.hover(square(place.name()))
    words = read_picture(tab)
    expect sags(words, bed) == grid.all_squares().map(it => "{bed.sag_at(it)}")
    expect words.size == 35 + 7 + turn.bumped().size and overlapping(read_everything(tab)) == []
    tab.click(square(place.name()))
    bed = turn.after()
  }
}

test "Wait's forecast tags nobody" {
  tab = open_game()
  play_dealt(tab, "Restless", 11)
  tab.set_reduced_motion(true)
  tab.click(square("E5"))
  tab.hover("Wait")
  expect read_picture(tab).size == 35 + 7
}
