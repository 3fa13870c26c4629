# Reviews

## 2027-01-09, at 9564201

One small bug.

### The bug: choosing the night that you're on loses its flops if someone has woken

- **Input.** On night 14, flop on D1, C5, D2 and C1, which wakes Mum. Open Nights and choose night 14,
  which is marked as the current one.
- **Right answer.** Still "4 flops", with "Take it back" on offer. README.md has only Restart and
  choosing *another* night drop the flops. It also says that a link is like choosing its night, and that
  the flops of a kept night that isn't won "are still there, even if someone has woken". The same choice
  one flop earlier keeps them, and so does a reload.
- **What it did.** "0 flops", without warning. Undo is disabled, and a reload doesn't bring them back.
- Dealt nights do it too. On Rowdy 1, E4 wakes Pip. Its link then gives "1 flop", but playing Rowdy 1
  from Nights gives "0 flops".

### For the owner to decide

- **A hint can send you back much further than it needs to.** On night 12, flop on A3 and F5, Wait, and
  flop on C2. The hint says "Undo 4 flops". Yet after one Undo, D2 wins at par.
- **The wait that's refused as a "shortcut" on a dealt night's first bed only equals par.** README.md's
  figures are right: there are 84 such nights, such as Calm 209, and on none would that wait beat par.
  The refusal also tells the player that waiting would have been a best move.
- **One bad saved score takes away all the stars,** as README.md says. With
  `{"best":{"Downhill":1,"x":"y"}}` saved, the next win left Downhill's score only under
  "mattress-scores.unread". I found no way to get there but editing it by hand.
- **After a click on Wait, the next wait's forecast doesn't show until the pointer moves,** though it's
  still on the button. Try night 13.

### What I tried

All of this behaved as README.md says. The page was built and driven in Chromium, in real time.

- 1,200 random flops, waits, undos, restarts and reloads, on the fourteen nights and ten dealt ones. The
  beds, sags, counts and the panel's account of each flop matched a model of my own, which left out the
  rule on shortcuts. Following the hints then won each game.
- A first wait on all 29,997 dealt nights, in a test that isn't committed.
- Double taps on Wait, "Take it back" and "Next night", at widths from 320 up, including where the
  second tap lands on Restart. Holding W, Enter and Space. Shortcuts with Ctrl, Alt or Meta, and in both
  dialogs. Keys and a reload while a bed is being made.
- Two tabs, Back, undoing a win and reloading, the night after 9999, and odd links and numbers.
- Kept nights that are cut short, off the bed or have a refused wait. Full or blocked storage, and no
  worker.

I didn't try another browser, a real phone, a screen reader or the sound.

### What's called proved

I planted four slips in a copy. The prover caught an animation that makes a flop. It passed a wait
that's refused on some beds for no reason, a hint with the wrong number to undo, and a forecast's tags
drawn away from their sleepers. README.md also credits the dealer's check with "no win at par starts
with a wait", which on those 84 nights holds only because the wait is refused.

## 2027-01-09, second review, at 4240c86

Two small bugs, both in how the page is shown. I found no wrong answer and no lost data. The code hasn't
changed since the review above, so its bug still stands.

### Bug 1: on a phone held sideways, "Next night" and "Take it back" are off the screen

- **Input.** By touch at 844 by 340, tap D2 twice to win night 1. Or tap B1 twice on night 8, which
  wakes Mum.
- **Right answer.** The closing banner's button is in sight, as it is at 320 by 568, 568 by 320 and
  1024 by 768. It's the way on, and the page gives it the focus.
- **What it did.** The page jumps down by 286 pixels, which hides the night's title and the count of
  flops, but the banner is still cut off in mid-sentence. Its button lies at 378 to 422, wholly below
  the window. Scrolling on moves the panel and not the banner, and the button is only whole at 432 of
  the page's 459 pixels. The next night then opens down there, with its title, lesson, goals and four
  buttons all out of sight.
- It's the same at 740 by 300 and 915 by 330. At 844 by 390, only the button's top 12 pixels show.

### Bug 2: in high-contrast mode, the current night and the Sound button can't be read

- **Input.** Turn on forced colors, as Windows' contrast themes do. I used Chromium's emulation of them.
  Open the page, and then Nights.
- **Right answer.** Every night and button can be read, as all the others can.
- **What it did.** The current night's number and title are white on white in the light theme, and black
  on near black in the dark one. In the light theme the Sound button is also cream on white while the
  sound is on.

### For the owner to decide

- **A stylus flops on its first tap.** README.md says "On a touch screen, tap once to look and again to
  flop". On night 8, one tap of a pen on B1 wakes Mum. That suits a pen that can hover, but one that
  can't gets no look first.
- **So can a finger, after a number is entered with the keyboard's Enter.** At 390 by 800, type 2 in
  Rowdy's row and press Enter. The bed opens with D3's forecast showing, and one tap there is "1 flop".
  After a tap on Play, the same tap only looks. The focus ring also hides D3's sag at that size.
- **At 640 by 360 the bed is taller than the window,** so rows 1 and 5 can't both be seen whole.
- **A worker whose download stalls leaves "Making the bed…" up.** It was still there after 40 seconds.
  If the download fails, the night is dealt on the page at once.
- **A still bed keeps the processor busy.** With reduced motion and nothing happening, the page worked
  for 5 seconds in 10, on a machine with no GPU.

### What I tried

I looked where the first review didn't, with the released site in Chromium. Apart from the above, it all
held up.

- All 29,997 nights, dealt by the browser's own worker. They match the fingerprints in
  slow/every_night.sh. A solver of my own confirmed each one's sleepers, bumps, pillows and par, waits
  included, and that no win at par starts with a flop beside nobody. The slowest took 0.26 seconds.
- Shortcuts. Within two flops of any dealt night's start, no wait leads to a win in one or two that
  squares can't match. On the tests' bed of Restless 1965, the page refuses the wait and still hints.
- Hints on 95 random beds. The slowest took 0.13 seconds, or 0.8 with the processor slowed six times.
- The sound, measured and not heard: a win, a wait, muting, and muting across a reload. Muting lets a
  lullaby that has begun play out.
- Winning in sixteen sizes of window. Two fingers, a scroll that starts on a square, and turning the
  phone between two taps.
- A double click on a night whose card lies over Restart, holding Enter on Play, and W with Caps Lock
  and on AZERTY. On a Cyrillic layout that key does nothing.
- Copy link over plain HTTP, a worker that's missing or is served as HTML, freezing the tab in
  mid-flop, and quitting the browser and opening it again.
- 120 rounds of dealing, flopping and opening both dialogs. Elements and listeners didn't pile up.

I didn't try another browser, a real phone or pen, or a screen reader, though every button has a name.
As the issue asked, I didn't check again what's called proved.
