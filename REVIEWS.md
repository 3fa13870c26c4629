# Reviews

## 2027-01-09, at 9564201

One small bug.

### The bug: choosing the night that you're on loses its flops if someone has woken

- **Input.** On night 14, flop on D1, C5, D2 and C1, which wakes Mum. Open Nights and choose night 14,
  which is marked as the current one.
- **Right answer.** Still "4 flops", with "Take it back" on offer. README.md has only Restart and
  choosing *another* night drop the flops. It also says that a link is like choosing its night, and that
  the flops of a kept night that isn't won "are still there, even if someone has woken". The same choice
  one flop earlier keeps them, and so does a reload.
- **What it did.** "0 flops", without warning. Undo is disabled, and a reload doesn't bring them back.
- Dealt nights do it too. On Rowdy 1, E4 wakes Pip. Its link then gives "1 flop", but playing Rowdy 1
  from Nights gives "0 flops".

### For the owner to decide

- **A hint can send you back much further than it needs to.** On night 12, flop on A3 and F5, Wait, and
  flop on C2. The hint says "Undo 4 flops". Yet after one Undo, D2 wins at par.
- **The wait that's refused as a "shortcut" on a dealt night's first bed only equals par.** README.md's
  figures are right: there are 84 such nights, such as Calm 209, and on none would that wait beat par.
  The refusal also tells the player that waiting would have been a best move.
- **One bad saved score takes away all the stars,** as README.md says. With
  `{"best":{"Downhill":1,"x":"y"}}` saved, the next win left Downhill's score only under
  "mattress-scores.unread". I found no way to get there but editing it by hand.
- **After a click on Wait, the next wait's forecast doesn't show until the pointer moves,** though it's
  still on the button. Try night 13.

### What I tried

All of this behaved as README.md says. The page was built and driven in Chromium, in real time.

- 1,200 random flops, waits, undos, restarts and reloads, on the fourteen nights and ten dealt ones. The
  beds, sags, counts and the panel's account of each flop matched a model of my own, which left out the
  rule on shortcuts. Following the hints then won each game.
- A first wait on all 29,997 dealt nights, in a test that isn't committed.
- Double taps on Wait, "Take it back" and "Next night", at widths from 320 up, including where the
  second tap lands on Restart. Holding W, Enter and Space. Shortcuts with Ctrl, Alt or Meta, and in both
  dialogs. Keys and a reload while a bed is being made.
- Two tabs, Back, undoing a win and reloading, the night after 9999, and odd links and numbers.
- Kept nights that are cut short, off the bed or have a refused wait. Full or blocked storage, and no
  worker.

I didn't try another browser, a real phone, a screen reader or the sound.

### What's called proved

I planted four slips in a copy. The prover caught an animation that makes a flop. It passed a wait
that's refused on some beds for no reason, a hint with the wrong number to undo, and a forecast's tags
drawn away from their sleepers. README.md also credits the dealer's check with "no win at par starts
with a wait", which on those 84 nights holds only because the wait is refused.
