# Everyone on One Mattress

A bedtime puzzle, drawn on a canvas. Two parents, three children, a dog and a cat are asleep in one
soft bed. Flop onto it until every head is on a pillow and there's a space left for you, in few flops
and without waking anyone. There's a fortnight of nights, the page deals more, and your best scores are
kept in the browser.

Point at an empty square to see what a flop would do, and click to make it. With a keyboard, Tab to the
bed and use the arrows and Enter. Undo and hints cost nothing, and Undo goes back to the start of the
night. When a key removes or disables whatever has the focus, and nothing else takes it, the bed gets
it, at the square that last had it. Holding U undoes flop after flop, and any other shortcut acts once
however long it's held. Wait, or W, lets everyone roll with nobody bumped.

With a finger or a pen, tap once to look and again on the same square to flop. That goes for every pen,
even one that can hover. A forecast that's showing for any other reason, such as the focus or hovering,
isn't a first tap. A tap flops only while the panel asks for it, which lasts until it has other news, or
the focus or the mouse moves the forecast. A pen can hover elsewhere meanwhile, and the tapped square's
forecast is back once it has gone.

    stet run --watch    # serves it at http://127.0.0.1:8080
    stet test           # the page tests need Chromium
    stet test --scripts # adds those in test/, which need Python too
    stet test --browser # adds a game of 1,001 flops, which takes minutes
    stet prove
    slow/every_night.sh # deals all 29,997 nights, which takes three minutes
    stet release        # writes the site to site/dist

Squares are named by the letters A to G on the headboard and the numbers 1 to 5 down the left rail.
A hint keeps you on course if you can still make par. Otherwise it offers a flop whenever four or
fewer can win, and failing that, says how many to undo. It always names a square, and never Wait.

A reload reopens the night that you last played or chose, with its flops, even if someone has woken.
If that was a night of the fortnight and had just been won, or what was kept can't be read or has a
flop that the rules refuse, the page opens at the first of the fourteen that isn't won, and no stars
are lost. With two tabs, each goes on with its own night and the latest change is kept. Restart and
choosing another night drop the flops without asking. Choosing the night that you're on keeps them,
even if someone has woken, and starts it afresh only if it's won. If the browser can't save, a notice
says so and the game goes on.

Saved scores aren't checked. One that's edited by hand is believed, even if it beats par. If one isn't
a number, all the stars go, and the old text is kept under "mattress-scores.unread".

The page fits any window that's at least 320 wide and 568 high, or 568 wide and 300 high, and never
scrolls sideways. Each night opens with its title and all five rows in sight, after a reload too. When
it ends, the whole banner is brought into sight, and hides no square. In a sideways window that's no
more than 480 high, the bed stays put, and the banner and the panel scroll beside it.

In high-contrast mode, every label can be read in the light theme and the dark. The current night has
the theme's highlight, and so has Sound while it's on.

It's written in Stet, whose pages are experimental. It has only been tried in Chromium.

## The rules

- **Sag.** A sleeper adds three times their weight to their own square, twice their weight one step
  away, and their weight two steps away. So of two sleepers, the lighter rolls toward the heavier.
- **A flop** goes on an empty square. Everyone in the eight squares around it is bumped, and the light
  ones fly straight away by one or two squares. The edge stops them, and so does another sleeper, who
  is bumped too.
- **Rolls** follow, heaviest first, with the sag worked out again after each. A sleeper rolls once, to
  the deepest of the free squares above, below and beside them, if it's deeper than their own. Ties go
  up, then left, right and down. A sleeper who has just woken doesn't roll.
- **The blanket** is dragged one square by every roll, as far as the edge. Nobody under it is bumped.
  After a flop, the panel names anyone who would have been bumped but for the blanket.
- **Waking.** The number above a sleeper is how many more bumps will wake them, which ends the night.

The brief left two things open that shape the game. **A pillow holds its sleeper** until they're
bounced off it, since otherwise everyone slides into one heap around Dad. And **your space** is two
marked squares: the gold pillow and the one below it. Each says YOU while it's empty, over the blanket
if that's there.

## Waiting

A wait is a flop on no square. Nobody is bumped or bounced, and everyone rolls by the usual rules and
drags the blanket. It counts as one flop, in the panel, the stars and your best score, and it can win
the night. Undo takes it back, and a reload keeps it.

One click, tap or key press does it, and a double click is one wait. Pointing at Wait, or tabbing to
it, shows its forecast. While the bed is still moving, it only hurries it along. It's disabled while the
bed is being made, and once the last flop of a night that's over has played.

A wait that can't be made changes nothing and isn't counted. The panel gives one of two reasons:

- **"Nobody would roll."**
- **It would be a shortcut.** That can only happen on a crowded bed, where every empty square is beside
  someone, since a flop that's beside nobody does just what a wait does. There a wait is refused if it
  would lead to a win in four flops or fewer, itself included, that flops on squares can't make as
  quickly. So is one on a dealt night's first bed that would start a win at par. Any other is allowed.

## Dealt nights

Under the fortnight, Nights deals three kinds: **Calm** has par 2, **Restless** par 3 and **Rowdy**
par 4. Each is numbered from 1 to 9999, and a name such as "Restless 417" is the same bed for everyone,
always. Every dealt night has:

- All seven sleepers, at least four of them without a pillow. They have their usual bumps, except that
  on a Rowdy night just one of them is one bump from waking.
- Eight to ten pillows, at least four of them in row 1. One of those is yours, with none below it.
- A true par: it can be won in that many flops, and in no fewer.
- No win at par that starts with a wait, or with a flop that has nobody in the eight squares around it.

Each kind's row offers the lowest number that you haven't won, or 1 once you've won them all. A number
is written in plain digits, and spaces around it or zeros before it do no harm. Choosing one by
keyboard gives the bed the focus. While a night is being dealt the page says "Making the bed…". A press
that begins then is never a flop, and Undo, Restart, Hint and Wait do nothing. You can still choose
another night.

After a win, "Next night" or a reload opens the next number of that kind, and after 9999 comes 1. Each
dealt night has its own best score, which doesn't count toward the fortnight's 42 stars.

"Copy link" copies the page's address, ending in `?night=restless-417`, or shows it if the browser
refuses. Opening a link is like choosing that night. If it's the night that was kept and isn't won, its
flops are still there, even if someone has woken. A link acts once, since the page takes it out of the
address bar. One that names no dealt night, in lower case, opens the page as usual and says "There's no
such night."

The dealer seeds Stet's `random` with the name, scatters the family, flops at random and puts pillows
where they end up. It does that again until a bed passes the check in fairness.stet. So a change to the
dealer, the check, the rules or `random` can alter the beds, and the scores and links that people have
would then stand for others. The tests hold fingerprints of the beds: **if one fails, undo the change.**
A night is dealt in a worker, or on the page if none has answered in two seconds. The slowest, Rowdy
2973, takes about half a second. So once the page has opened, a bed is ready within five seconds
whatever the connection does, and nothing changes if that comes back later.

## What's proved

These hold for every bed and every flop, in code that runs to its end. Nothing proves that it never
panics. What the panel says, such as who was bumped or why a wait was refused, is only tested.

**The rules**

- The sag at a square is the whole-number sum of every sleeper's effect, as given above.
- Nobody shares a square.
- A flight goes straight away from the flop, never passes over anybody, and is cut short only by the
  edge or a sleeper.
- A sleeper is bumped just when they're beside the flop or someone flies into them, and they aren't
  under the blanket. They count as spared just when the blanket is all that kept them from a bump.
- A flop takes one from the number of each sleeper that it bumps, and nothing from anyone else. Nobody
  wakes whose number was above one, who was under the blanket, or who lay more than three squares away.
- A sleeper rolls only to their lowest free neighbor, only downhill, and at most once in a flop. If
  they're asleep, have no pillow and have a lower free neighbor, they do roll. If they have a pillow or
  have just woken, they don't.
- The rolls go one at a time, heaviest first. Ties go up, then left, right and down.
- Each roll moves the blanket the same way, unless it would leave the bed.
- A flop on a square is refused just when that's taken or the night is over, and then changes nothing.
- A night is won just when everyone is asleep on a pillow and your space is empty. That's just when
  the figures behind the panel's three goals are all met.

The helpers that these claims share with the code, such as the distance between squares and which are
free, around a flop or under the blanket, have claims of their own. Each sleeper's weight and bounce
are taken from the table in family.stet, whose numbers are only tested.

**Waiting**

- A wait never bumps, bounces or wakes anyone. It's just the rolls, by the rules above.
- It's refused when the night is over, nobody would roll, or it would be a shortcut as given above, and
  then changes nothing. That the game takes every other wait is only tested.
- If you can win in four flops or fewer with waits, you can win as quickly without them. That's because
  each wait is checked as it's made, and refused if it's a shortcut.

**Dealt nights**

- A dealt night can be won in its kind's par, and in no fewer flops, waits included. No win at par
  starts with a wait, or with a flop that's beside nobody. For flops on squares, that's because only a
  bed that passes the dealer's check is dealt. For waits, it also relies on shortcuts being refused.
  That the dealer always finds a bed is only tested, for every name.
- A dealt night's bed depends on nothing but its name. That it's the same in a browser as in the tests,
  and the same as it was before a change, is only tested.
- No two nights share a title, which is what scores and the kept night are saved under. A dealt night's
  title and its link's ending read back as that night. Reading and writing the address are only tested.

**The page's game**

- The bed is always just what the counted flops make of the night's first bed.
- A flop adds the square or the wait that it's given. An undo takes off just the last flop, whenever
  there is one, however many came before. Neither changes anything while a bed is being made. Starting
  one of the fortnight, or restarting any night, leaves no flops. How a dealt night starts is only
  tested.
- A kept game that isn't won reopens just as it was. A reopened game always has the night and the flops
  that were kept, and isn't won. That each change is written to the browser, and read back as the page
  opens, is only tested.
- The game changes only by a flop, an undo or opening a night. Those are all in session.stet, and no
  other file can change it. A function added there could still put back an earlier game.
- Only the code for the squares, Wait and the keys can make a flop. Only the code for the keys, the
  panel, the banner, Nights and opening the page can undo one or start a night. Hints and the animation
  can do none of these. What each press does is only tested: that pointing changes nothing, and that
  Wait and W make just a wait.
- Once its bed is ready, choosing the night that you're on leaves the game just as it was, unless it's
  won. Nights has no other way to start a night. That each card and row chooses its own night is only
  tested.
- A score is recorded only for a game that's won, under that night, and as the number of flops that won
  it. Recording keeps the better score, and leaves other nights' alone. That it's recorded in the saved
  scores, that those are read back, and how many stars it earns are only tested.
- A hint never sends you back from a bed that four flops or fewer can win, waits included. The flop that
  it offers, and how many flops it says to undo, are only tested. That can be more than you need to undo.

**The picture**

- Each sleeper's number is written once, and is the bumps that they have left in the bed that's shown,
  in the middle of a flop too.
- Each square's sag is written once, and is that bed's sag there.
- A forecast's arrows run from where each sleeper lies, to where its flop would land them, to where
  they'd roll. It tags just those whose number would change, says "wakes!" just for those who'd wake,
  and outlines the blanket where the last roll would leave it, if that's somewhere new.
- A forecast marks a hit just where one sleeper would fly into another, even if the flight is stopped
  at once or the other is under the blanket. It runs from where the flight ends to whoever is hit. A
  wait's forecast has no hits, and no target.

These cover what the painter asks to have drawn, for the bed and the flop that it's given. That it's
given the right ones, where a number or a tag sits, and what ends up on the canvas are only
tested. The claims about the page rely on Stet's model of pages, which is experimental.

## What's checked as it's built or run

- The nights' sketches are read as the page is built. One that's too big, or has no pillow for you,
  stops the build.
- A dealt night's sleepers, bumps and pillows are checked against the list above each time it's dealt.
- That a hint isn't asked for on a night that's won is checked on every call.

## What's only tested

- Random games, on the nights and on beds that are dealt at random, are compared with a second, plain
  version of all the rules, apart from the one on shortcuts.
- Each of the fourteen can be won at par, and an exhaustive search finds no shorter way.
- Numbers 1 to 100 and 9999 of each kind have all that's promised, by a second search. They vary, and
  match their fingerprints. slow/every_night.sh, which the gate doesn't run, finds that all 29,997
  differ and match theirs.
- Choosing a dealt night, its row's figures, "Next night", links, and presses while the bed is being
  made. test/stall.py deals nights while the connection is refused, stalled or trickling.
- Following the hints wins, in as many flops as they promise. From every bed that can still be won at
  par, on the fourteen and on six dealt nights, they keep to par.
- The animation joins up, and ends at the real bed.
- Every number and tag on the canvas is read back, with its place, before each flop of the fourteen
  solutions. The tests hear that from the pen, through paint/onlooker.stet, and not from the pixels.
- The frame's letters and numbers are in line with the squares that they name.
- No writing lies over other writing, and YOU is on each empty square of your space, in random games
  at a phone's size and a laptop's.
- The whole bed is painted at several sizes and zooms, and each square's button lies where the square
  is painted as each night starts.
- In 21 windows, wherever the page was scrolled to, a night opens in sight, and its banner is in sight
  and hides no square.
- Pixels are sampled for two sags' digits, one sleeper's number, the arrows, a hit in each direction,
  the blanket and its outline. The rest of the artwork, with a forecast's faces, was mostly checked by
  eye.
- Where the focus goes, for the keys on each kind of control, with a night under way, lost and won.
- The page: pointer, touch and keys, the goals, stars and saving. Runs of flops, waits, undos,
  hints, restarts and reloads are compared with a plain stack of beds. The sounds run in the tests, but
  nobody has heard them.
- That one tap never flops by itself. A finger's taps are mixed at random with keys and the mouse, and
  test/pen.py plays with Chromium's emulation of a pen.
- High contrast. test/contrast.py measures each label's pixels, in Chromium's emulation of both themes.
- Wait's button, key and forecast, and that the four buttons fit a phone. A night that was kept before
  there were waits still opens.

## The code

It's all in site/src.

| Part | Files |
|-|-|
| Rules | grid, family, bed, bounce, roll, turn, waiting, game, scores, bookmark |
| Puzzles | puzzle, nights, night, sketch, search, hints |
| Dealing | deal, dealer, fairness |
| From a bed to a picture | surface, scene, replay, paint/ |
| State | session, scorebook, nightstand, play, playback, sound |
| Views and their text | app, stage, squares, keyboard, panel, roster, ending, calendar, links, help, commands, words |

The page uses Stet's look, icons, dialog and shortcuts. It leaves out five parts that might have fitted.
extra/undo keeps a limited number of copies, and a game already lists every flop that led to it.
extra/data_table is for rows to sort and filter, and the roster is a legend whose order
is a rule. widgets/list_keys moves along one axis, and the bed has two. widgets/toasts and
widgets/tooltips would cover the bed, so messages go in the panel beside it.
