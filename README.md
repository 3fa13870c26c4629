# Everyone on One Mattress

This is a bedtime puzzle that you play in a browser. Two parents, three children, a dog and a cat are
asleep in one soft bed. You flop onto it to bounce and roll them, until every head is on a pillow and
there's a space left for you. Try to do it in few flops, and without waking anyone.

## Run it, and win the first night

You need Stet, the language that it's written in, and Node 22.15 or later. In this folder, run:

    stet run --watch

1. Open http://127.0.0.1:8080. The first night is called "Lights out", and 3 of its 7 heads are on
   pillows.
2. Find D2, the empty square under the gold pillow. The letters A to G are on the headboard, and the
   numbers 1 to 5 are down the left rail.
3. Point at D2. Arrows forecast what a flop there would do.
4. Click it. Biscuit and Pip bounce away, and four sleepers roll onto pillows.

The banner says "Good night, everyone" with three stars, and "Settled in 1 flop. It can't be done in
fewer." Click "Next night" to go on.

The page has only been tried in Chromium, and Stet's pages are experimental.

## How to play

You win a night when everyone is asleep on a pillow and your space is empty. Your space is the gold
pillow and the square below it. You lose if anyone wakes, but you can always take that flop back.

| To | Use the mouse | Or the keyboard |
|-|-|-|
| See a forecast | Point at an empty square, or at Wait | Tab to the bed and use the arrows, or Tab to Wait |
| Flop | Click the square | Enter |
| Let everyone roll | Wait | W |
| Take back a flop | Undo | U |
| Start the night again | Restart | R |
| Be shown a good square | Hint | H |
| Choose a night | Nights | N |
| Turn the sound off or on | Sound | M |
| Read the help | How to play | ? |

With a finger or a pen, tap a square once to look and again to flop. Undo and hints cost nothing, and
Undo goes all the way back to the start of the night.

### The family

| Sleeper | Weight | Squares that they bounce | Bumps that usually wake them |
|-|-|-|-|
| Dad | 7 | 0 | 4 |
| Mum | 6 | 0 | 2 |
| Ivy, the teenager | 5 | 1 | 5 |
| Biscuit, the dog | 4 | 1 | 3 |
| Otis, aged six | 3 | 1 | 3 |
| Pip, the toddler | 2 | 2 | 2 |
| Crumpet, the cat | 1 | 2 | 3 |

The number above a sleeper is how many more bumps will wake them. On some nights it starts at 1.

### What a flop does

1. **You land** on an empty square, and bump everyone in the eight squares around it.
2. **They bounce** straight away from you, as far as the table says. The edge stops them, and so does
   another sleeper, who is bumped too.
3. **Everyone rolls,** heaviest first. A sleeper rolls once, to the deepest of the free squares above,
   below and beside them, if it's deeper than their own. Ties go up, then left, right and down. A
   sleeper who has just woken doesn't roll, and a pillow holds its sleeper until they're bounced off it.

**The sag** is the small number that says how deep a square is. Each sleeper adds three times their
weight to their own square, twice their weight one step away, and their weight two steps away. So of two
sleepers, the lighter rolls toward the heavier. The sag is worked out again after each roll.

**The blanket** keeps anyone under it from being bumped, and the panel names those whom it spared. Every
roll drags it one square the same way, as far as the edge.

**A wait** is a flop on no square. Nobody is bumped or bounced, and everyone rolls as usual. It counts
as one flop everywhere: it can win the night, it's scored, and it can be undone or kept.

### Nights and stars

A night's par is the fewest flops that can win it. A win at par earns three stars, one or two flops
more earns two, and any other win earns one. The browser keeps your best score for each night.

There's a fortnight of fourteen nights, which is worth 42 stars. Under it, Nights deals three more kinds,
whose stars are counted apart. **Calm** has par 2, **Restless** has par 3 and **Rowdy** has par 4. Each
kind is numbered from 1 to 9999, and a name such as "Restless 417" is always the same bed for everyone.

## The fine points

This file is the only record of the rules, so the rest of them are here.

### Waits and hints

A wait that can't be made changes nothing and isn't counted. The panel gives one of two reasons:

- Nobody would roll.
- It would be a shortcut. That means that it would lead to a win in four flops or fewer, itself included,
  that flops on squares can't make as quickly, or that it would start a win at par from a dealt night's
  first bed. This can only happen when every empty square is beside someone, since a flop that's beside
  nobody does just what a wait does.

Any other wait is allowed. The button is disabled once the last flop of a night that's over has played.

A hint keeps you on course if you can still make par. Otherwise it offers a flop whenever four or fewer
can win, and failing that, it says how many to undo. The flop is always on a square, and never a wait.

### Clicks, taps and keys

- While the bed is still moving, a click on a square or on Wait only hurries it along.
- Any run of quick clicks on a square is one flop. Wait takes one click, tap or key press. A double click
  on it is one wait, and a third click is another.
- A tap flops only while the panel asks for a second tap on that square. That lasts until the panel has
  other news, or the focus or the mouse moves the forecast. A forecast that's showing for any other
  reason, such as the focus or hovering, isn't a first tap.
- Even a pen that can hover takes two taps. It can hover elsewhere between them, and the tapped square's
  forecast is back once it has gone.
- Holding U undoes flop after flop. Any other shortcut acts once, however long it's held.
- When a key removes or disables whatever has the focus, and nothing else takes it, the bed gets it at
  the square that last had it. Choosing a dealt night by keyboard also gives the bed the focus.

### Dealt nights

Every dealt night has:

- All seven sleepers, at least four of them without a pillow. They have their usual bumps, except that
  on a Rowdy night just one of them is one bump from waking.
- Eight to ten pillows, at least four of them in row 1. One of those is yours, with none below it.
- No win at par that starts with a wait, or with a flop that's beside nobody.

Each kind's row in Nights offers the lowest number that you haven't won, or 1 once you've won them all.
You can type another in plain digits, and spaces around it or zeros before it do no harm. After a win,
"Next night" or a reload opens the next number of that kind, and after 9999 comes 1.

While a night is being dealt, the page says "Making the bed…". A press that begins then is never a flop,
Wait is disabled, and Undo, Restart, Hint and W do nothing. You can still choose another night.

A night is dealt in a worker, or on the page if none has answered in two seconds. The slowest, Rowdy
2973, takes about half a second. So once the page has opened, a bed is ready within five seconds whatever
the connection does, and nothing changes if that comes back later.

"Copy link" copies the page's address, ending as in `?night=restless-417`, or shows it if the browser
refuses. Opening a link is like choosing its night, with the kept night as the one that you're on. A link
acts once, since the page takes it out of the address bar. One that names no dealt night, in lower case,
opens the page as usual and says "There's no such night."

### What's kept

A reload reopens the night that you last played or chose, with its flops, even if someone has woken. If
that was one of the fourteen and had just been won, the page opens at the first of them that isn't won.
It does the same if what was kept can't be read or has a flop that the rules refuse. No stars are lost.

Restart and choosing another night drop the flops without asking. Choosing the night that you're on keeps
them, even if someone has woken, and starts it afresh only if it's won.

With two tabs, each goes on with its own night, and the latest change is kept. If the browser can't save,
a notice says so and the game goes on.

Saved scores aren't checked, so one that's edited by hand is believed even if it beats par. If one isn't
a number, all the stars go, and the old text is kept under "mattress-scores.unread".

### The screen

The page fits any window that's at least 320 wide and 568 high, or 568 wide and 300 high, and it never
scrolls sideways. Each night opens with its title and all five rows in sight, after a reload too. When it
ends, the whole banner is brought into sight, and hides no square. In a sideways window that's no more
than 480 high, the bed stays put, and the banner and the panel scroll beside it.

Each square of your space says YOU while it's empty, over the blanket if that's there.

In high-contrast mode, every label can be read in the light theme and the dark. The current night has
the theme's highlight, and so has Sound while it's on.

## What's proved

These hold for every bed and every flop, in code that runs to its end. Nothing proves that it never
panics. The claims about the page rely on Stet's model of pages.

**The rules**

- Each square's sag, each bounce, bump and roll, the order of the rolls and the blanket's moves follow
  the rules in "What a flop does". The numbers in the family's table are only tested, and so is all that
  the panel says, such as who was bumped or why a wait was refused.
- Nobody shares a square, or flies over anybody.
- A flop takes one from the number of each sleeper that it bumps, and nothing from anyone else. Nobody
  wakes whose number was above one, who was under the blanket, or who lay more than three squares away.
- A sleeper counts as spared just when the blanket is all that kept them from a bump.
- A flop on a square is refused just when that's taken or the night is over, and then changes nothing.
- A night is won just when "How to play" says so, which is just when the figures behind the panel's three
  goals are all met.

The helpers that these claims share with the code, such as the distance between squares, have claims of
their own.

**Waits and hints**

- A wait is just the rolls, and never bumps, bounces or wakes anyone.
- It's refused when the night is over, nobody would roll or it would be a shortcut, and then changes
  nothing. That the game takes every other wait is only tested.
- If you can win in four flops or fewer with waits, you can win as quickly without them. That's because
  each wait is checked as it's made.
- A hint never sends you back from a bed that four flops or fewer can win, waits included. The flop that
  it offers, and how many it says to undo, are only tested. That can be more than you need to undo.

**Dealt nights**

- A dealt night's par is true, waits included, and no win at par starts with a wait or a flop that's
  beside nobody. That's because only a bed that passes the dealer's check is dealt, and shortcuts are
  refused. That the dealer always finds a bed is only tested, for every name.
- A dealt night's bed depends on nothing but its name. That it's the same in a browser as in the tests,
  and the same as before a change, is only tested.
- No two nights share a title, which is what scores and the kept night are saved under. A dealt night's
  title and its link's ending read back as that night. Reading and writing the address are only tested.

**The game on the page**

- The bed is always just what the counted flops make of the night's first bed.
- A flop adds the square or the wait that it's given, and an undo takes off just the last flop whenever
  there is one. Neither changes anything while a bed is being made.
- Starting one of the fourteen, or restarting any night, leaves no flops. How a dealt night starts is
  only tested.
- Once its bed is ready, choosing the night that you're on leaves the game as it was, unless it's won.
  Nights has no other way to start a night. That each card and row chooses its own is only tested.
- A kept game that isn't won reopens just as it was. A reopened game always has the night and the flops
  that were kept, and isn't won. Writing it to the browser and reading it back are only tested.
- A score is recorded only for a game that's won, under that night, and as the number of flops that won
  it. Recording keeps the better score, and leaves other nights' alone. That it reaches the saved scores,
  that those are read back, and how many stars it earns are only tested.
- The game changes only by a flop, an undo or opening a night, and only session.stet can change it. A
  function added there could still put back an earlier game.
- Only the code for the squares, Wait and the keys can make a flop. Only the code for the keys, the panel,
  the banner, Nights and opening the page can undo one or start a night. Hints and the animation can do
  none of these. What each press does is only tested, as is that pointing changes nothing.

**The picture**

- Each sleeper's number and each square's sag is written once, and is right for the bed that's shown, in
  the middle of a flop too.
- A forecast's arrows run from where each sleeper lies, to where they'd land, to where they'd roll. It
  tags just those whose number would change, and says "wakes!" just for those who'd wake. It outlines the
  blanket where the last roll would leave it, if that's somewhere new.
- A forecast marks a hit just where one sleeper would fly into another, even if the flight is stopped at
  once or the other is under the blanket. The mark runs from where the flight ends to whoever is hit. A
  wait's forecast has no hits, and no target.

These cover what the painter asks to have drawn, for the bed and the flop that it's given. That it's
given the right ones, where a number or a tag sits, and what ends up on the canvas are only tested.

## What's only tested

- **The rules.** Random games on the fourteen and on random beds are compared with a second, plain version
  of all the rules, apart from the one on shortcuts.
- **Par.** Each of the fourteen can be won at par, and an exhaustive search finds no shorter way.
- **The dealer.** A second search finds that numbers 1 to 100 and 9999 of each kind have all that's
  promised. They vary, and match their fingerprints. slow/every_night.sh finds that all 29,997 differ and
  match theirs. test/stall.py deals nights while the connection is refused, stalled or trickling.
- **Hints.** Following them wins in as many flops as they promise. They keep to par from every bed that
  still can, on the fourteen and on six dealt nights.
- **The page.** Tests play it by mouse, finger and keyboard, and read back what the panel says, the stars,
  Nights, links, saving and where the focus goes. Runs of flops, waits, undos, hints, restarts and reloads
  are compared with a plain stack of beds. A night that was kept before there were waits still opens.
- **Presses.** A finger's taps are mixed at random with keys and the mouse, and one tap never flops by
  itself. test/pen.py plays with Chromium's emulation of a pen, and test/clicks.py makes triple clicks.
- **The writing on the canvas.** Every number and tag is read back with its place, before each flop of the
  fourteen solutions, through paint/onlooker.stet and not from the pixels. The frame's letters and numbers
  are in line with their squares. In random games at a phone's size and a laptop's, YOU shows and no
  writing lies over other writing.
- **The artwork.** The animation joins up, and ends at the real bed. Pixels are sampled for two sags, one
  sleeper's number, the arrows, a hit in each direction, the blanket and its outline. The rest was mostly
  checked by eye. The sounds run in the tests, but nobody has heard them.
- **The screen.** Nights and banners are in sight in 21 windows, and the four buttons fit a phone. The
  whole bed is painted at several sizes and zooms, and each square's button lies on it as a night starts.
  test/contrast.py measures each label's pixels, in Chromium's emulation of both high-contrast themes.

Three things are checked as the page is built or run. A night's sketch that's too big, or has no pillow
for you, stops the build. A dealt night's sleepers, bumps and pillows are checked each time it's dealt.
That a hint isn't asked for on a night that's won is checked on every call.

## Working on it

    stet test           # the page tests need Chromium
    stet test --scripts # adds those in test/, which need Python too
    stet test --browser # adds a game of 1,001 flops, which takes minutes
    stet prove
    slow/every_night.sh # deals all 29,997 nights, which takes three minutes
    stet release        # writes the site to site/dist

**If a test of the fingerprints fails, undo your change.** The dealer seeds Stet's `random` with a night's
name, scatters the family, flops at random and puts pillows where they end up. It does that again until a
bed passes the check in fairness.stet. So a change to the dealer, the check, the rules or `random` can
alter the beds, and the scores and links that people have would then stand for others.

The code is in site/src. Each .tests file is named for what it tests, and they share the helpers in
helpers.tests and tab.tests.

| Part | Files |
|-|-|
| Rules | grid, family, bed, bounce, roll, turn, waiting, game, scores, bookmark |
| Puzzles | puzzle, fortnight, sketch, search, hints |
| Dealing | deal, dealer, fairness, background |
| From a bed to a picture | surface, scene, replay, paint/ |
| The game, and what's saved | session, scorebook, nightstand |
| What the player does | press, aim, play, hinting, choosing, links, keyboard, commands |
| What they see and hear of it | news, words, playback, shown, sound, sight |
| Views | app, stage, squares, panel, roster, ending, calendar, stars, help |

SPEC.md leaves two things open, which the game settles. Your space is two marked squares, and pillows
hold their sleepers because otherwise everyone slides into one heap around Dad.

The page uses Stet's look, icons, dialog and shortcuts, and leaves out five parts that might have fitted.
extra/undo keeps a limited number of copies, and a game already lists every flop that led to it.
extra/data_table is for rows to sort and filter, and the roster is a legend whose order is a rule.
widgets/list_keys moves along one axis, and the bed has two. widgets/toasts and widgets/tooltips would
cover the bed, so messages go in the panel beside it.
