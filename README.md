# Everyone on One Mattress

A bedtime puzzle, drawn on a canvas. Two parents, three children, a dog and a cat are asleep in one
soft bed. Flop onto it until every head is on a pillow and there's a space left for you, in few flops
and without waking anyone. There are fourteen nights, and your best scores are kept in the browser.

Point at an empty square to see what a flop would do, and click to make it. On a touch screen, tap
once to look and again to flop. With a keyboard, Tab to the bed and use the arrows and Enter. Undo
and hints cost nothing.

    stet run --watch    # serves it at http://127.0.0.1:8080
    stet test           # the page tests need Chromium
    stet prove
    stet release        # writes the site to site/dist

It's written in Stet, whose pages are experimental. It has only been tried in Chromium.

## The rules

- **Sag.** A sleeper adds three times their weight to their own square, twice their weight one step
  away, and their weight two steps away. So of two sleepers, the lighter rolls toward the heavier.
- **A flop** goes on an empty square. Everyone in the eight squares around it is bumped, and the light
  ones fly straight away by one or two squares. The edge stops them, and so does another sleeper, who
  is bumped too.
- **Rolls** follow, heaviest first, with the sag worked out again after each. A sleeper rolls once, to
  the deepest of the free squares above, below and beside them, if it's deeper than their own. Ties go
  up, then left, right and down.
- **The blanket** is dragged one square by every roll, as far as the edge. Nobody under it is bumped.
- **Waking.** The number above a sleeper is how many more bumps will wake them, which ends the night.

The brief left two things open that shape the game. **A pillow holds its sleeper** until they're
bounced off it, since otherwise everyone slides into one heap around Dad. And **your space** is two
marked squares: the gold pillow and the one below it.

## What's proved

These hold for every bed and every flop that runs to its end.

- The sag at a square is the whole-number sum of every sleeper's effect, as given above.
- Nobody shares a square.
- A flight goes straight away from the flop, and is cut short only by the edge or a sleeper.
- A sleeper rolls only to their lowest free neighbor, only downhill, and at most once in a flop. If
  they're asleep, have no pillow and have a lower free neighbor, they do roll.
- Each roll moves the blanket the same way, unless it would leave the bed.
- A flop takes one from the number of each sleeper that it bumps, and nothing from anyone else. Nobody
  wakes whose number was above one, who was under the blanket, or who lay more than three squares away.
- A flop is refused just when its square is taken or the night is over, and then changes nothing.
- A night is won just when everyone is asleep on a pillow and your space is empty.
- Recording a score keeps the better one, and leaves other nights' scores alone.

Those claims share a few small definitions with the code, which are only tested: the distance between
squares, which squares are free, which are around a flop, and which the blanket covers.

## What's only tested

- The order of the rolls, and how ties are broken. Random games are compared with a second, plain
  version of all the rules.
- Every night can be won at par, and an exhaustive search finds no shorter way.
- Following the hints wins, in as many flops as they promise. They look only three flops ahead once
  you've left the stored solution, so they may send you back from a bed that could still be won.
- The animation joins up, and ends at the real bed.
- The page: pointer, touch and keys, the goals, stars and saving, and samples of what the canvas shows.
  Most of the artwork was only checked by eye. The sounds run in the tests, but nobody has heard them.

## The code

It's all in site/src.

| Part | Files |
|-|-|
| Rules | grid, family, bed, bounce, roll, turn, game, scores |
| Puzzles | nights, night, sketch, search, hints |
| From a bed to a picture | surface, scene, replay, paint/ |
| State | play, playback, sound |
| Views and their text | app, stage, squares, panel, roster, ending, calendar, help, commands, words |

The page uses Stet's look, icons, dialog, shortcuts and undo. It leaves out four parts that might
have fitted. extra/data_table is for rows to sort and filter, and the roster is a legend whose order
is a rule. widgets/list_keys moves along one axis, and the bed has two. widgets/toasts and
widgets/tooltips would cover the bed, so messages go in the panel beside it.
