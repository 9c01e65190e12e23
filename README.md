# Bread in the Ground

A terminal game about baking rye bread in the hot ground of an Icelandic lakeshore. You have a
spade, a thermometer, four pots, and ten orders to fill before Saturday's feast.

Melted snow, moss and steam hint at the hot channels under the shore. Some springs pulse, and some
die or wake. Rain cools everything, and then the lake comes up over the beach, where the ground is
hottest. Probe, read the forecast, bury a pot and mark it with a stone. When you dig it up you cut
the loaf, and see a chart of the night that it had.

    stet build
    tmp/main             # a new shore
    tmp/main --seed 1    # the same shore and weather every time

It needs a terminal of 80 by 24, and looks best in color. A week isn't saved.

| Key | | Key | |
|-|-|-|-|
| arrows, `hjkl` | walk | `w` | wait for the next hour |
| `p` | probe the ground | `z` | go home and sleep |
| `b` | bury a pot | `n` | read the notebook, and `w` there to write in it |
| `s` | set a stone, or tip it over | `t` | show or hide readings on the map |
| `d` | dig up a pot, or open or fill a pit | `?`, `q` | recipes and help, quit |

For a first loaf on shore 1, press Space, walk to R12 and probe. Wait until 18:00, then bury, mark
and sleep. Go back in the morning and dig.

## What's proved
These hold on every shore, whatever you do:
- A pot records the real heat of its own ground for every turn from its burial until it's lifted,
  and an order's stars are worked out from that record and the customer's wish alone. Every turn
  counts toward how far it has baked.
- Ground that never passed 60° leaves a loaf raw, ground that never passed 100° doesn't scorch it,
  and a loaf that never fell below 45° isn't soggy.
- A probe notes the heat under your feet. Every reading in the notebook is the heat that its place
  had at the turn that it gives, and no line is ever changed or removed.
- Heat changes only as a turn passes, by one rule whose causes are the spring, the air, the rain, the
  lake and open pits. Only a spring can warm ground above the air. More rain, lake or digging never
  makes that turn's result warmer, and each acts only in the rain, near the water or at or beside a pit.
- There are always four pots, and a buried one stays put until you dig at its place.
- An order is filled at most once, on time, and with bread that can be eaten. An action that's
  refused changes nothing.

## What's only tested
- The exact limits between kinds of loaf, and how many stars each earns.
- The screens and keys, including how times and temperatures are printed.
- The making of shores and weather, the snow and steam, and that you can always fetch a pot.
- That each order, taken alone, can earn three stars. The tests play this out on 20 shores. Nothing
  checks that all 30 stars can be had in one week.

Ranges and indexes that the compiler couldn't prove are checked as the game runs.

## The code
In src/, `game` has her actions, over `shore`, `heat`, `loaf`, `orders` and `notebook`. `land`,
`springs` and `weather` make a shore from a seed. `app` and `view` are the interface, which draws
with `map`, `sidebar`, `board`, `help` and `feast`.
