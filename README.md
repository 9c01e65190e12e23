# Bread in the Ground

A terminal game about baking rye bread in the hot ground of an Icelandic lakeshore. You have a
spade, a thermometer, four pots, and ten orders to fill before Saturday's feast.

Melted snow, moss and steam hint at the hot channels under the shore. Some springs pulse, and some
die or wake. Rain cools everything, and then the lake comes up over the beach, where the ground is
hottest. Probe, read the forecast, bury a pot and mark it with a stone. When you dig it up you cut
the loaf, and see a chart of the night that it had. Or lift it uncut, try it with a straw, and finish
it in better ground.

    stet build
    tmp/main             # a new shore
    tmp/main --seed 1    # the same shore and weather every time

It needs a terminal of 80 by 24, and looks best in color. A week isn't saved.

| Key | | Key | |
|-|-|-|-|
| arrows, `hjkl` | walk | `w` | wait for the next hour |
| `p` | probe the ground | `z` | go home and sleep |
| `b` | bury a pot, the uncut one if you have it | `n` | read the notebook, and `w` there to write in it |
| `s` | set a stone, or tip it over | `t` | show or hide readings on the map |
| `d` | dig up a pot, or open or fill a pit | `?` | recipes and help, and `→` there for its second page |
| `u`, `c` | lift a pot uncut, and cut it | `q` | quit |

For a first loaf on shore 1, press Space, walk to R12 and probe. Wait until 18:00, then bury, mark
and sleep. Go back in the morning and dig.

The help has a table of hours for each crumb. They run from a reading that you take before any of the
digging, for a pot that's buried once, in a fresh hole or one that you've just emptied. They're only for
steady ground. Rain during a bake slows it. For about 12 hours after rain or digging the ground is still
warming, so a loaf bakes faster than a reading taken then suggests.

To see whether a spring pulses, stand on it and probe every hour. The notebook puts a day's run of
readings from one place side by side, four to a line:

    Mon 13:10  K6   thermometer 90.4°, 14:10 99.4°, 15:10 103.8°, 16:10 105.8°

## What's proved
These hold on every shore, for every action. The proofs start once a key has become an action, and
they stop before anything is put on the screen. They count time in turns of five minutes. Turning a
turn, a heat and a place into the `Mon 13:10`, `90.4°` and `K6` that you read is only tested.

**Loaves and orders**
- A pot records the real heat of its own ground for every turn from each burial until it's lifted,
  and an order's stars are worked out from that record and the customer's wish alone.
- A moved pot keeps all its burials, end to end. No turn counts twice, and time out of the ground
  counts for nothing.
- No loaf is lost, doubled or swapped. The one that you lift is the one from that hole, and the one
  that you then bury or cut is the one that you carried.
- The straw comes out wet from a raw loaf, sticky from a gummy one, and clean from any other.
- Crumb, crust, sweetness and sogginess follow from the whole record, by the recipes' exact limits.
  Ground that never passed 60° leaves a loaf raw, ground that never passed 100° doesn't scorch it,
  and a loaf that never fell below 45° isn't soggy.
- An order is filled at most once, on time, and with bread that can be eaten. A loaf fills one order
  at most.
- A loaf that's given earns three stars, less one for each fault, but at least one. The faults are each
  shade that it's off, being soggy, and not being sweet or crusty as asked.

**Readings**
- A probe notes the heat under your feet. Every reading in the notebook is the heat that its place
  had at the turn that it gives.
- The notebook gets one true entry for each probe, burial, straw, loaf and remark, and no entry is
  ever changed or removed. Its lines hold each entry once, in order.
- Only readings share a line, four at most, and never ones from two places or two days. A run of
  readings from one place is broken only by another entry, a full line or a new day.
- A line of readings fits 80 columns, and each one after the first is written with its own time.
  It's only tested that the line opens with the right day, time, place and first reading, and that
  the rest are written in order.
- The line under the map ends with your latest reading there, and the time that you took it.

**Heat**
- The ground's heat changes only as a turn passes, and only through its own spring, the air, the rain,
  the lake and open pits. They account for each turn's whole change, to within 0.004° of rounding.
- Rain cools only while it falls, the lake only ground that's under it or less than 12 cm above it,
  and a pit only its own place and the eight around it. Each does so at the rate that NOTES.md gives.
- Only a spring can make ground warmer than the air. If the air is the same, more rain, lake or digging
  never leaves it warmer on that turn, or more than 0.004° warmer on a later one.
- Each spring keeps to its own timetable, whether it's steady, pulses, fades or wakes. One that fades
  or wakes does so gradually, and never turns back.
- A pit opens or closes only where you dig, lift or bury. No other action affects the heat, except
  by letting time pass.
- Until the feast, the map's mark for an open pit is `\/`, or `▲/` with a stone, unless it's under
  water or under your feet.

**Actions**
- There are always four pots, one to a hole. A buried one stays put until you dig at its place, and
  that lifts it, even under water. A stone stays until you tip it or lift its pot.
- An uncut pot can be buried again, with no dough, until it has been out for more than two hours.
- You can mark a pot that you've just buried, and fill a pit that you've just opened, even after
  dark, unless the feast has begun or the week is over.
- Each action takes exactly its time, and floodwater doubles a step or a lift. Only a step or sleep
  moves you.
- An action is refused if a rule forbids it, such as probing after dark, and never otherwise. Those
  rules are in src/game_rules.stet. A refused action changes nothing, and an allowed one can't
  crash. Which reason you're given is only tested.
- The week ends at the feast, or sooner if no order is left, but never with a loaf on the board.
  A pot that you're carrying at 18:00 on Saturday is cut first, once the board is clear.

## What's only tested
- The keys, including which customer each number on the cutting board stands for.
- The screens: the readings on the map, the notebook's page, the forecast, the list of pots, the
  cutting board and the feast. Most colors, and the picture of the loaf, aren't checked.
- The hints, the news that a loaf has set, the thermometer's advice, the help's figures and the total
  of stars.
- That the help's table of hours gives the crumbs that it names, digging included. Every hour of it is
  baked on a model of steady ground, under many springs and skies, in fresh and just emptied holes.
  So are the hours for a crust, and the same model checks the 12 hours of warming.
- The making of shores, weather and orders, the first morning's heat, and the snow, moss and steam.
- That you can walk to all the land and so fetch any pot, and that a shore has ovens that neither
  fail nor flood. These are tried on generated seeds.
- That each order, taken alone, can earn three stars. The tests play this out on 23 shores, and on 8
  they earn all 30 stars in one week. Their baker knows the heat in advance.

## What's checked as it runs
In making a shore and in the interface, the ranges and indexes that the compiler couldn't prove are
checked as the game runs.

## The code
In src/, `game` has her actions, over `shore`, `heat`, `pot`, `loaf`, `orders` and `notebook`.
`land`, `springs` and `weather` make a shore from a seed. `app` and `view` are the interface, which
draws with `map`, `sidebar`, `board`, `help` and `feast`. `game_rules` has the terms for `game`'s
claims.
