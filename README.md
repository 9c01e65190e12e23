# Bread in the Ground

This is a terminal game about baking rye bread in the hot ground of an Icelandic lakeshore. You have
a spade, a thermometer and four pots. Ten orders come in before Saturday's feast, and each can earn
three stars.

Melted snow, moss and steam hint at the hot channels under the shore. Some springs pulse, and some
die or wake. Rain cools everything, and then the lake comes up over the beach, where the ground is
hottest. Your job is to find ground that will bake the loaf that was ordered, and to dig it up in time.

    stet build
    tmp/main             # a new shore
    tmp/main --seed 1    # the same shore and weather every time

It needs a terminal of 80 by 24, and looks best in color. A week isn't saved. `q` asks before it
quits, but Ctrl-C ends the week at once, even while you're writing.

## Your first loaf
Run `tmp/main --seed 1`, and type these keys.

| Keys | What happens |
|-|-|
| Space | You close the help, and stand in your hut at 08:00 on Monday. |
| `llkkkkk` | You walk two steps east and five north, to the steaming ground at R12. |
| `p` | You probe it, and the thermometer settles at 104.6°. |
| `wwwwwwwwww` | You wait ten times, until 18:00. |
| `bs` | You bury a pot, and mark it with a stone. |
| `z` | You go home, and sleep until 07:00 on Tuesday. |
| `llkkkkkd` | You walk back, and dig the pot up. |

The cutting board is headed `THE LOAF FROM R12: brown, crusty`. It shows the loaf beside a chart of
its night, with 13h30 in the ground and 576 degree-hours of baking. Gróa ordered a brown loaf, so
press `2` to give it to her:

    ★★★ Gróa eats a slice with closed eyes, and says it's just like Grandmother's.

## The rest of the week

| Key | | Key | |
|-|-|-|-|
| arrows, `hjkl` | walk | `w` | wait for the next hour |
| `p` | probe the ground | `z` | go home and sleep |
| `b` | bury a pot, the uncut one if you have it | `n` | read the notebook, and `w` there to write in it |
| `s` | set a stone, or tip it over | `t` | show or hide readings on the map |
| `d` | dig up a pot, or open or fill a pit | `?` | recipes and help, and `→` there for its second page |
| `u`, `c` | lift a pot uncut, and cut it | `q` | quit |

The help has a table of hours for each crumb. They run from a reading that you take before any of the
digging, for a pot that's buried once, in a fresh hole or one that you've just emptied. They're only for
steady ground. Rain during a bake slows it. For about 12 hours after rain or digging the ground is still
warming, so a loaf bakes faster than a reading taken then suggests.

If you aren't sure of a loaf, lift it uncut. You try it with a straw, and have two hours to bury it
again, perhaps in better ground.

The map never shows a pot, but each burial goes into the notebook by itself, with its place. The
notebook opens at its end, and the arrows scroll it a line at a time. To see whether a spring pulses,
stand on it and probe every hour. The notebook puts those readings side by side:

    Mon 13:10  K6   thermometer 90.4°, 14:10 99.4°, 15:10 103.8°, 16:10 105.8°

## What's proved
These hold on every shore, whatever you do. The proofs start once a key has become an action, and
stop before anything is put on the screen. They count time in turns of five minutes.

- **Loaves.** A pot records its own ground's heat once for each turn that it's buried, however often
  it's moved. The loaf and the straw follow from that record alone, by the recipes' exact limits.
- **Pots.** There are always four. A buried one stays put until you take it out, and no loaf is lost,
  doubled or swapped.
- **Orders.** An order is filled at most once, on time, and with bread that can be eaten. The loaf earns
  three stars, less one for each shade that it's off, for being soggy, and for not being sweet or
  crusty as asked, but at least one.
- **The notebook.** Every reading is the heat that its place had at the turn that it gives, and no entry
  is ever changed or removed. Readings from two places or two days never share a line, and a line of
  readings fits 80 columns.
- **Heat.** The ground's heat changes only through its spring, the air, the rain, the lake and your
  digging. The last three cool it at the rates that NOTES.md gives, to within rounding.
- **Actions.** An action is refused just when a rule in src/game_rules.stet forbids it, and then it
  changes nothing. Any other takes exactly its time, and can't crash.

The claims in the code have the finer points, and `stet prove --list-claims` lists them.

## What's only tested
- **The keys and the screens** are tested by playing, and so is the first loaf above. That includes how
  a time, a heat and a place are written, which customer each number stands for, the total of stars,
  and the hints and news. Most colors, and the picture of the loaf, aren't checked at all.
- **The help's figures** are tested. Every hour in its table is baked on a model of steady ground, in
  fresh and just emptied holes. The same model checks the hours for a crust, and the 12 of warming.
- **The making of shores,** with their weather, orders, first heat, snow, moss and steam, is tried on
  sample seeds. On those you can walk to all the land, and some ovens neither fail nor flood.
- **The orders' fairness** is tested by a baker who knows the heat in advance. She earns three stars for
  each order, taken alone, on 23 shores, and all 30 stars in one week on 8.

In making a shore and in the interface, the ranges and indexes that the compiler couldn't prove are
checked as the game runs.

## The code
In src/, `game` has the player's actions, over `shore`, `heat`, `pot`, `loaf`, `orders` and `notebook`.
`land`, `springs` and `weather` make a shore from a seed. `app` and `view` are the interface, which
draws with `map`, `sidebar`, `board`, `help` and `feast`. NOTES.md has the rules that must always hold.

A module's tests are beside it. Those in src/played/ type keys and read the screen, with a file for each
subject. The claims, `game_rules`, the spec functions and the tests' models repeat the code on purpose,
so keep each apart from the code that it checks. To check a change, run:

    stet prove --thorough
    stet test --thorough --scripts
