# Reviews

## 2027-01-08, at 29c266d
**No bug was found.** The built program was played on a terminal, and the two sweeps called the game's
own code.

- **The notebook:** the ticket's six cases, a run across a night, scrolling before and after writing,
  and remarks with wide letters, an escape code or 700 words. In random play on six shores, its 211
  readings were just those that the probes had told, in order, with the same day, time and place.
- **The screens:** five orders on the board, a long morning's news, four pots in use, a window shrunk
  to 1 by 1 with a loaf on the board, and a pot that's carried to the feast or lifted as it begins.
- **Every shore that can come up without `--seed`,** 0 to 99,999: each is made without a panic, and each
  order, taken alone, can earn three stars for a baker who knows the heat in advance.
- **The help's shortest hours,** on real shores 0 to 599, from a Monday reading over a steady spring: all
  1,166 bakes that met no rain or lake gave the crumb that the table names. Most ran five minutes over.
  No bake of 30 or 43 hours at 75° stayed dry, so those two weren't tried.

### For the owner to decide
These follow NOTES.md, so they aren't bugs, but each can cost a player something.

1. **Ctrl-C ends the week without asking, and nothing is saved.** That's so even while she's typing a
   remark, where she may mean only to drop the line: `llkkkkkbsnwabc`, then Ctrl-C. `q` asks first.
2. **The table of hours is for steady ground, and the help doesn't say so.** It says that rain cools,
   but not that a few hours of it can spoil a loaf. On shore 28, after Space, `hkkkkkkwwwwwwwwpbs` reads
   75.0° at J11, where the table gives golden for 19 to 26 hours. `zyhkkkkkkwwwwppd` then cuts it after
   19h05, and Tuesday morning's rain has left it gummy, with 216 of the 240 degree-hours.
3. **A run of readings doesn't go on overnight,** though by the ticket it would: `ppzypp` gives two
   lines. This is the open question in NOTES.md. One line would pass Tuesday's readings off as Monday's.

## 2027-01-08, at 095d3f0
**One bug was found,** by looking where the review above didn't. The built program was played on a
terminal, and the sweeps called the game's own code.

- **Every hour of the help's table,** on about 2,700 real shores, over steady springs with no rain or lake
  during the bake. In a fresh hole, after 12 dry hours, all but 2 of 12,488 bakes gave the table's crumb.
  Those two fell just short, at one place that cooled overnight. A used hole and recent rain are below.
- **All 30 stars in one week** can be earned on each of 1,651 shores, half of them near the largest seed,
  by a baker who knows the heat in advance.
- **The terminal:** Ctrl-Z and a resize in the middle of a remark, SIGTERM, a hangup, no terminal, and bad
  seeds. Readings, stones and pits show in 256 colors, 16 and none. In 16, some scenery loses its marks.
- **Keys:** pastes on the shore and in a remark, function keys, Ctrl and Shift, broken UTF-8, editing and
  dropping a remark, blank remarks, and Home, End and Page Up in the notebook.

### The bug: the table's shortest hours underbake a loaf in a hole that she has just emptied
She probes her oven, digs up its loaf, and buries fresh dough there at once.

- **Input:** `--seed 8`, Space, then `hkkkbzyzyhkkkwwwwpdxblwwwwwwwwhppd`. K14 reads 95.0° at Wed 11:10. She
  digs up Monday's pot, covers a fresh one at 11:35, and cuts that after 8h00.
- **The right answer** is a golden loaf. The help gives golden for 8 to 11 hours at 95°, and says that
  those "allow for the digging". Rule 7 in NOTES.md promises it, and makes no exception for a used hole: the
  pot is buried once, the reading is taken before she digs, and the ground is steady. Left alone, K14 reads
  95.0° to 95.2° every hour from 11:10 to 19:10.
- **The program** cuts a gummy loaf, with 234 of the 240 degree-hours, which nobody will take. Without
  Monday's pot, the same reading and times give golden, with 251: `zyzyhkkkwwwwplhblwwwwwwwwhppd`.
- **How often:** 260 of 4,038 such bakes, over all the table's hours, came out a shade short.

### For the owner to decide
1. **A reading taken after rain overbakes the loaf, even if the forecast is dry.** The ground goes on
   warming for hours, so rule 7 doesn't cover it, but the help gives no warning. Within 12 hours of rain,
   5,450 of 15,385 bakes by the table were too dark. On shore 4, W13 reads 95.0° at Tue 19:10, where the table
   gives dark for 19 to 25 hours, and 25h00 makes a brick:
   `zylllllllllllkkkkwwwwwwwwwwwpbzlllllllllllkkkkhwwwwwwwwwwwwlpd`. This is the other side of item 2 above.
