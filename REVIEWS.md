# Reviews

## 2027-01-08, at 29c266d
**No bug was found.** The built program was played on a terminal, and the two sweeps called the game's
own code.

- **The notebook:** the ticket's six cases, a run across a night, scrolling before and after writing,
  and remarks with wide letters, an escape code or 700 words. In random play on six shores, its 211
  readings were just those that the probes had told, in order, with the same day, time and place.
- **The screens:** five orders on the board, a long morning's news, four pots in use, a window shrunk
  to 1 by 1 with a loaf on the board, and a pot that's carried to the feast or lifted as it begins.
- **Every shore that can come up without `--seed`,** 0 to 99,999: each is made without a panic, and each
  order, taken alone, can earn three stars for a baker who knows the heat in advance.
- **The help's shortest hours,** on real shores 0 to 599, from a Monday reading over a steady spring: all
  1,166 bakes that met no rain or lake gave the crumb that the table names. Most ran five minutes over.
  No bake of 30 or 43 hours at 75° stayed dry, so those two weren't tried.

### For the owner to decide
These follow NOTES.md, so they aren't bugs, but each can cost a player something.

1. **Ctrl-C ends the week without asking, and nothing is saved.** That's so even while she's typing a
   remark, where she may mean only to drop the line: `llkkkkkbsnwabc`, then Ctrl-C. `q` asks first.
2. **The table of hours is for steady ground, and the help doesn't say so.** It says that rain cools,
   but not that a few hours of it can spoil a loaf. On shore 28, after Space, `hkkkkkkwwwwwwwwpbs` reads
   75.0° at J11, where the table gives golden for 19 to 26 hours. `zyhkkkkkkwwwwppd` then cuts it after
   19h05, and Tuesday morning's rain has left it gummy, with 216 of the 240 degree-hours.
3. **A run of readings doesn't go on overnight,** though by the ticket it would: `ppzypp` gives two
   lines. This is the open question in NOTES.md. One line would pass Tuesday's readings off as Monday's.
