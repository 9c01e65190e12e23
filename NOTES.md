# Notes

## Rules that must always hold
1. My loaf is judged by the heat that its pot was really in, on every turn that it was buried, and
   by nothing else. If I move it, each of those turns counts once, at the heat of the hole that it was in.
2. The thermometer never lies, and a reading stays in my notebook with the exact time that I took it.
3. The ground's heat changes only through the springs, the weather, the lake and my digging. Rainwater,
   the lake and my spade only ever cool it, each by a fixed rate. Each turn, they close this much of the
   gap between the ground and the water, which is at 3°, or for a pit the air. The rates add up.
   - The lake: 15% under water. Above it, 0.01% for each millimeter short of 120 above the water.
   - Rain: 0.44%, and 1.1% in a downpour.
   - A pit: 3% for its own ground, and 0.45% for each of the eight places around it.
4. I always have four pots. One stays where I buried it until I take it out, and no loaf is ever lost,
   doubled or swapped with another by moving it.
5. An order is filled once at most, never after it's due, and never with bread that can't be eaten,
   which is any that's raw, gummy, burnt or a brick.
6. Every shore has ground where the orders can be baked, and I can walk to it.
7. On ground that would hold steady at one of the readings in the help's table, every whole hour in a
   range gives the crumb that its row names, for a pot that's buried once, whether the hole is fresh or
   I empty it between the reading and the burial. That goes from the reading that I take before any of
   the digging, to the time in the ground that the cutting board shows.
8. I can see every open pit on the map, even without color, unless it's under water or under my feet.
   It's drawn as `\/` in place of any reading, or as `▲/` with a stone.
9. Readings from two places never share a line of my notebook, and a line of readings always fits 80
   columns. Those from one place share a line, four at most, just when they're from one day and nothing
   else was noted between them. Waiting, a stone, a pit, and walking away and back aren't noted.
10. I can read all of every page of the help at 80 by 24.

## Other rules that a player would notice
**Time**
- Time passes only when she acts. Stones, cutting and writing take no time.
- She works from 07:00 until 21:00. A job that's begun before dark is finished, and she can still set
  or tip a stone, or fill a pit, where she stands, or cut the pot that she carries. Sleep takes her
  home from anywhere, and on Saturday it lasts until the feast.
- An order can still be filled at 18:00 exactly, even as the feast begins, but the pot must be out of
  the ground and cut by then. A loaf is given, or not, as soon as it's cut.
- The game ends at 18:00 on Saturday, or as soon as every order has been filled or has lapsed, but never
  with a loaf on the board. A job that would run past the feast is refused.

**The ground**
- A reading is taken at the end of the ten minutes that a probe takes, and is shown to a tenth of a
  degree. The map shows the latest one in whole degrees, faded after six hours. The line under the map
  ends with the latest one where she stands, and its time.
- The air is part of the weather, so a mild day can thaw frozen ground even while it rains. Only a
  spring can make ground warmer than the air.
- A spring that fades or wakes does so gradually, and never turns back.
- The forecast is always right, and it never rains on Monday.
- Floodwater hides a stone on the map, though not a reading. It doubles the time to step into it or to
  take a pot out of it. She can't bury or open a pit in it, but she can fill one. It's the water as she
  begins that counts.
- A hole holds one pot. Taking that out fills the hole and takes its stone away. Any other pit stays
  open until she fills it, and any other stone stands until she tips it.

**Pots and loaves**
- A pot is at the temperature of its ground, from the turn after it's covered until it's out. So it
  feels the cooling of the digging that takes it out. Water harms it only by cooling it.
- Empty pots are filled with dough whenever she's at the hut, even one that she has just cut there.
- Lifting a pot uncut takes the same digging as digging it up, and she carries one such pot at most. It's
  neither full nor empty. A straw comes out wet from a raw loaf, sticky from a gummy one, and clean
  from any other, even a brick.
- After more than two hours out since its latest lift, a loaf has set: she's told once, and it keeps but
  can't be buried. It's the time as she begins that counts. By day she's told to cut it first, whatever
  ground she's on.
- A pot that she's carrying at 18:00 on Saturday is cut then, after any loaf on the board, even if that
  loaf fills the last order. If the week ends before then, it stays uncut.
- A loaf's time is its whole time in the ground. The board names its last hole, and its chart leaves
  out the time between holes.

**The help**
- The keys are on its first page, and the table's warnings are on the same page as the table.
