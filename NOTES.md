# Notes

## Open questions
None.

## Rules that must always hold
1. My loaf is judged by the heat that its pot was really in, on every turn that it was buried, and
   by nothing else. If I move it, each of those turns counts once, at the heat of the hole that it was in.
2. The thermometer never lies, and a reading stays in my notebook with the exact time that I took it.
3. The ground's heat changes only through the springs, the weather, the lake and my digging. Rainwater,
   the lake and my spade only ever cool it.
4. I always have four pots. One stays where I buried it until I dig it up, and no loaf is ever lost,
   doubled or swapped with another by moving it.
5. An order is filled once at most, never after it's due, and never with bread that can't be eaten.
6. Every shore has ground where the orders can be baked, and I can walk to it.
7. On ground that would hold steady at one of the readings in the help's table, every whole hour in a
   range gives the crumb that its row names, for a pot that's buried once, whether the hole is fresh or
   I empty it between the reading and the burial. That goes from the reading that I take before any of
   the digging, to the time in the ground that the cutting board shows.
8. I can see every open pit on the map, even without color, unless it's under water or under my feet.
9. The lake, the rain and a pit each cool by a fixed rate. Each turn, they close this much of the gap
   between the ground and the water, which is at 3°, or for a pit the air. The rates add up.
   - The lake: 15% under water. Above it, 0.01% for each millimeter short of 120 above the water.
   - Rain: 0.44%, and 1.1% in a downpour.
   - A pit: 3% for its own ground, and 0.45% for each of the eight places around it.
10. Readings from two places never share a line of my notebook.
11. A line of readings always fits 80 columns.
12. I can read all of every page of the help at 80 by 24.

## Other rules that a player would notice
- A turn is five minutes, and time passes only when she acts. Stones, cutting and writing take no time.
- She works from 07:00 until 21:00. A job that's begun before dark is finished, and she can still set
  or tip a stone, or fill a pit, where she stands, or cut the pot that she carries. Sleep takes her
  home from anywhere, and on Saturday it lasts until the feast.
- A week lasts one sitting, and Ctrl-C ends it at once, even while she's writing.
- The game ends at 18:00 on Saturday, or as soon as every order has been filled or has lapsed. A job
  that would run past the feast is refused, and a loaf that's cut just as it begins can be given.
- An order can still be filled at 18:00 exactly, but the pot must be out of the ground and cut by
  then. A loaf is given, or not, as soon as it's cut.
- A loaf earns three stars, less one for each shade that it's off, for a missing touch and for being
  soggy, but at least one. Nobody takes one that's raw, gummy, burnt or a brick.
- A pot is at the temperature of its ground, from the turn after it's covered until it's out. So it
  feels the cooling of the digging that lifts it. Water harms it only by cooling it.
- A reading is taken at the end of the ten minutes that a probe takes, and is shown to a tenth of a
  degree. The map shows the latest one in whole degrees, faded after six hours.
- Readings from one place on one day share a line of the notebook, four at most, if nothing else was
  noted between them. The first is written in full, and each later one as in `, 14:10 99.4°`. What isn't
  noted doesn't end the run, such as waiting, a stone, a pit, or walking away and back. Each day's first
  reading starts a new line.
- The notebook opens at its end and scrolls by the lines shown, at the feast as during the week.
- The keys are on the help's first page. The page with the table also warns that its hours need steady
  ground, and of what rain and recent digging do.
- The air is part of the weather, so a mild day can thaw frozen ground even while it rains.
- The forecast is always right, and it never rains on Monday.
- The map never shows a pot, but each burial goes into the notebook by itself, with its place.
- An open pit is drawn as `\/` in place of any reading, or as `▲/` with a stone.
- Floodwater hides a stone or a pit on the map, though not a reading. It doubles the time to step into
  it or to lift a pot from it. She can't bury or open a pit in it, but she can fill one. It's the water
  as she begins that counts.
- Lifting a pot fills its hole and takes its stone away. Any other pit stays open until she fills it.
- Empty pots are filled with dough whenever she's at the hut, even one that she has just cut there.
- She can lift a pot without cutting it, by the same digging, and carries one such pot at most. It's
  neither full nor empty. A straw comes out wet from a raw loaf, sticky from a gummy one, and clean
  from any other, even a brick.
- While she carries an uncut pot, that's the one that she buries. After more than two hours out since
  its latest lift, its loaf has set: she's told once, and it keeps but can't be buried. It's the time as
  she begins that counts. By day she's told to cut it first, whatever ground she's on.
- A loaf's time is its whole time in the ground. The board names its last hole, and its chart leaves
  out the time between holes.
- A pot that she's carrying at 18:00 on Saturday is cut then, after any loaf on the board, even if that
  loaf fills the last order. If the week ends before then, it stays uncut.
