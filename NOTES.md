# Notes

## Open questions
- The spec has her return "by her own notes". The map therefore never shows a pot, only her stones.
  But each burial goes into the notebook by itself, with its place, so a forgotten stone costs a
  look at the notebook and not a pot. Should she have to write that line herself?
- The spec doesn't mention saving, so a game lasts one sitting.

## Rules that must always hold
1. My loaf is judged by the heat that its pot was really in, on every turn that it was buried, and
   by nothing else.
2. The thermometer never lies, and a reading stays in my notebook with the exact time that I took it.
3. The ground's heat changes only through the springs, the weather, the lake and my digging. Rain,
   the lake and digging never warm it.
4. I never lose a pot. It stays where I buried it until I dig it up.
5. An order is filled once at most, never after it's due, and never with bread that can't be eaten.
6. Every shore has ground where the orders can be baked, and I can walk to it.
