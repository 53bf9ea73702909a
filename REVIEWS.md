# Reviews

## 2027-01-08, of 7a2ad54

I found two small bugs. Neither misquotes a promise, gives a wrong ending or loses a save.

I drove the built page in Chromium through 52 random reigns, of up to 36 promises each, beside a
separate model of the rules. It took each promise's words and worth, and the winds, from the page.
They agreed on quotations, endings, loyalty, coal, tags, offers of grace, the clerk's questions and
the chronicle, and 15 forecasts came true with every petitioner refused to their face.

I also tried double clicks, a held Enter, a yes that another tab had overtaken, releasing a promise
that was chosen as a condition, begging from a sorted ledger, the chronicle's copy, and 18 widths from
320 to 1920 pixels. For saving I tried reloads, full storage, a save with no plan or grace, and one
that was cut short and then put back. Those all behaved as README.md says.

Each case below starts from the first morning of the first reign. To *idle* is to play each day
without answering anyone or touching a lever.

### Bugs

**1. In a short window, the clerk's question opens with its warning of a clash out of sight.**

- Input: use a window of 740 by 300, as on a phone held sideways. Promise Hob rain by the 2nd of
  Spring, and Wren dry weather on the 2nd. Play the 1st. On the 2nd, answer nobody, and press "Play
  the day".
- Right answer: the question opens at its first line, "Today, No. 1 (Hob Saltcellar) needs the Middle
  vent open, and No. 2 (Wren Trestle) needs it shut." It's the one warning that SPEC.md demands, and
  README.md takes the yes to this question as an answer to it.
- What it did: the question opened scrolled to its end. The title and the whole warning were hidden,
  so it looked like a complete question that began "You'll break No. 1", with "Play it anyway" in
  view. The warning is there if you scroll up. It's also on the desk, which was scrolled past it.

**2. The clerk says that the season rules out a promise that can be kept.**

- Input: idle until the 4th of Autumn, light the West furnace, and play that day. On the 5th, draft
  for Odile "Snow", "Every day through" and the 1st of Winter, with her own condition, "If rain falls
  on Banister". Pencil the West vent and furnace for the 6th of Autumn, and the West vent for the 1st
  of Winter.
- Right answer: no caution that it's out of season. README.md has her say so when the season rules a
  promise out. If the rain comes on the 6th, this one is owed only on the 1st of Winter.
- What it did: the form said "Under your plan, this would be set off on the 6th of Autumn, and be
  kept on the 1st of Winter", and just below that, "The clerk: Snow is out of season then." Sealed
  and played, it was kept.

### For the owner to decide

README.md allows each of these, but they could hurt a player.

1. **A promise can be recorded as broken before it ever bound.** Idle until the 2nd of Winter, promise
   Marl what he asks, and play. Frost sets it off that evening, and Banister deposes you that night.
   The Handbook says that it binds from the next morning, which never comes. Yet it's "Broken, 2nd of
   Winter", and that alone makes you "the Forsworn".
2. **The clerk warns of a deposal, but doesn't name the promises that it will break.** Promise
   everyone what they ask, and touch no lever. On the 1st of Autumn she names Nos. 15 and 20. The
   chronicle has Nos. 17 and 19 broken on that day too.
3. **Grace can bring on a deposal, and its question doesn't say so.** Idle until the 2nd of Winter.
   Promise Marl what he asks and Fitch the vent open on the 4th, and light the Middle furnace. You'd
   last until the 3rd. Beg grace for No. 2, and you're deposed on the 2nd, which breaks it. The
   warning comes only once the grace is paid for.
4. **Grace can doom a promise that hangs on the graced one,** and the question doesn't say that
   either. Promise Hob rain on the 3rd, and Wren dry weather on the 4th if you keep No. 1. Beg grace
   for No. 1. The question gives a cost of 3, but No. 2 must now lapse, for 6 more in Underboard.
5. **"Rub out the plan" erases up to 11 days of pencilling at one press,** with no question or undo.
6. **A save that's cut short gives way to a new reign,** with a notice. The browser keeps its text as
   `reign.unread`, but the page offers no way to it. One whose "broken" is edited to "kept" opens.
