# Reviews

## 2027-01-08, of 7a2ad54

I found two small bugs. Neither misquotes a promise, gives a wrong ending or loses a save.

I drove the built page in Chromium through 52 random reigns, of up to 36 promises each, beside a
separate model of the rules. It took each promise's words and worth, and the winds, from the page.
They agreed on quotations, endings, loyalty, coal, tags, offers of grace, the clerk's questions and
the chronicle, and 15 forecasts came true with every petitioner refused to their face.

I also tried double clicks, a held Enter, a yes that another tab had overtaken, releasing a promise
that was chosen as a condition, begging from a sorted ledger, the chronicle's copy, and 18 widths from
320 to 1920 pixels. For saving I tried reloads, full storage, a save with no plan or grace, and one
that was cut short and then put back. Those all behaved as README.md says.

Each case below starts from the first morning of the first reign. To *idle* is to play each day
without answering anyone or touching a lever.

### Bugs

**1. In a short window, the clerk's question opens with its warning of a clash out of sight.**

- Input: use a window of 740 by 300, as on a phone held sideways. Promise Hob rain by the 2nd of
  Spring, and Wren dry weather on the 2nd. Play the 1st. On the 2nd, answer nobody, and press "Play
  the day".
- Right answer: the question opens at its first line, "Today, No. 1 (Hob Saltcellar) needs the Middle
  vent open, and No. 2 (Wren Trestle) needs it shut." It's the one warning that SPEC.md demands, and
  README.md takes the yes to this question as an answer to it.
- What it did: the question opened scrolled to its end. The title and the whole warning were hidden,
  so it looked like a complete question that began "You'll break No. 1", with "Play it anyway" in
  view. The warning is there if you scroll up. It's also on the desk, which was scrolled past it.

**2. The clerk says that the season rules out a promise that can be kept.**

- Input: idle until the 4th of Autumn, light the West furnace, and play that day. On the 5th, draft
  for Odile "Snow", "Every day through" and the 1st of Winter, with her own condition, "If rain falls
  on Banister". Pencil the West vent and furnace for the 6th of Autumn, and the West vent for the 1st
  of Winter.
- Right answer: no caution that it's out of season. README.md has her say so when the season rules a
  promise out. If the rain comes on the 6th, this one is owed only on the 1st of Winter.
- What it did: the form said "Under your plan, this would be set off on the 6th of Autumn, and be
  kept on the 1st of Winter", and just below that, "The clerk: Snow is out of season then." Sealed
  and played, it was kept.

### For the owner to decide

README.md allows each of these, but they could hurt a player.

1. **A promise can be recorded as broken before it ever bound.** Idle until the 2nd of Winter, promise
   Marl what he asks, and play. Frost sets it off that evening, and Banister deposes you that night.
   The Handbook says that it binds from the next morning, which never comes. Yet it's "Broken, 2nd of
   Winter", and that alone makes you "the Forsworn".
2. **The clerk warns of a deposal, but doesn't name the promises that it will break.** Promise
   everyone what they ask, and touch no lever. On the 1st of Autumn she names Nos. 15 and 20. The
   chronicle has Nos. 17 and 19 broken on that day too.
3. **Grace can bring on a deposal, and its question doesn't say so.** Idle until the 2nd of Winter.
   Promise Marl what he asks and Fitch the vent open on the 4th, and light the Middle furnace. You'd
   last until the 3rd. Beg grace for No. 2, and you're deposed on the 2nd, which breaks it. The
   warning comes only once the grace is paid for.
4. **Grace can doom a promise that hangs on the graced one,** and the question doesn't say that
   either. Promise Hob rain on the 3rd, and Wren dry weather on the 4th if you keep No. 1. Beg grace
   for No. 1. The question gives a cost of 3, but No. 2 must now lapse, for 6 more in Underboard.
5. **"Rub out the plan" erases up to 11 days of pencilling at one press,** with no question or undo.
6. **A save that's cut short gives way to a new reign,** with a notice. The browser keeps its text as
   `reign.unread`, but the page offers no way to it. One whose "broken" is edited to "kept" opens.

## 2027-01-08, again, of 2e42a0a

I looked where the review above didn't, and found one small bug, in where the page is scrolled. The
code hasn't changed, so that review's two bugs are still open. All of this was in Chromium.

- **The clerk's advice.** I put about 3,000 random drafts through the form, in over 20 reigns with
  their winds and chains of conditions. Beside it, a separate search tried every way to play, with an
  ample tithe and no grace. She never said "can't" of one that could be done. But she missed some, as
  case 1 below says.
- **Saving.** Real saves from three earlier builds (028b778, b4f80ca and 4fd07b2) opened unchanged,
  and grace could be begged in them. A tab left open on an older build didn't overwrite that grace,
  and said that it couldn't save. So did a page whose storage was blocked. A tab that was frozen, or
  brought back by the Back button, caught up with the days played in another.
- **The page.** I tried a week by touch, double taps, the keyboard's focus after a move or a question,
  high contrast, and releasing one promise while a draft had another condition. The almanac fitted at
  22 widths in each of five font sizes. A draft that's due in 11 days was redrawn within 0.1 seconds
  on a processor slowed fourfold.

As above, each case starts from the first morning of the first reign.

### Bug

**On a phone, a new reign opens scrolled past its first petitioner.**

- Input: in a window of 390 by 664, promise everyone what they ask, and touch no lever until you're
  deposed. Scroll down to "Begin a new reign", press it, and say yes. Abdicating at once shows it
  too, though a line or so more is in view.
- Right answer: the new reign opens with Hob and his request in view, as it does on a first visit.
  Every other petitioner is brought into view when their turn comes.
- What it did: the page stayed 612 pixels down, in the middle of a blank form with "Seal the promise"
  and "Refuse (−3)". The date, the hall, Hob, his plea and his request were all out of sight. They're
  there if you scroll up.

### For the owner to decide

README.md allows each of these, or doesn't speak of it, but they could hurt a player.

1. **The clerk often misses a conditional promise that can't be kept.** Of 395 drafts that could bind
   but never be kept, she gave no such caution for 51. Draft for Hob rain every day through the 3rd,
   if the sun shines on Trencher. She says nothing, though all 64 plans for the Middle bay break it or
   let it lapse. The form does say that your present plan would break it.
2. **She lets you hang a promise on keeping one that she has just called impossible.** Promise Hob
   rain every day through the 3rd, over her "That can't be done every day". Draft for Wren dry weather
   on the 4th, if you keep No. 1. She says nothing, and it lapses that evening, at a cost of 6.
3. **Two promises can need the same cloud, with no warning.** Idle until the 2nd of Summer, and promise
   Morel rain on the 6th. Idle until the 4th, refuse Bram, and promise Hob sunshine on the 5th. Either
   can be kept, but not both, since a cloud that's thin enough for sun can't rain the next day. Neither
   the form nor the desk says that they're at odds.
4. **A release can cost more than its question says,** just as grace can. Promise Hob what he asks,
   and Wren dry weather on the 4th if you keep No. 1. Beg release from No. 1. The question gives a cost
   of 8, but No. 2 then lapses, for 6 more in Underboard.
5. **Her "never" leaves out grace, and doesn't say so.** Promise Hob rain by today. Of dry weather for
   Wren on the 3rd, if you keep No. 1, she says "this would never be triggered". Seal it, beg grace for
   No. 1, light the Middle furnace, and open that vent on the 2nd. Both are kept.
6. **A finger can't read a tag in the almanac.** Resting a mouse on one shows the promise's words. With
   touch emulated, neither a tap nor a long press did, so you have to find its number in the ledger.
