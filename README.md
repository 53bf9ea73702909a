# Steward of the Great Hall

This is a game in a web page. For one year of 24 days, you govern a room so vast that it has weather.
Six villages live on its furniture, two to each of its three bays, and each bay has one vent and one
furnace. Petitioners ask for weather, and you answer with promises that buy loyalty now and come due
later. Your reign ends in a chronicle of your word, kept and broken.

To start it, run this with Node 22.15 or later, and open the address that it prints.

    stet run --watch

It's written in Stet, whose pages are experimental, and it has been tried only in Chromium.

## Your first three days

Each day you hear the petitions, set the vents and furnaces, and play the day. The hall shows the
weather that your levers will make. From the first morning of your first reign, try this.

1. Hob wants rain by the 3rd of Spring. Press **Rain**, the starred **3** and **Seal the promise**.
2. Wren wants it dry for a wedding on the 3rd. Press **Dry weather**, the starred **3** and **Seal
   the promise**. They both live in the Middle bay, so the clerk warns that on the 3rd, one needs its
   vent open and the other needs it shut. The way out is to make it rain on the 2nd.
3. Rain takes a cloud of 3, and the Middle bay's is only 1. Press **Furnace cold** under that bay to
   light it, and then **Play the day** and **Next morning**. The steam has brought the cloud to 4.
4. Press **Refuse** for both new petitioners. Press **Vent shut** under the Middle bay to open it,
   and **Play the day**. It rains, and Hob quotes your promise, which is stamped "Kept +2".
5. Press **Next morning**, refuse Bram, and **Play the day**. The vent shut itself overnight, so Wren
   has her dry wedding, and you've kept both.

The page's **Handbook** has the recipe for each kind of weather, and what things cost.

## The rules

### Promises

- A promise has a deed, a deadline and perhaps a condition. Petitioners quote it exactly as you made
  it. It ends once, as kept, broken, released or never triggered.
- A deed is owed *on* a day, *by* a day, or *every day through* one. It's judged in its holder's bay,
  by the morning's cloud and the levers that you set, and the promise is broken if it's due and not
  done. One that's due by a day is kept as soon as it's done, and the others only on their last day.
- A condition is some weather, or your keeping or breaking another promise. The promise waits, is set
  off on the day that this comes true, and is active from the next morning, which gives the clerk time
  to warn you. Otherwise it lapses, and ends as never triggered. That happens the day before its
  deadline, or when the promise that it hangs on ends some other way, as by a release.
- Loyalty stays between 0 and 100. Only a kept promise earns more than it costs, and a broken one
  costs more than a refusal. A petitioner who's still waiting when the day is played counts as refused.

### Grace and release

- In the morning, each village will release you from one open promise in a reign.
- In the morning, you can also beg a day's grace for an active promise that's due on or by a day. Each
  promise can have it once, if the new day is in the almanac, whether or not the release is spent. The
  ledger offers both, and so does the clerk's desk for a promise that will be broken today.
- Grace costs 3 loyalty in the holder's village at once. A village with 3 or less still grants it, as
  it does a release, and is left with none.
- The new day is then the deadline for every purpose, and the prices stay the same. Your words are
  still quoted as you spoke them, with the new day beside them.
- Grace changes nothing else. So a promise that hangs on this one may now lapse first, and the form
  may want a later day than a waiting petitioner asks for. Those who come later go by the new day.

### Planning

- Morning or evening, you can pencil in any vent or furnace for a later day in the almanac, which
  costs nothing and commits you to nothing. Today's settings there are the real levers. One button
  rubs out all the later days, with no question and no undo.
- The almanac also shows what's owed each day. It runs to the end of next season, or of the year, and
  on a season's last evening it still ends where it did that morning.
- Each morning, the levers start as pencilled, and the rest are shut and cold. If the coal is short,
  furnaces are lit from West to East while it lasts. The desk names each one that was left cold, for
  as long as it's cold that morning. It isn't lit for you if you free a sack, and one that you put out
  yourself isn't named.
- The forecast gives each day's clouds, weather, coal and clashes, and what would become of each open
  promise or a draft. It runs to the almanac's last day, or through your deposal and the endings that
  this brings. It supposes that you play the plan, beg no more grace, promise and release nothing
  more, and refuse every petitioner.

### The clerk's warnings

- Two active promises *clash* if they demand opposite settings on one day. One that's due by a day
  demands them only on its last. The desk posts today's clashes and later ones, with one warning for a
  pair that's at odds over both levers.
- **Before a day is played,** pencilled or not, she asks about each of its clashes, and names and
  quotes each promise that it would break. If you'd be deposed that night, she names the village, and
  does the same for each promise that this would break. The question for abdicating names none.
- **Before grace or a release,** the page asks, gives the price, and says how things would stand after
  a yes, even if the trouble was coming anyway. It warns of three things.
  1. You'd be deposed today, by the village that it names, if the forecast would then say so.
  2. A waiting promise that hangs on this one, directly or through others, would have no way to be set
     off in time. It gives the cost, and goes by the endings and dates alone, whatever the clouds, the
     coal or the plan.
  3. After grace, this promise would clash with another active one on its new day.
- **Before you seal a promise,** she says if its condition can't come true in time, if the season, the
  cloud or the coal rules it out, and when it could first clash with another. She calls a deed out of
  season only if that's so however late its condition could come true. She mentions a wind that would
  clear the bay on any day when it could be owed.
- Those cautions don't stop you from sealing, and her silence there isn't a guarantee. She supposes an
  ample tithe, and apart from clashes and the furnaces that are owed, she doesn't ask whether one
  promise spends the cloud or the coal that another needs. She never counts on grace that you haven't
  begged yet.

### Leaving office

- A reign ends after winter, or when a village with no loyalty deposes you, or when you abdicate.
- Every active promise is then broken that day, even one that isn't due yet, was only just set off, or
  has just had grace. Every waiting one is never triggered, even if it waited for one of those to break.
- A new reign replaces the chronicle, so the page asks first. Everyone's first reign has the same winds
  and order of pleas, and later ones are shuffled.

### Saving, and the page

- The reign is saved in the browser after each move, with its plan and any grace. A save from before
  the game had those opens without them. A half-assembled promise isn't saved, and a browser that
  crashes can lose its last minute.
- A save is checked as it's read, for its numbering, its deadlines, its coal and its diary's dates. One
  that fails gives way to a new reign, with a notice and no question. Its endings aren't checked against
  the diary, so one that's edited by hand can hold a false ending, or other words.
- Every question opens at its first line, and in a short window the rest scrolls behind its buttons.
  Enter, pressed straight away, says no, and a no changes nothing. A yes is dropped if another tab has
  moved since the question.
- A new reign opens at the top of the page, in every tab. The almanac never needs scrolling sideways,
  since the desk narrows for it, and in a window of 1120 pixels or less the page has one column.

## What's proved, and what's only tested

In short, it's proved that promises end by the rules, that you're warned first, and that the forecast
comes true. What the page draws, and the clerk's advice on a draft, are only tested.

### Proved

- **Your words stand.** Sealing stores the drafted sentence with its terms, no move changes or drops
  either, and a petitioner quotes the stored sentence.
- **Promises are set off and end just as the rules say,** and in no other way. An ending is dated the
  day that it happened, and never changes. No promise is open after its deadline or the reign.
- **The chronicle is true.** A promise is recorded as kept only if the diary of the days played shows
  it done, and as broken only if it doesn't. One that waited for weather lapses only if that didn't
  come in time. Each tally counts its own ending, and they add up to the promises made.
- **The clerk finds every clash of today's,** for her desk and her question. Each has the right day,
  bay, lever and promises, and no levers could do both deeds. If she finds none, one setting of a bay's
  levers does every deed that's due there and could be done by itself, leaving aside the coal.
- **You're asked first.** A day with a clash or a breach, even by a deposal, is played only after a
  yes to a question whose text has each one. Grace and release need a yes to a question with all of
  her warnings, and those leave out no deposal or clash. The compiler checks that there's no other way
  to make those moves. As long as the save can be read, a new reign needs a yes too, once the last is
  over. This relies on Stet's experimental model of a page, and doesn't say that the text is in view.
- **Grace and release are granted just when the rules say.** A release ends only the promise that's
  named. Only grace moves a deadline, at just the cost above, and it's never taken back. Leaving that
  deed undone then can't break the promise that day. Endings, warnings, the forecast and the almanac's
  choice of tags all go by the new day.
- **The plan changes only as you pencil it or rub it out,** and those change nothing else. Pencilling
  is never refused for want of coal, and doesn't affect which levers you may set today. Mornings start
  as the rules say, and the clerk finds just the furnaces that were left cold.
- **The forecast comes true** if you answer nobody and play the plan. It covers just the days that you
  get to play, and is right about their clouds, levers, cold furnaces, clashes and coal, each open
  promise, and any deposal. A draft's forecast is the same once it's sealed.
- **A move that isn't allowed changes nothing.** An answered petitioner leaves the line, coal never
  runs below zero, and the prices of keeping, breaking and refusing compare as the rules say.

### Only tested

- Everything that the page draws is only tested, as is which move each button makes, and all of
  "Saving, and the page". So are the clouds, the tithe and the petitions.
- All of the wording is only tested, including that a promise's sentence means what its terms do, and
  that what a petitioner says of a lapse agrees with the chronicle. The Handbook's recipes are tested
  word for word, but only a reader can see that they say what the proofs do.
- The clerk's cautions on a draft are tested mostly against every way of playing four windless days
  in one bay. The lapses that she names before grace or a release, and their costs, are tested against
  every way of playing a few promises that hang on each other.
- Random reigns test that loyalty moves by the prices, and that she warns of no deposal or clash that
  wouldn't follow. They test that she names each breach once and no other, and that pencilling changes
  no word of her question. They also test that the forecast ends every open promise, and comes true if
  you refuse petitioners to their faces.
- Other tests check that she posts the clashes of later days and names the right village in a
  deposal, and that petitioners and her advice go by the new day after grace.

These two commands check it all. A few of the tests need Chromium.

    stet prove --thorough
    stet test --thorough --scripts

## Where things are

The code is in site/src, and the page's named colors are in site/style.css.

- `app.stet` is the page, with the claims on what it must ask first. `game.stet` holds the saved
  reign, and asks the questions.
- `rules/` has the game, with no vars or views. Start at `reign.stet` for the moves, and then
  `ledger.stet` and `promise.stet`. Planning is in `plan.stet` and `forecast.stet`.
- The clerk finds clashes in `rules/clerk.stet`. She speaks before a day in `briefing.stet`, before
  grace or a release in `begging.stet`, and of a draft in `advice.stet`. `starts.stet` says which
  function to ask when a promise could first bind.
- `rules/charter.stet` states the rules a second time for the proofs, and shares only its types with
  the game, and the tables of who lives where. **Never merge it with the code that it checks.** The
  same goes for `evidence.stet`, `hindsight.stet`, the spec functions, and the tests' audits and
  searches.
- `scene/` draws the hall and its people, and `views/` has the rest of the page.
- The tests of `x.stet` are beside it, in `x.tests`. Three files stand alone: `saving.tests` tests the
  save, `rules/audit.tests` audits random reigns, and `rules/advice_search.tests` holds the clerk's
  cautions to every way of playing.
- `testing/` has the helpers and fixtures that tests share. Only `staged` and `without_grace` are
  elsewhere, in `rules/reign.tests` and `rules/ledger.tests`, since they write fields that no other
  test file may.

The page uses Stet's look, icons, dialog, toasts, tooltips, list keys and data table. The almanac isn't
a data table or its grid, since it's a calendar with nothing to sort, filter or type in. Its days run
across, or down on a phone, and its levers work by mouse, touch or keyboard, as one Tab stop with arrow
keys between them. The condition is a plain `<select>` in groups, and not a menu or a combobox, since
its options are just text. The hall isn't zoomable, since it holds no controls, and the panels below it
give its weather in words.
