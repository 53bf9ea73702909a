# Steward of the Great Hall

A game in a web page, made of HTML and SVG. For one year of 24 days, you govern a room so vast that
it has weather. Six villages live on its furniture, two to each of its three bays, and each bay has
one vent and one furnace.

1. **Hear the petitions.** Assemble a promise from a deed, a deadline and perhaps a condition, or
   refuse. A promise buys loyalty at once. Its condition can be some weather, or your keeping or
   breaking another promise.
2. **Set the vents and furnaces.** The hall shows the weather that they'll make, and the almanac
   shows what's owed in the days ahead. Pencil in a plan there, and see what would come of it.
3. **Play the day,** and hear your words quoted back to you.

The reign ends after winter, or when a village's loyalty is gone, or when you abdicate. The clerk
then writes its chronicle. The page's Handbook has the rest, and the game is saved in the browser
after each move.

    stet run --watch                  # serves the page, and needs Node 22.15 or later
    stet prove --thorough
    stet test --thorough --scripts    # a few tests need Chromium

It's written in Stet, whose pages are experimental. This one has been tried only in Chromium.

## The rules that it keeps

`charter.stet` states the rules a second time, and calls none of the game's code. The proofs hold
the game to it. The two share only their types, and the tables of who lives in which village and bay.

Leaving office is apart from playing a day. If you abdicate or are deposed, every active promise is
recorded as broken that day, even one that isn't due yet, was only just set off, or has just had
grace. Before a day that would end in a deposal, the clerk's question names and quotes each of those
as broken by it. The question for abdicating doesn't name them.

**Petitioners quote your promises exactly as you made them.**

- Proved: sealing stores the drafted sentence along with its terms, no later move changes or drops
  either, and a petitioner's remark quotes the stored sentence.
- Only tested: that the sentence says in English what the terms mean. The tests write out the words
  for every deed, timing, kind of condition, village and date.
- Only tested: that the form seals the terms that you chose, and that the page shows each quotation.

**Each promise ends once, as kept, broken, released or never triggered.**

- Proved: a promise that has ended never changes. None is open after its deadline, or after the
  reign. Each of the chronicle's tallies counts its own ending, and they add up to the promises made.
- Proved: playing a day judges each promise by the levers that you set and the morning's cloud, in
  its holder's bay. It breaks exactly those that were active, due and not done. One for *on* a day,
  or *every day through* one, is kept only on that day, and one *by* a day as soon as it's done.
- Proved: a promise with a condition waits. It's set off on the day when that comes true, and its
  deed is judged from the next day. Otherwise it lapses, which means that it ends as never triggered.
  That happens the day before its deadline, or on the day when the promise that it hangs on ends some
  other way.
- Proved: leaving office breaks the active promises, and the waiting ones are never triggered. A
  release ends just the promise that's named, and each village grants only one. Nothing else ends a
  promise, and each ending is dated the day that it happened.
- Proved, of a whole reign: a promise is recorded as kept only if the diary of the days played shows
  it done as promised, and as broken only if it doesn't. One that waited for some weather lapses
  only if that didn't come in time.
- Only tested: that the page draws those endings and dates, and puts them in the chronicle's copy,
  and that what a petitioner says of a lapsed promise agrees with the rest of the chronicle.
  The Handbook's recipes are tested word for word, but only a reader can see that they say what the
  charter does.

**When two active promises demand opposite settings on one day, the clerk warns you before it's
played.**

- Proved: the clerk finds every such pair for today, both for her desk and for her question. Each
  clash that she lists there has the right day, bay, lever and promises, and no levers could do both
  deeds that day. A pair that's at odds over both levers gets one warning.
- Proved: a day with a clash isn't played until you've said yes to a question whose text has each
  warning. That relies on Stet's experimental model of a page, and doesn't say that all the text is
  in view. The compiler checks that there's no other way to play a real day.
- Proved: if she finds no clash, one setting of a bay's levers does every deed that's due there
  today and that could be done by itself. That leaves out whether you have the coal.
- Proved: if a day would break a promise, by leaving its deed undone or by a deposal that night, it
  isn't played until you've said yes to a question that names and quotes that promise.
- Only tested: that she names each of those once and no other as broken, and names the village that
  will depose you.
- Only tested: her warnings' words, that the desk and the dialog draw them, and that she posts the
  clashes of later days.
- Only tested: that every question opens at its first line, even in a short window, where the rest
  scrolls behind its buttons. Enter, pressed straight away, says no.

**Before you seal a promise,** the clerk says if its condition can't come true in time, if the
season, the cloud or the coal rules it out, and when it could first clash with another. That's only
tested, mostly against every way of playing four windless days in one bay. Her silence here isn't a
guarantee. She supposes an ample tithe, and apart from clashes and the furnaces that are owed, she
doesn't ask whether one promise spends the cloud or the coal that another needs. She calls a deed out
of season only if that's so however late its condition could come true. She mentions a wind that would
clear the bay on any day when it could be owed. She never counts on grace that you haven't begged yet.

It's also proved that a move that isn't allowed changes nothing, that a petitioner who's answered
leaves the line, and that coal never runs below zero. So are two things about prices: only a kept
promise earns more loyalty than it costs, and a broken one costs more than a refusal would have.
Applying those prices to loyalty is only tested, by an audit of random reigns. The clouds, the tithe,
the petitions, saving and what's drawn are only tested too.

As long as the save can be read, it's proved that the page begins a new reign only after the last is
over and you've said yes. That each button makes the right move, and that a yes is dropped if another
tab has moved since the question, is only tested.

A save is checked as it's read, for its numbering, its deadlines, its coal and its diary's dates, but
its endings aren't checked against the diary. So one that's edited by hand can hold a false ending,
or other words. One that fails the check gives way to a new reign, with a notice and no question.

## Planning

You can pencil in any bay's vent and furnace for any later day in the almanac, morning or evening.
Today's settings there are the real levers. Anything that isn't pencilled is shut and cold, and one
button rubs out all the later days. The plan is saved with the reign, and an older save has none.

Each morning, the levers start as pencilled. If the coal is short, furnaces are lit from West to
East while it lasts, and the clerk's desk names each one that was left cold.

The forecast runs to the almanac's last day, or to the day when you'd be deposed. It supposes that
you play the plan, beg no more grace, promise and release nothing more, and refuse every petitioner.
It gives each day's clouds, weather, coal and clashes, and what would become of each open promise.
The form gives the same for a promise that's being drafted.

**The forecast comes true,** if you answer nobody and play the days as planned.

- Proved: a forecast that's taken on any morning or evening covers exactly the days that you'll get
  to play, as far as the almanac goes. Each has the clouds, levers, cold furnaces, clashes and coal
  that were forecast. Each open promise is set off and ends as forecast. It's also right about
  whether you're deposed, on which day and by which village.
- Proved: a morning's vents are as pencilled, and its furnaces are lit from West to East while the
  coal lasts. The clerk finds just those that lacked coal and are still cold.
- Proved: what's forecast for a draft is still forecast for it once it's sealed.
- Only tested: that it also comes true if you refuse petitioners to their faces, that every open
  promise ends within it, and that the almanac, the form and the desk word and draw all of this.

**Pencilling a later day costs nothing, and commits you to nothing.**

- Proved: pencilling changes that day and bay of the plan, and nothing else in the reign. It's never
  refused for want of coal. Rubbing out clears every later day and changes nothing else, and no
  other move changes the plan. Whether you may set today's levers doesn't depend on it.
- Only tested: that the almanac's buttons make those moves, by mouse, touch and keyboard, and that
  the plan is saved and older saves open.

**A pencilled day gets the same warnings as one that you set by hand.**

- Proved: the clerk's warnings of clashes and breaches, above, hold whatever was pencilled.
- Only tested: that her whole question is word for word the same.

## A day's grace

In the morning, the ledger offers a day's grace for each active promise that's due *on* or *by* a
day. So does the clerk's desk, if that promise will be broken today. Each can have it once, and only
if the new day is in the almanac. It's independent of the village's release.

The page asks first. A yes costs 3 loyalty in the holder's village at once, and makes the promise due
one day later. From then on, that's its deadline for every purpose, and its prices stay the same.
Your words are still quoted as you spoke them, with the new day beside them. Grace is saved with the
reign, and an older save has none.

**A deadline moves only when you beg it, by one day, and once for each promise.**

- Proved: a promise starts with no grace, no other move changes when it's due, and none takes its
  grace back. Grace is granted just in the morning, for the promises given above, and adds one day.
- Proved: on the day that you beg grace for a promise, leaving its deed undone doesn't break it.
- Proved: endings, warnings and the forecast, as above, all go by the new day. So does the choice of
  which promises to tag on each of the almanac's days.
- Proved: the page begs grace only after you've said yes.
- Only tested: that the buttons are offered in the right places and beg for the right promise, the
  question's words, that the new day is shown wherever the promise is quoted, that the almanac draws
  its tag on that day, and that petitioners and the clerk's advice on a draft go by it.

**Begging grace changes no other promise, no other village's loyalty, and no coal, lever or
pencilling.**

- Proved: it changes only when that promise is due, and the loyalty of its holder's village, which
  falls by 3 or to nothing. The words and the worth that its prices come from stay as they were.
- Only tested: that grace is saved, and that older saves open.

## Before you say yes

After its price, the question for grace or a release warns of three things.

1. That you'd be deposed today, and by which village, if the forecast would say so after a yes.
2. Each waiting promise that hangs on this one, directly or through others, and that would have no
   way to be set off in time, with what its lapsing costs. That goes by the endings and dates alone,
   whatever the clouds, the coal or the plan.
3. For grace, each clash that this promise would have with another active one on its new day.

**What it warns of is true once you've said yes, and it leaves out none of those.**

- Proved: the page begs grace or a release only after you've said yes to a question whose text has
  each of the clerk's warnings. The compiler checks that there's no other way to beg either.
- Proved: those warnings leave out no deposal that the forecast would then have for today, and no
  clash that the promise would have on its new day.
- Only tested: which promises would lapse, and at what cost, against every way of playing a few that
  hang on each other.
- Only tested, in random reigns: that she warns of no deposal or clash that wouldn't follow. So are
  her words, and that saying no changes nothing.

## Where the brief was silent

- A deed is owed *on* a day, *by* a day, or *every day through* one. A promise that's due by a day
  demands its settings only on the last day, since until then it can wait.
- A condition must come true before the deadline, and binds from the next morning. That's what gives
  the clerk time to warn. A released promise sets off nothing.
- When a reign is cut short, active promises are broken, and waiting ones are never triggered, even
  those that waited for one of those to be broken.
- The clerk's cautions don't stop you from sealing a promise.
- A promise that's half assembled isn't saved, and a browser that crashes can lose its last minute.
- A petitioner who's still waiting when the day is played counts as refused.
- The desk names a furnace that was left cold for as long as it's cold that morning. It isn't lit for
  you if you free a sack, and one that you put out yourself isn't named.
- Rubbing out the plan asks no question, and can't be undone.
- On the last evening of a season, the almanac still ends where it did that morning.
- The forecast counts a promise that a deposal would cut short as broken, or never triggered, on
  that day, as the chronicle would.
- Grace doesn't move a promise that hangs on the graced one, so that may now lapse first. Nor does it
  move the day that a waiting petitioner asks for, so the form may want a later one. Petitioners who
  come on later mornings go by the new day.
- The questions for grace and release say how things would stand after a yes. So they also warn of a
  deposal, a lapse or a clash that was coming anyway.
- A village with 3 loyalty or less still grants grace, as it does a release, and is left with none.
- The almanac never needs scrolling sideways. To make room for it the desk narrows, and in a window of
  1120 pixels or less the page has one column.
- Loyalty stays between 0 and 100. Everyone's first reign has the same wind and order of pleas, and
  later ones are shuffled. A new reign replaces the last chronicle, so the page asks first. It opens
  at the top of the page, in every tab.

## The code

In site/src, `rules/` has the game, with no vars or views. Start at `reign.stet`, `ledger.stet` and
`clerk.stet`, for planning at `plan.stet` and `forecast.stet`, and for the questions at
`briefing.stet` and `begging.stet`. `charter.stet`, `evidence.stet` and `hindsight.stet` are only for
proofs, and must never be merged with the code that they check.
`game.stet` holds the saved reign, `scene/` draws the hall and its people, and `views/` has the rest
of the page.

It uses Stet's look, icons, dialog, toasts, tooltips, list keys and data table. The almanac isn't a
data table or its grid, since it's a calendar with nothing to sort, filter or type in. Its days run
across, or down on a phone, and its levers are one Tab stop with arrow keys between them. The
condition is a plain `<select>` in groups, and not a menu or a combobox, since its options are just
text. The hall isn't zoomable, since it holds no controls, and the panels below it give its weather
in words.
