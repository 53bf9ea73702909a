# Steward of the Great Hall

A game in a web page, made of HTML and SVG. For one year of 24 days, you govern a room so vast that
it has weather. Six villages live on its furniture, two to each of its three bays, and each bay has
one vent and one furnace.

1. **Hear the petitions.** Assemble a promise from a deed, a deadline and perhaps a condition, or
   refuse. A promise buys loyalty at once. Its condition can be some weather, or your keeping or
   breaking another promise.
2. **Set the vents and furnaces.** The hall shows the weather that they'll make, and the almanac
   shows what's owed in the days ahead.
3. **Play the day,** and hear your words quoted back to you.

The reign ends after winter, or when a village's loyalty is gone, or when you abdicate. The clerk
then writes its chronicle. The page's Handbook has the rest, and the game is saved in the browser
after each move.

    stet run --watch                  # serves the page, and needs Node 22.15 or later
    stet prove --thorough
    stet test --thorough --scripts    # a few tests need Chromium

It's written in Stet, whose pages are experimental. This one has been tried only in Chromium.

## The rules that it keeps

**Petitioners quote your promises exactly as you made them.**

- Proved: sealing stores the drafted sentence along with its terms, no later move changes or drops
  either, and a petitioner's remark quotes the stored sentence.
- Only tested: that the sentence says in English what the terms mean, and that the page shows it.

**Each promise ends once, as kept, broken, released or never triggered.**

- Proved: a promise that has ended never changes. None is open after its deadline, or after the
  reign, and the chronicle's four tallies add up to the promises made.
- Proved: playing a day breaks exactly those promises that were active, due and not done. It counts
  one as kept only if its deed was done that day, and as never triggered only if it was waiting.
- Only tested: which weather counts as which deed, which days a promise is due on, when a condition
  sets one off, and that one is kept on the right day. A separate audit of random reigns checks the
  last three.

**When two active promises demand opposite settings on one day, the clerk warns you before it's
played.**

- Proved: the clerk finds every such pair, and reports no other pair of active promises. A day can't
  be played without her list of them, and the page waits for your yes unless that list is empty. The
  last part relies on Stet's experimental model of a page.
- Proved: her silence is safe. If she finds no clash, one setting of a bay's levers does every deed
  that's due there and that could be done by itself. That leaves out whether you have the coal.
- Only tested: that her warning's words are right, and appear on her desk and in the question.

It's also proved that coal never runs below zero, that only a kept promise is priced at a net gain,
and that a broken one costs more than a refusal. Applying those prices to loyalty is only tested,
as are the clouds, the petitions, saving, and what's drawn.

## Where the brief was silent

- A deed is owed *on* a day, *by* a day, or *every day through* one. A promise that's due by a day
  demands its settings only on the last day, since until then it can wait.
- A condition must come true before the deadline, and binds from the next morning. That's what gives
  the clerk time to warn. A released promise sets off nothing.
- When a reign is cut short, active promises are broken, and waiting ones are never triggered.
- A petitioner who's still waiting when the day is played counts as refused.
- Loyalty stays between 0 and 100. Everyone's first reign has the same wind and order of pleas, and
  later ones are shuffled. A new reign replaces the last chronicle, which you can download first.

## The code

In site/src, `rules/` has the game, with no vars or views. Start at `reign.stet`, `ledger.stet` and
`clerk.stet`. `game.stet` holds the saved reign, `scene/` draws the hall and its people, and
`views/` has the rest of the page.

It uses Stet's look, icons, dialog, toasts, tooltips and data table. The almanac isn't a data table,
since it's a calendar with a column for each day, and has nothing to sort or filter. The condition
is a plain `<select>` and not a menu or a combobox, since its options are just text. The hall isn't
zoomable, since it holds no controls, and the panels below it give its weather in words.
