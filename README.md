# Double the Tooth Money

This is a dice race between two loose teeth, and it teaches when to double a bet and when to refuse. Two siblings wager buttons on whose tooth comes out first. You play one of three computer siblings, or a real one at the same screen. Then the coach, who is the Tooth Fairy, calls each offer early, late or just right, and splits the result into luck and mistakes.

## Running it

It's a web page written in Stet. Stet's pages are experimental, and this one has only been tried in Chromium.

    stet run --watch    # serves it at http://127.0.0.1:8080, and needs Node 22.15 or later
    stet test           # some of the tests need Chromium
    stet test --scripts # also tries the display settings, and needs Python 3.10 or later
    stet prove

**A match to 7 pauses when its odds are first needed,** since the page then solves every score. That takes about 2 seconds and 55 MB on a desktop, and a slow device may take several seconds. With the processor slowed four times, it took 8 to 10. A match of so many races solves only its own stake limit, which is far less work.

## A first game

Nobody rolls in this game, so it always goes the same way.

1. Pick "A real one", keep the names Juno and Sam, and click "Start wobbling". The table says "Sam goes second, and so starts one step ahead."
2. As Juno, click "Double to 2". Her face turns sly, and Sam's turns worried.
3. As Sam, click "Concede 1". Juno wins a button, but the coach says "Juno doubled to 2: Early" and "Sam conceded 1: Should have accepted".
4. Click "Coach’s review" to see why. On average, Juno's double wins −0.30 buttons where waiting wins +0.03, and Sam would have won +0.30 by accepting.
5. Click "Back to the match" and then "New match". The first screen now warns that "A new match replaces the last one."

## The rules

### A race

Each turn, you pick a treat and roll its two dice. The first tooth to get 24 loose comes out, and wins the stake. The siblings take turns to go first, and whoever goes second starts one step ahead.

| Key | Treat | Looser by | Sorer by |
|-|-|-|-|
| 1 | Gentle wiggle | 1 1 1 1 2 2 | −2 −1 −1 −1 0 0 |
| 2 | Apple | 2 2 3 3 4 5 | 0 0 1 1 1 2 |
| 3 | Sticky toffee | 1 2 4 6 7 8 | 0 1 2 2 3 4 |

Soreness 5 is an ouch. That roll doesn't count, and your next turn goes to the ice pack, which clears the soreness.

### Doubling

Each race starts at one button. Before rolling you may double (D), and either sibling may offer the first double. The other concedes the old stake (C), or accepts (A) and gets the sole right to double next.

Doubling goes on while the doubled stake is within the match's limit. The stake stays a power of two, so a limit of 10 stops it at 8, and the first screen says so.

### A match

The siblings' names have to differ by more than their case or the spaces around them. There are two kinds of match.

**A match of so many races** has 1, 3, 5 or 7, and the most buttons wins. Its limit is a whole number from 4 to 64, and it won't start with anything else in the field. The field starts at the last match's limit, or else 64.

**A match to a target** goes on until a sibling has at least 3, 5 or 7 buttons, so it's never drawn.
- Its limit is always 64. The field is hidden and what it held isn't kept, so afterward it starts at 64.
- A sibling may not double if winning the present stake would already win them the match. So it never ends by a concession.
- The quiet race follows the first time that anyone is exactly one button short, and nobody may double in it. A match has one at most.

### The table

- The table names a limit under 64, as in "Race 2 of 3, limit 8".
- The line under the stake says who may double, which is either sibling, only one or nobody, or else "Quiet race: no doubling". The prompt agrees with it.
- While an offer awaits its answer, that line says who offers what, as in "Juno offers 2".
- Once the limit allows no more doubles, it says "That's the limit", and the prompt says "The stake can go no higher."
- When the match is over, the faces, the lit panel and the headline's color cheer its winner, and a draw favors neither. The saucer goes to the last race's winner.

### How the coach judges

She goes by the exact odds at the moment of each choice, if both play perfectly from there, and never by how the dice fell. What she plays for depends on the match, and the first screen says which it is.

| | So many races | To a target |
|-|-|-|
| She plays for | every button, whatever the score | the match, so spare buttons count for nothing |
| She values a choice by | its average buttons under the limit | its match chance |
| Costs and luck are in | buttons | percentage points |
| **The margin** is | a hundredth of the stake | a two-hundredth of the gap between the match chances after winning and after losing the present stake |
| Costs are **level** if they differ by under | a twentieth of a button | half a point |
| **The limit for praise,** per finished race, is | a quarter of a button | 2 points |

- A choice is a **mistake** if another was better by more than the margin. A double or wait and the treat of the same turn are judged separately.
- An offer is **early** if it's a mistake, because waiting was better.
- An offer is **late** if it's sound, but a double was already due at that sibling's previous roll. Due means that waiting was a mistake, or that the other should have conceded. So if one lucky roll takes you from too early to far ahead, doubling at once is **just right.**
- A **winning chance** is the chance that a tooth comes out first, if nobody concedes and both pick the best treats. The grades don't go by it alone, since they also take in who may double later.
- A chance reads 0% or 100% only if it's certain, and never has a minus sign.

### Her tips

Her tip is the best choice, even where another is too close to call a mistake. In a match to a target, the tip and "Show the odds" give both the winning chance and the match chance. In a match of so many races, she has two warnings.

- She adds "That saves buttons, but loses the match." to a tip to concede, if conceding would end the match with that sibling behind, while winning the doubled stake would leave them level or ahead. So it's only for the last race, even if a low limit lets an earlier concession put the match out of reach.
- She adds "That's best for buttons, but risks a match that's already yours." to a tip to double or accept, if the match is safe but wouldn't be at the doubled stake. It's **safe** for a sibling whose lead is more than the present stake plus one button for each later race. She leaves this out if she gives the chance as 100%.

### Her review

- The chart, the chance on a card and the chance in "Every move" are always the race's winning chance.
- In a match to a target, the card of an offer, an answer or a missed double says "The score changes this one." if it's a mistake here but wouldn't be when playing for buttons, or the reverse.
- A report card's lines of mistakes count only mistakes. "Close calls" is what the other sibling's remaining choices cost, less what one's own did. Going first counts as luck.
- Those lines add up, before rounding, to the sibling's lead in buttons. With a target, they lead from "Even start" to "Match chance" after the finished races.
- "Every move", and who made the better choices, go by all costs.
- She says "Keep choosing like that" only to a sibling who chose better and isn't ahead, and whose own mistakes are within the limit for praise.
- She tells level siblings "You chose equally well" only if each one's mistakes are within that limit. Otherwise she says "Your mistakes canceled out, so the dice did the talking."

### The computer siblings

**Otto** is perfect, and does just what the coach would advise. Pip and Mabel have habits, which go by the race and ignore the score. To them the best treat is the best for buttons under the limit, even in the quiet race.

- **Pip** doubles with a winning chance of 56%, and accepts with 8%. Pip picks the best treat if it could win at once, and otherwise the toffee.
- **Mabel** doubles with 88%, and accepts with 38%. She picks the best treat, but if that risks an ouch, she takes the apple where it's safe and otherwise the wiggle.

### Saving and rematches

- The match is saved in the browser after each move, with its limit or target, though a browser that's killed may lose the last minute.
- A saved match that has no limit gets 64. One that breaks a rule, as by going over its limit, is refused.
- Tabs share the match. A tab doesn't save over a change that it hasn't shown, unless both save within a few milliseconds.
- Rematch keeps the limit or the target. It asks first, since only one match is kept, and it erases only the match that it asked about. Escape keeps the review, and the question closes if another tab replaces the match. "Next race" doesn't ask.

### Screens and display settings

- **Every screen fits from 320 pixels wide,** with the browser's font at up to 24 pixels, and on a touch screen too. The page never scrolls sideways, and all its buttons are in reach. A larger font may not fit.
- The title gets its own line where it has to. The names beside the faces and the track don't grow with the font, so that no more of them is cut off.
- Every number in a chart can be read. A race that doesn't fit scrolls sideways inside its chart, and a marker's label stands on end where it might otherwise cover another marker.
- On a phone, "Every move" leaves nothing out. At 390 pixels wide with the usual font, a move takes at most 100 pixels.
- **With "Reduce motion" on,** nothing moves, and the page shows what others see once the movement has ended. So the winner has a gap, and their tooth is out of their mouth.
- **In a high-contrast theme,** light or dark, every mark still shows. The chart's five calls are a dashed box, an empty one, one with a bar along its foot, one with a thick rim and a solid one, on the turns and in the key. The lit panel gets an outline, and the dice keep their green and red.

## What's proved

These hold for every input. They cover what the page works out, and not how it's shown.

- **A race follows its rules** on turns, rolls, ouches and who may double, so only whoever last accepted ever offers the next. The stake is always a power of two, doubled once for each accepted offer, and it's paid to the winner alone. A race ends just when a tooth comes out or somebody concedes.
- **No move does more than it should.** Nobody answers their own offer, wins by conceding, tightens a tooth or moves the other's. An offer and its answer leave the teeth and the turn as they were, and a refused move changes nothing.
- **A match follows its rules** on who goes first, the score, the limit, the quiet race, when it ends, who wins and whom the table then cheers.
- **A saved match** is taken back, move for move, just if it's legal. Saving a move or the next race keeps it legal, and its JSON reads back the same.
- **Only the first screen or a rematch starts a new match,** and a rematch only follows a yes.
- **A chance reads 100%** just when it's within a billionth of certain.

The rest is proved of whatever odds the coach is given.

- **She has no hindsight.** If two races are the same up to a decision, it gets the same grade in both, however any dice then fell.
- **Every offer, answer, wait and treat is graded** as the rules say, from its share of the stake, and grading never crashes.
- **She's fair.** She never faults both doubling and waiting, or both accepting and conceding. What she advises costs nothing, and her odds favor neither seat.
- **A tip has each warning** just when the rules call for it. A match is safe just when that sibling would win it even after losing this race at its stake, and each later race for one button.
- **The review leaves nothing out.** Every offer, answer and missed double is on one card, under the right sibling and turn, and every offer and missed double has one marker. Her word as a race ends is about its last offer and answer.
- **A report card** counts just its own sibling's calls, and charges each cost once, as a mistake or a close call. Once a match to a target is over, the winner's match chance is 100 and the loser's is 0.
- **The computer** always chooses an allowed move, and Otto's never costs anything. Pip and Mabel choose as they would for buttons, whenever the score allows that choice.

## What's only tested

- **The odds.** For every pair of teeth and every cube, tests check that a position is worth what its best move is, and likewise for winning chances. Under lower limits and at each score, they try a sample of teeth. Others compare figures that were worked out by hand, or by the owner. The solver holds each answer to within one stake, so a slip there would show in these tests, and not as a panic.
- **Their use.** Tests check that the page has the right odds ready, that shares of the stake are rightly turned into points, which choices the score changes, and that a race that reads 100% is then won.
- **The report cards' lines.** Tests check the luck, which sum goes where, and that the lines add up, to within a millionth of the stake for each grade.
- **Words and habits.** Tests check the coach's last word, the rest of her tips, which of several equal treats she names, and Pip's and Mabel's habits.
- **The page.** Tests play whole matches, read back 16 random reviews, check the dice and measure the layout on phones. They try the buttons, the keys, double clicks, the limit's field, rematches, reloads, two tabs at once, and full or unreadable storage.
- **The display settings.** Scripts check every screen with each setting emulated in Chromium, and large fonts at a sample of widths.

Speed is only measured by hand. Nothing tests how the sounds sound, and no real phone or high-contrast theme has been tried.

## The code

In site/src, rules/ has the game, and coach/ has the solvers, the grades, the warnings and the computer siblings. Neither has any vars or views. Read coach/units.stet first, since it says what the figures are counted in. game.stet holds the match, board/ and review/ are the main screens, and art/ has the drawings. site/styles/widths.css explains every width at which the layout changes.

A test goes beside the code that it checks, or in a file that's named for its subject. Tests share helpers.tests, rules/moves.tests, coach/positions.tests and coach/playouts.tests. Their plain models repeat the code on purpose, as do spec functions and the numbers in claims. Add any new screen to test/driver/screens.py, so that the scripts visit it.

The page uses Stet's look, icons, dialog, tabs, tooltips, shortcuts and data table. It leaves out toasts, since the news of each move has a fixed place above the treats. The chart is drawn by hand, as this copy of Stet has no part for charts. It scrolls in place of using the zoomable frame, which would start with the whole race shrunk too small to read.
