# Double the Tooth Money

A dice race between two loose teeth, where the real skill is knowing when to double the bet and when to refuse. Play one of three computer siblings, or a real one at the same screen. Then the Tooth Fairy charts each race, calls each offer early, late or just right, and splits the result into luck and mistakes.

    stet run --watch    # serves it at http://127.0.0.1:8080, and needs Node 22.15 or later
    stet test           # some of the tests need Chromium
    stet test --scripts # also tries the display settings, and needs Python 3.10 or later
    stet prove

It's written in Stet. Stet's pages are experimental, and this one has only been tried in Chromium.

## How to play

Each turn, pick a treat and roll its two dice. The first tooth to get 24 loose comes out, and wins the stake.

| Key | Treat | Looser by | Sorer by |
|-|-|-|-|
| 1 | Gentle wiggle | 1 1 1 1 2 2 | −2 −1 −1 −1 0 0 |
| 2 | Apple | 2 2 3 3 4 5 | 0 0 1 1 1 2 |
| 3 | Sticky toffee | 1 2 4 6 7 8 | 0 1 2 2 3 4 |

- Soreness 5 is an ouch. That roll doesn't count, and your next turn goes to the ice pack, which clears the soreness.
- Each race starts at one button. Before rolling you may double (D). Your sibling concedes the old stake (C), or accepts (A) and gets the sole right to double next.
- A match is 1, 3, 5 or 7 races, and the most buttons wins, or else it's first to 3, 5 or 7 buttons. You take turns to go first, and whoever goes second starts one step ahead.
- The match is saved in the browser after each move, though a browser that's killed may lose the last minute. Tabs share it, and a tab doesn't save over a change that it hasn't shown, unless both save within a few milliseconds.
- The two names have to differ by more than their case or the spaces around them.

## What the coach and the table say

- **In a match of so many races, the coach and Otto play for every button, whatever the score,** and the first screen says so. When her tip is to concede, she adds "That saves buttons, but loses the match." if conceding would end the match with that sibling behind, while winning the doubled stake would leave them level or ahead.
- **In such a match, she warns before a safe match is risked.** It's safe for a sibling whose lead is more than the present stake plus one button for each later race. When her tip is to double or to accept, and the match is safe but wouldn't be at the doubled stake, she adds "That's best for buttons, but risks a match that's already yours." She leaves that out if she gives the chance as 100%.
- **A report card charges as mistakes only the choices that cost over a hundredth of the stake.** A double or wait and the treat of the same turn are judged separately. "Close calls" is what the other sibling's remaining choices cost, less what one's own did. The lines add up to the buttons, before rounding. "Every move", and who made the better choices, go by all costs.
- **The coach says "Keep choosing like that"** only to a sibling who chose better and isn't ahead, and whose own mistakes cost at most a quarter of a button per finished race.
- **She says "You chose equally well"** only if the siblings' costs are level, within a twentieth of a button, and each one's own mistakes are within that limit for praise. Other level siblings get "Your mistakes canceled out, so the dice did the talking."
- **Rematch asks first,** since only one match is kept, and it erases only the match that it asked about. Escape keeps the review, and the question closes if another tab replaces the match. "Next race" doesn't ask.
- **Once the match is over, the table cheers its winner,** with the faces, the lit panel and the headline's color. A draw favors neither. The saucer goes to the last race's winner.
- **A chance reads 0% or 100% only if it's certain,** and never has a minus sign.
- **While an offer awaits its answer,** the table says who offers what, as in "Juno offers 2".
- **From 320 pixels wide, and with a font of up to 24 pixels, the page never scrolls sideways, and every number in a chart can be read.** A race that doesn't fit scrolls sideways inside its chart, and a marker's label stands on end where it might otherwise cover another marker.
- **On a phone, "Every move" leaves nothing out,** and at 390 pixels wide with the usual font, a move takes at most 100 pixels.

## Display settings

- **With "Reduce motion" on, nothing moves,** and the page shows what others see once the movement has ended. So the winner has a gap, and their tooth is out of their mouth.
- **In a high-contrast theme, light or dark, every mark still shows.** The chart's five calls are a dashed box, an empty one, one with a bar along its foot, one with a thick rim and a solid one, on the turns and in the key. The lit panel gets an outline, and the dice keep their green and red.
- **With the browser's font at up to 24 pixels, every screen fits from 320 pixels wide,** with all its buttons in reach, on a touch screen too. A larger font may not fit. The title gets its own line where it has to, and the names beside the faces and the track keep their usual size, so that no more of them is cut off.

## The stake limit

- **A match of so many races has a limit, a whole number from 4 to 64.** No stake and no offer is ever above it. The first screen starts at the last match's limit, or else 64, and won't start a match with anything else in the field.
- **Doubling goes on while the doubled stake is within the limit.** After that the table says "That's the limit", and the prompt "The stake can go no higher." The stake stays a power of two, so a limit of 10 stops it at 8, and the first screen says so.
- **The table names a limit under 64,** as in "Race 2 of 3, limit 8".
- **The coach and Otto go by the exact average buttons under the limit.** Pip and Mabel double and accept at the same winning chances as ever. Where their habits leave them to pick the best treat, it's the best under the limit.
- **A reload and Rematch keep the limit.** A match that was saved without one has 64, and one that goes over its limit is refused.
- **A match to a target has no limit to set.** What the hidden field held isn't kept, so after such a match it starts at 64.

## First to 3, 5 or 7

- **Races go on until a sibling has at least that many buttons.** So the match is never drawn. Rematch keeps the target.
- **A sibling may not double if winning the present stake would already win them the match.** So it never ends by a concession.
- **The quiet race** follows the first time that anyone is exactly one button short, and nobody may double in it. A match has one at most.
- **The line under the stake** says "Quiet race: no doubling", or else who may double: either, only one sibling, or nobody. The prompt agrees with it.
- **The coach and Otto play to win the match.** They judge every choice by the exact chance of that, if both play perfectly from there, and spare buttons count for nothing. Pip and Mabel keep their habits, which go by the race.
- **Wherever this page says "a hundredth of the stake",** read a two-hundredth of the gap between the match chances after winning and after losing the present stake.
- **Her tip and "Show the odds" give both chances,** in the race and in the match. The chart, the winning chance on a card and the chance in "Every move" are the race's.
- **The review values each option by its match chance,** and gives costs and luck in percentage points. A report card runs from "Even start" to "Match chance", after the finished races, and its lines add up before rounding. Going first counts as luck.
- **"The score changes this one."** is on the card of an offer, an answer or a missed double that's a mistake here but wouldn't be when playing for buttons, or the reverse.
- **In her last word,** costs that differ by under half a point are level, and the limit for praise is 2 points per finished race.

## Where the brief was silent

- **Either sibling may offer the first double, and the stake stops at 64,** as on a backgammon cube, unless the match has a lower limit.
- **An offer is early** if waiting would have won more on average, by over a hundredth of the stake.
- **An offer is late** if it's sound, but a double was already due at that sibling's previous roll. Due means that waiting was a mistake, or that the other should have conceded. So if one lucky roll takes you from too early to far ahead, doubling at once is just right.
- **Pip and Mabel ignore the score altogether,** so they pick the treat that they would for buttons, even in the quiet race.
- **The coach's tip is the best choice,** even where another is too close to call a mistake. It's what Otto, the perfect sibling, would do.
- **A winning chance** is the chance that a tooth comes out first if nobody concedes and both pick the best treats. The grades go by average buttons, or by the match chance, and both also take in who may double later.

## What's proved

**The race**
- The stake is always a power of two: one button, doubled once for each offer that was accepted in the race.
- Once a double has been accepted, the next offer in that race only ever comes from whoever accepted last. They may make it before any of their rolls, as long as the doubled stake is within the limit. Before that, either sibling may. In a match to a target, the only further bars are the quiet race and a stake that would already win them the match.
- Turns alternate. Any treat may be rolled unless the ice pack is due, and an offer may get either answer but nothing else.
- An offer and its answer leave both teeth as they were, and the roll with whoever offered. Only accepting changes the stake.
- Nobody answers their own offer, wins by conceding, or moves the other's tooth. A roll moves a tooth by its dice and never tightens it, and a move that's refused changes nothing.
- A race ends just when a tooth comes out or somebody concedes. It pays its stake, to its winner alone.

**The match**
- The siblings take turns to go first, the score is the sum of the races, and the most buttons wins.
- Every race is played under the match's limit, and no stake, offer or prize is ever above it. A match to a target has 64, whatever limit was saved with it.
- A match to a target ends just when a sibling has that many buttons. It's never drawn, and never ends by a concession.
- Its quiet race is the one after the first time that anyone is one button short. There's one at most, and no double is ever offered in it.
- A saved match is taken back, move for move, if it's legal, and refused if it isn't. Adding an allowed move or the next race keeps it legal, and its JSON reads back the same.
- The coach's warning on conceding is due just when conceding would end the match in a loss, and winning the doubled stake wouldn't. So it's only for the last race, even if a low limit lets an earlier concession put the match out of reach. Adding that warning to her tip is only tested.
- A match of so many races is safe for a sibling just when they'd win it even after losing this race at its stake, and each later race for one button. A tip ends with the warning of a risk just when the choice that she advises would leave a safe match unsafe, unless the chance reads 100%. That a chance only reads 100% if the race is then really won is only tested.
- Once the match is over, the table picks the sibling with the most buttons to cheer, and nobody in a draw.
- The computer always chooses a move that's allowed, and none of Otto's gives anything away by the coach's figures. In a match to a target, Pip and Mabel choose as they would for buttons, whenever the score allows that choice.

**The coach.** In both kinds of match, it's proved that she and Otto follow the odds that they're given. It's only tested that those odds are true, and that the page has them ready for the match's limit and score. In a match to a target, turning a share of the stake into points of match chance is only tested too.
- Every offer is called early, late or just right. Every answer and every treat gets a grade, and so does every roll that passed up a double. Grading a race never crashes.
- She has no hindsight. If two races are the same up to a decision, it gets the same grade in both, however its dice or any later ones fell.
- An offer is early or late just as described above, and "late" goes by that same sibling's previous roll. A wait, an answer or a treat is a mistake just if another choice was better by over a hundredth of the stake.
- She never faults both doubling and waiting, or both accepting and conceding. The choice that she advises costs nothing. Her odds favor neither seat.
- The review's cards list every offer, answer and missed double once, under the right sibling and turn. The chart's markers do the same for offers and missed doubles.
- What she says at the table as a race ends is about its last offer, and the answer to it.
- A report card counts just its own sibling's calls. It charges a choice as a mistake just if it cost over a hundredth of the stake, and the rest as close calls. So nothing is left out or charged twice, and a sibling who made no mistake is charged for none.
- Once a match to a target is over, the match chance for a report card is 100 for its winner and 0 for its loser.

**Replacing a match**
- Only the first screen or a rematch starts a new match, and a rematch only follows a yes. It's only tested that a rematch erases just the match that it asked about, and that a save leaves another tab's change alone.

These proofs cover what the page works out. How it shows the results, which move a button or a key makes, and the browser's storage are only tested.

## What's only tested

- **The odds.** The page solves the whole game, working back from the finish. For every pair of teeth, tests check that the winning chance is what the best treat leads to, and that with every cube the position is worth what its best move is. Under each lower limit, they check the second of those on a sample of teeth. Others compare endings that were worked out by hand, and the owner's figures for limits of 4 and 8. The solver holds each value to within one stake, so a slip there would show in these tests, and not as a panic.
- **The match chances.** At every score of a match to 3, 5 or 7, and with every cube, tests check on a sample of teeth that the match chance is what the best move leads to. On random matches, they work out each cost and each mistake from match chances alone, and which choices the score changes. Others compare figures that the owner worked out separately.
- That the limit typed on the first screen is the one that's saved, and that a rematch keeps it.
- The numbers on the dice, and that the page rolls every face.
- The luck, which sum goes on which line of a report card, and that the lines add up to the score or the match chance. They do so to within each grade's rounding, which is a millionth of the stake.
- The coach's last word on a match, including when she praises.
- Pip's and Mabel's habits, and which treat the coach names when several win equally many buttons.
- **All that the page shows and does,** including the rest of a tip's wording and the list of every move. Page tests read back its figures and its chart, and every card, marker and count in the reviews of 16 random matches. They play whole matches, and try double clicks, held keys, reloads, two tabs moving at once, a match replaced by another tab, full or unreadable storage and a phone of 320 pixels, where they measure that nothing in a chart, a treat or the list of every move overlaps. Nothing tests how the sounds sound.
- **The display settings.** Scripts in test/ go through every screen of the built page, with each setting emulated in Chromium. With reduced motion, they compare every style with what others see at rest. In high contrast, they take away each mark and each fill in turn, and check that the picture plainly changes. With fonts of up to 24 pixels, at a sample of widths, they check that nothing is off the screen, and that no word is cut off or covered that isn't at the usual size. No real high-contrast theme or phone has been tried.

Speed is only measured by hand. In Chromium on a desktop, solving a match to 7 takes about 0.7 seconds and 55 MB. That's done when its odds are first needed, and a match of so many races never does it. Such a match solves only its own limit, and a lower limit is less work.

## The code

site/src/rules has the game, and site/src/coach the solvers for a race and for a match's scores, the grades, the lists that the review shows and the computer siblings. Neither has any vars or views. site/src/game.stet holds the match, board/ and review/ are the main screens, and art/ has the drawings. test/ has the scripts for display settings, and test/driver/screens.py lists the screens that they visit, so add any new one there.

The page uses Stet's look, icons, dialog, tabs, tooltips, shortcuts and data table. It leaves out toasts, since the news of each move has a fixed place above the treats. The chart is drawn by hand, as this copy of Stet has no part for charts. It scrolls in place of using the zoomable frame, which would start with the whole race shrunk too small to read.
