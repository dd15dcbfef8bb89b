# Reviews

## 2027-01-08, after the stake limit (d84f819)

One small bug, in how a figure is shown. No wrong stake, score or grade was found, and no lost match or panic.

In the cases below, two people play, and "toffee 8, 0" is a toffee that rolls 8 looser and 0 sorer.

### Bug

**1. "Show the odds" gives a match chance of "-0%".**
- **Input:** First to 3, with "Show the odds" on. Juno: wiggle 1, 0. Sam doubles, and Juno accepts. Sam: toffee 8, 0. Juno: wiggle 1, 0. Sam: toffee 8, 0. Juno: wiggle 1, 0. Sam: toffee 6, 0. Juno doubles to 4.
- **Right answer:** "Juno 0% in this race, and 0% in the match". Sam is at 23, so a wiggle is sure to win 4 buttons and the match. A chance is never negative, and other sure losses read "0%".
- **What it did:** "Juno 0% in this race, and -0% in the match", while the offer awaited its answer.

### For the owner to decide

Each of these was seen, and each is what README.md describes.

1. **Under a limit, the coach can advise a concession that loses the match, with no warning.** She only warns in the last race, but a low limit can settle the match sooner. Play 3 races with a limit of 4, and let Juno win 4 buttons in race 1. In race 2, Sam: wiggle 1, 0. Juno: toffee 8, 0. Sam: wiggle 1, 0. Juno doubles. Sam's tip is just "Your chance is 12%. I’d concede." Conceding leaves Sam 5 behind, with one race of at most 4 to play, while accepting could still win the match. An earlier ticket said that a child who obeys her mustn't lose the match unwarned.
2. **A limit of 10 stops the stake at 8,** and the table then shows "limit 10", "8 buttons at stake" and "That’s the limit" together. The ticket has the last double go just to the limit, but SPEC.md only allows powers of two. This is the open question at the top of README.md.
3. **A redouble can be called late at the first moment that it could be offered.** Juno: toffee 8, 0. Sam: wiggle 1, 0. Juno: toffee 8, 0. Sam doubles, and Juno accepts. Sam: wiggle 1, 0. Juno doubles to 4, and Sam concedes. Her offer is "Late", as "it was already due one roll earlier". What was due then was a double to 2, which has its own "Missed double" card.

### What was tried

All of it was on the built page, in Chromium.

- **The coach's figures,** against a solver that was written separately for this review. It covered 56 random matches, with limits of 4, 7, 8, 10, 16, 32, 63 and 64, and to 3, 5 and 7. All 857 calls and their options agreed, and so did the cost and luck of 3,209 moves. Every report card added up.
- **Two tabs:** whole matches against each computer sibling, with random keys in both tabs and reloads, and changing the limit or the target under an open table or review.
- **Doing things twice:** double clicks on "Start wobbling", "Start the rematch" and "Concede" at seven window sizes, a double tap, and Enter held on a treat. None made a second move.
- **Odd input:** limits such as "+8", "8.0", "1e1" and 23 digits, and names with emoji, markup, invisible characters or right-to-left text.
- **Full storage:** play goes on, and the page says that it couldn't save.
- **Layout,** with the widest names at twelve widths from 320 to 1280 pixels, and sorting "Every move".

Other browsers, the sounds and a screen reader weren't tried.

## 2027-01-08, a second look at the same code (0a25f25)

Three small bugs, each in how the page looks under an accessibility setting. No wrong stake, score or grade was found, and no panic. The first review's bug and questions still stand. Cases are written as above.

### Bugs

**1. With reduced motion, the tooth never comes out.**
- **Input:** "Reduce motion" is on (`prefers-reduced-motion: reduce`). Juno: toffee 8, 0. Sam: wiggle 1, 0. Juno: toffee 8, 2. Sam: apple 3, 2. Juno: toffee 8, 0.
- **Right answer:** Juno has a gap in her teeth, as she does without the setting. The table says "out it came!" and "Out!".
- **What it did:** the tooth stayed in her mouth, so the winner has as many teeth as the loser.

**2. In high contrast, the chart's calls can't be told apart.**
- **Input:** a high-contrast theme (`forced-colors: active`), the same race, and "Coach’s review".
- **Right answer:** Juno's turn 1 can be read as "Too early", and her turns 2 and 3 as "Double: the other should concede". Nothing else on the screen gives the call on turn 3.
- **What it did:** every turn was the same outlined box, and so were four of the key's five entries. Only "Can’t double" differed.

**3. With a very large font, the narrowest screen scrolls sideways.**
- **Input:** the browser's font size at 24 pixels, a screen 320 pixels wide, and a match under way. Open the review, or click "New match".
- **Right answer:** README.md says that from 320 pixels wide, the page never scrolls sideways.
- **What it did:** both screens were 30 pixels too wide, and on the first screen that hid the Rules button. A font of 20 pixels fits, and so does a phone of 360.

### For the owner to decide

1. **A child who obeys the coach can lose a match that was already won, with no warning.** She only warns when her tip is to concede. In race 3 of 3, Juno leads 3 to 0. Juno: toffee 6, 0. Sam: wiggle 1, 0. Juno doubles, and Sam accepts. Juno: apple 2, 0. Sam doubles to 4. Conceding wins Juno the match, 3 to 2, but her tip is just "Your chance is 75%. I’d accept." She accepts, and Sam rolls toffee 8, 0 three times, with her toffee 1, 0 between them. She loses 3 to 4, having followed every tip in the race. The coach is meant to play for buttons, but an earlier ticket said that a child who obeys her mustn't lose the match unwarned.
2. **The review can say both "Double" and that nobody needed to.** Juno: apple 2, 1. Sam: toffee 8, 0. Juno: toffee 1, 3. Sam: apple 3, 0. Juno: apple 2, 1, an ouch. Sam: toffee 7, 2. Juno: ice pack. Sam: apple 5, 1. The chart has "Double: the other should concede" on Sam's turns 2, 3 and 4. Below it is "Nobody doubled in this race, and nobody needed to.", and Sam's card has "No doubles to offer or answer". Each wait was too cheap to be a mistake. In random play, 40 of the 694 races with that sentence had a "Double" in the chart.
3. **A match to 7 freezes a slow device for seconds, in the middle of play.** The first "Ask the coach" took 2 seconds here, where README.md has 0.7, and 7 to 9 with the processor slowed four times. The ticket's three seconds were only for a desktop.
4. **"Show the odds" still favors a sibling who has conceded.** First to 3. Juno: toffee 8, 0. Sam doubles, and Juno concedes. Under "Sam wins 1 button" is "Juno 79% in this race, and 39% in the match". The second figure counts the concession and the first, by README.md's definition, doesn't.
5. **A killed browser lost all eight moves of the last half minute,** as README.md warns that it may.

### What was tried

All of it was on the built page, in Chromium, with the display settings emulated or set in its profile.

- **The coach's words:** 17,599 cards from 1,386 random matches, whole or partway, searched for a sentence that doesn't fit its chance or a malformed figure. The figures weren't solved again.
- **The keyboard:** Enter held on Double, Accept, Concede, "Next race", the review and Rematch, Ctrl-C during an offer, Caps Lock, the number pad, and keys after using the switch or the rules. Double clicks on six more buttons, at 13 window sizes, made no stray move.
- **Storage:** blocked for a whole match, cleared by another tab, and full and then freed. A tab that was frozen, or left and reached by Back, caught up with the other's moves.
- **Sound:** notes are scheduled, they recover if the computer moves before any click, and muting stops them. Nobody listened.
- **The dice:** 694 rolls fell evenly over the 36 pairs of faces, and eight page loads began differently.
- **A very long match,** 7 races of 134 moves: the review opened in 0.4 seconds, and the pages of "Every move" held every move.
- **Dark mode,** the rules on a phone held sideways, and the names in the accessibility tree.

Other browsers and a real screen reader still weren't tried.
