# Reviews

## 2027-01-08, after the stake limit (d84f819)

One small bug, in how a figure is shown. No wrong stake, score or grade was found, and no lost match or panic.

In the cases below, two people play, and "toffee 8, 0" is a toffee that rolls 8 looser and 0 sorer.

### Bug

**1. "Show the odds" gives a match chance of "-0%".**
- **Input:** First to 3, with "Show the odds" on. Juno: wiggle 1, 0. Sam doubles, and Juno accepts. Sam: toffee 8, 0. Juno: wiggle 1, 0. Sam: toffee 8, 0. Juno: wiggle 1, 0. Sam: toffee 6, 0. Juno doubles to 4.
- **Right answer:** "Juno 0% in this race, and 0% in the match". Sam is at 23, so a wiggle is sure to win 4 buttons and the match. A chance is never negative, and other sure losses read "0%".
- **What it did:** "Juno 0% in this race, and -0% in the match", while the offer awaited its answer.

### For the owner to decide

Each of these was seen, and each is what README.md describes.

1. **Under a limit, the coach can advise a concession that loses the match, with no warning.** She only warns in the last race, but a low limit can settle the match sooner. Play 3 races with a limit of 4, and let Juno win 4 buttons in race 1. In race 2, Sam: wiggle 1, 0. Juno: toffee 8, 0. Sam: wiggle 1, 0. Juno doubles. Sam's tip is just "Your chance is 12%. I’d concede." Conceding leaves Sam 5 behind, with one race of at most 4 to play, while accepting could still win the match. An earlier ticket said that a child who obeys her mustn't lose the match unwarned.
2. **A limit of 10 stops the stake at 8,** and the table then shows "limit 10", "8 buttons at stake" and "That’s the limit" together. The ticket has the last double go just to the limit, but SPEC.md only allows powers of two. This is the open question at the top of README.md.
3. **A redouble can be called late at the first moment that it could be offered.** Juno: toffee 8, 0. Sam: wiggle 1, 0. Juno: toffee 8, 0. Sam doubles, and Juno accepts. Sam: wiggle 1, 0. Juno doubles to 4, and Sam concedes. Her offer is "Late", as "it was already due one roll earlier". What was due then was a double to 2, which has its own "Missed double" card.

### What was tried

All of it was on the built page, in Chromium.

- **The coach's figures,** against a solver that was written separately for this review. It covered 56 random matches, with limits of 4, 7, 8, 10, 16, 32, 63 and 64, and to 3, 5 and 7. All 857 calls and their options agreed, and so did the cost and luck of 3,209 moves. Every report card added up.
- **Two tabs:** whole matches against each computer sibling, with random keys in both tabs and reloads, and changing the limit or the target under an open table or review.
- **Doing things twice:** double clicks on "Start wobbling", "Start the rematch" and "Concede" at seven window sizes, a double tap, and Enter held on a treat. None made a second move.
- **Odd input:** limits such as "+8", "8.0", "1e1" and 23 digits, and names with emoji, markup, invisible characters or right-to-left text.
- **Full storage:** play goes on, and the page says that it couldn't save.
- **Layout,** with the widest names at twelve widths from 320 to 1280 pixels, and sorting "Every move".

Other browsers, the sounds and a screen reader weren't tried.
