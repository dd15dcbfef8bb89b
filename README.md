# Double the Tooth Money

A dice race between two loose teeth, where the real skill is knowing when to double the bet and when to refuse. Play one of three computer siblings, or a real one at the same screen. Then the Tooth Fairy charts each race, calls each offer early, late or just right, and splits the result into luck and mistakes.

    stet run --watch    # serves it at http://127.0.0.1:8080, and needs Node 22.15 or later
    stet test           # some of the tests need Chromium
    stet prove

It's written in Stet. Stet's pages are experimental, and this one has only been tried in Chromium.

## How to play

Each turn, pick a treat and roll its two dice. The first tooth to get 24 loose comes out, and wins the stake.

| Key | Treat | Looser by | Sorer by |
|-|-|-|-|
| 1 | Gentle wiggle | 1 1 1 1 2 2 | −2 −1 −1 −1 0 0 |
| 2 | Apple | 2 2 3 3 4 5 | 0 0 1 1 1 2 |
| 3 | Sticky toffee | 1 2 4 6 7 8 | 0 1 2 2 3 4 |

- Soreness 5 is an ouch. That roll doesn't count, and your next turn goes to the ice pack, which clears the soreness.
- Each race starts at one button. Before rolling you may double (D). Your sibling concedes the old stake (C), or accepts (A) and gets the sole right to double next.
- A match is 1, 3, 5 or 7 races, and the most buttons wins. You take turns to go first, and whoever goes second starts one step ahead.
- The match is saved in the browser after each move.

## Where the brief was silent

- **Either sibling may offer the first double, and the stake stops at 64,** as on a backgammon cube.
- **An offer is early** if waiting would have won more on average, by over a hundredth of the stake.
- **An offer is late** if it's sound, but a double was already due at that sibling's previous roll. Due means that waiting was a mistake, or that the other should have conceded. So if one lucky roll takes you from too early to far ahead, doubling at once is just right.
- **The coach counts every button alike.** She doesn't excuse a desperate double in a match's last race, and Otto, the perfect sibling, never makes one.
- **A winning chance** is the chance that a tooth comes out first if nobody concedes. The grades go by average buttons, which also take in who may double later.

## What's proved

- The stake is always a power of two: one button, doubled once for each offer that was accepted in the race.
- Once a double has been accepted, the next offer in that race only ever comes from whoever accepted last.
- Only accepting changes the stake. Nobody answers their own offer, wins by conceding, or moves the other's tooth.
- A move that's refused changes nothing, and a roll never tightens a tooth.
- The coach has no hindsight. If two races are the same up to a decision, it gets the same grade in both, however its dice or any later ones fell. This covers the grades that she gives, and doesn't prove that she always gives one.
- Given what doubling and waiting are worth, she calls an offer early just as described above. She never faults both doubling and waiting, or both accepting and conceding.

## What's only tested

- **The odds.** The page solves the whole game, working back from the finish. A test checks that for every pair of teeth and every cube, the position is worth what its best move is. Others compare endings that were worked out by hand.
- That turns alternate, that the moves which should be allowed are, whether a double was already due, the match's score, and that luck and mistakes add up to it.
- The computer siblings' habits.
- All that the page shows and does. Page tests read back its figures and its chart, play whole matches, and try double clicks, reloads, two tabs, full storage and a small phone. Nothing tests how the sounds sound.

## The code

site/src/rules has the game, and site/src/coach the solver, the grades and the computer siblings. Neither has any vars or views. site/src/game.stet holds the match, board/ and review/ are the main screens, and art/ has the drawings.

The page uses Stet's look, icons, dialog, tabs, tooltips, shortcuts and data table. It leaves out toasts, since the news of each move has a fixed place above the treats. The chart is drawn by hand, as this copy of Stet has no part for charts.
