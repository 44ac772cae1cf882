# Go academy result slips

A full-screen terminal program for a go academy's teacher. It checks each game's slip, keeps every pair's handicap and each pupil's promotions, and shows what a late or corrected slip would change before anything is saved.

    stet build
    tmp/main academy

The folder `academy` is created if it's missing. It holds `book.json`, which is the record to back up, and `handicaps.txt`, the list to print. Both are saved each time that you confirm a preview. The screens fit a terminal of 80 by 24.

## Using it
| Key | Page | What you can do there |
|-|-|-|
| `1` | Slips | `n` enters a slip, Enter corrects one, and `d` deletes one. A `*` marks a game that wasn't played at the ladder's handicap. |
| `2` | Pupils | `n` enrolls a pupil, Enter edits one, `a` announces an earned promotion, and `w` withdraws the latest. |
| `3` | Handicaps | Left and Right go from pupil to pupil. |
| `4` | Ladder | Enter changes the length of a streak, and the wins that earn a promotion. |

In a form, Enter, Tab, Up and Down move between fields, and Space or a first letter makes a choice. Enter on the last field, or Ctrl-S anywhere, checks the form and opens the preview. There `y` saves and Esc goes back. `q` quits from any page.

To try it, enroll Mina and Jun, both 20k. Press `1` and `n`, and enter a game from yesterday at 16:00, with Mina as Black, 0 stones and komi 6.5. Give Black 45 territory and 5 captures, and White 41 and 3. If you mark Black as the winner, the form answers "The slip says Black, but the result is W+0.5."

## The ladder
- A score is territory plus captures, with komi for White.
- The handicap's steps are an even game (komi 6.5), Black with komi 0.5, and then 2 to 9 stones with komi 0.5. A pair starts with one step for each rank between them.
- Three wins in a row move the pair one step against the winner. A win counts unless the winner had more help than the pair's handicap. A loss or a draw ends a streak.
- Eight qualifying wins earn the next rank. A win qualifies unless the winner had more help than the two ranks call for.
- A pupil holds the new rank once a teacher announces it. If a later change takes away the wins behind it, the rank stands, and the Pupils page says how many wins it's short.

NOTES.md has the finer points.

## What's proved
- A count is exact to the half point. The form accepts a slip only if its written winner agrees with the count or the resignation, and it takes the head start that was typed. Reading points from text is only tested.
- The same slips, starting ranks and ladder give the same standings, in whatever order the slips were entered or corrected. The book refuses a new slip between enrolled pupils only if one of them has another game in that minute.
- No change to the book removes an announcement, except a withdrawal for that pupil. No pupil has two announcements of one rank.
- No change to the book alters a recorded slip or its head start, except correcting or deleting that slip.
- A win moves a handicap only when it completes a streak, by one step, and never in the winner's favor. A qualifying win is counted toward promotion exactly once. Deciding which wins count, and crediting them to the right pupils, is only tested.
- Confirming a preview saves the book that the preview was made from. The preview's words are only tested.

## What's only tested
The whole replay is compared with a plain model on generated games. There are also tests of the screens and keys, the printed list, damaged files, a full disk, power cuts, a second copy on the same folder, and a book of 100,000 games. A saved book's ranges, players and clashes are checked each time that it's read.
