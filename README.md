# Go academy result slips

A full-screen terminal program for a go academy's teacher. It checks each game's slip, keeps every pair's handicap and each pupil's promotions, and shows what a late slip, a correction or a teacher's decision would change before anything is saved.

    stet build
    tmp/main academy

The folder `academy` is created if it's missing. It holds `book.json`, which is the record to back up, and `handicaps.txt`, the list to print. Both are saved each time that you confirm a preview. The screens fit a terminal of 80 by 24.

## Using it
| Key | Page | What you can do there |
|-|-|-|
| `1` | Slips | `n` enters a slip, Enter corrects one, and `d` deletes one. A `*` marks a game that wasn't played at the ladder's handicap. |
| `2` | Pupils | `n` enrolls a pupil, Enter edits one, `a` announces an earned promotion, and `w` withdraws the latest. |
| `3` | Handicaps | Left and Right go from pupil to pupil. |
| `4` | Ladder | Enter changes the length of a streak, and the wins that earn a promotion. |
| `5` | Decisions | `r` regrades a pupil, `h` sets a pair's handicap, Enter corrects a decision, and `d` deletes one. |

In a form, Enter, Tab, Up and Down move between fields, and Space or a first letter makes a choice. That letter can be small, a capital, or the Hangul letter on the same key. Enter on the last field, or Ctrl-S anywhere, checks the form and opens the preview. There `y` saves and Esc goes back. `q` quits from any page.

A preview offers `y` once it has been on screen for 0.3 seconds, and ignores one that was pressed sooner. That time starts when the terminal takes the preview, so a delay beyond it, as on a slow remote connection, isn't allowed for. A long preview scrolls, and `y` doesn't wait for its end.

The start of a name is enough for a pupil who attends, and a full name picks that pupil even if they've left. A very old date isn't questioned, and nor is a name that only looks like another.

If the book is saved but the list can't be, a warning says that the list is out of date. It shows once, and the next save or start tries again.

To try it, enroll Mina and Jun, both 20k. Press `1` and `n`, and enter a game from yesterday at 16:00, with Mina as Black and Jun as White. The form fills in 0 stones and komi 6.5. Give Black 45 territory and 5 captures, and White 41 and 3. If you mark Black as the winner, the form answers "The slip says Black, but the result is W+0.5."

## Putting back a backup
Quit, copy the backup over `book.json`, and start again. If the folder gets a different book while the program is open, a save writes neither the book nor the list, and says "The book has changed on disk, so nothing was saved. Quit and start again." An identical copy isn't a change. If the book has only gone missing, the next save writes it again.

The check has these limits:
- It's made just before the new book takes the old one's place. A book that's put there in that very instant, or whose copying is still under way then, can be lost.
- It's made only on saving, so until then the screens show the old book.
- It goes by the file's bytes, so the same records with other spacing count as a change.
- If a save fails and the file can't be read back, the window also counts the book that it tried to save as its own.

## The head start on a slip
Once a slip's form has a date, a time and two different pupils, it says what was due, such as "Ladder: Jun takes 3 stones", and fills in Stones and Komi. That's the pair's handicap at that minute, after earlier games and that minute's decisions, so for a late slip it may not be what today's list says.

- A filled-in value is dim, and follows any change to the date, the time or a player. Check it against the slip, since what's saved has to be what was played.
- Enter accepts it, and typing replaces it. What you type stays until you erase it, and then the filled-in value comes back.
- Typing Stones leaves Komi as it was filled in.
- If the pupil who was due the help is entered as White, nothing is filled in. Type the head start that was used.
- Nothing is due or filled in while the date, the time or a player is missing or wrong, or if a player already has a game in that minute. In that last case, checking the form names that game's slip.
- A slip that you correct keeps its recorded stones and komi. Erase them to have what was due filled in.

## The ladder
- A score is territory plus captures, with komi for White.
- The handicap's steps are an even game (komi 6.5), Black with komi 0.5, and then 2 to 9 stones with komi 0.5. A pair starts with one step for each rank between them.
- Three wins in a row move the pair one step against the winner. A win counts unless the winner had more help than the pair's handicap. A loss or a draw ends a streak.
- Eight qualifying wins earn the next rank. A win qualifies unless the winner had more help than the pair's handicap *and* more than the two ranks call for. Staying within either one is enough. Both are taken as they stood just before the game.
- A win never qualifies if the winner's earned rank just before the game is 9d, or is ten or more above the loser's, whatever the head start. It counts for the streak like any other.
- A pupil holds the new rank once a teacher announces it. If a later change takes away the wins behind it, the rank stands, and the Pupils page says how many wins it's short.

These rules apply to the whole history, even in a book that was saved under earlier ones. Its slips and announcements stay as they are, but its standings may change, so print the list again after the first start.

## Decisions
A decision says "from now on, Mina is 15k" or "from now on, Jun takes 3 stones from Mina". Unlike editing a starting rank, it leaves earlier games as they were judged.

- It has a date and a minute in Seoul's time, which are filled in as now. It can be in the past, but not the future. Within a minute, regrades come first, then set handicaps, then games. A pupil can have one regrade in a minute, and a pair one handicap.
- Its reason is optional, and is shown when it's selected. To scroll a very long one, press Tab.
- **A regrade** makes a pupil's earned rank any from 30k to 9d, with no qualifying wins. Each pair of theirs that has played moves to what the two earned ranks call for, and its streak ends.
- A regrade needs no announcement. A pupil holds the higher of their latest regrade and their latest announced rank. So an announced rank above a regrade stands, so many wins short, until you withdraw it on the Pupils page, which also shows the latest regrade.
- Promotions from before a regrade stay on record, so a rank can be earned twice. One can be announced only while the earned rank is above the held one.
- **A set handicap** has the pupil who takes it, the one who gives it, and a step: 0 for even, 1 for Black, or 2 to 9 stones. It ends the pair's streak, and changes no rank or count of wins. From then on the pair counts as having played, so only a full streak or another decision moves it.

Entering, correcting or deleting a decision is previewed as a slip is. A book from before decisions opens with none. Once it has been saved again, the earlier program can't open it.

NOTES.md has the finer points.

## What's proved
- **Scores.** A count is exact to the half point, and so is turning points into text and back.
- **The slip's form.** An accepted slip has the players, time, head start and count or resignation that were typed or filled in. Its written winner is right, and so is a counted game's margin if one is given. A form with no mistakes is previewed, unless the book refuses the slip. If its time and players are valid, and one of them has another game in that minute, the time is blamed, whatever else is wrong. The message that names that game is only tested. A slip opens for correction with the players and all else that was recorded.
- **Filling in.** A slip is judged by the handicap that its form found due, however late the slip, and also when it's a correction. The form always finds one, unless the time or a player is missing or wrong, or the book would refuse the game. Then it finds none, and fills in nothing. Nor does it fill in anything if White is due the help. Otherwise an empty Stones or Komi gets the ladder's value, and a slip that keeps both counts as played at the ladder's handicap. Filling in replaces nothing that was typed or recorded, saves nothing and changes no standings.
- **The decision's form.** An accepted decision has the time, pupils, rank or step, and reason that were typed, and isn't in the future. A form with no mistakes is previewed, unless the book refuses the decision. A decision opens for correction with what was recorded.
- **Late slips.** The same slips, decisions, starting ranks and ladder give the same standings, in whatever order they were entered or corrected. The book refuses a new or corrected slip between enrolled pupils only if one of them has another game in that minute.
- **Decisions.** Every game and decision is replayed once, in order of time, with a minute's regrades first and its games last. When a decision takes effect, the earned rank or the handicap is exactly what was set, whatever came before. Entering, correcting or deleting one changes no slip or announcement. Nor does it change how a game is judged, if the game is earlier than the decision's old and new times. The book refuses a decision about enrolled pupils only if that pupil's rank, or that pair's handicap, is already set in that minute.
- **Held ranks.** A pupil holds the rank of their latest regrade, or their starting rank if they have none. If their latest announced rank is higher, they hold that instead.
- **Changes to the book.** A slip, with its head start, stays until it's corrected or deleted, and then the old one is gone. The same goes for a decision. An announcement adds one earned rank, a withdrawal takes back that pupil's latest, and no other change touches announcements. No pupil has two announcements for one rank. Starting ranks and the ladder's numbers change only when they're edited. The forms for those two are only tested.
- **The ladder.** For any history, every earned rank, count of wins, promotion date, handicap and streak is the one that the ladder gives, and so is the ruling on each game. The ladder is written out for this in src/ladder_spec.stet. The rules below hold from one game or decision to the next, in order of time. They don't limit what a change to the past can do: a late or corrected slip, or a new starting rank, can lower an earned rank or move other pairs' handicaps.
  - A win at the pair's handicap always counts toward promotion, unless the winner's earned rank is 9d, or ten or more above the loser's. Beating a pupil who is ten or more ranks below never counts toward it.
  - Nobody is demoted by a game, or promoted on games that they didn't win.
  - A game leaves other pupils' progress alone, and other pairs that have played.
  - Once a pair has played, a game moves their handicap by one step at most, and only against a pupil who has just won a full streak. A decision moves it only by setting it, or by regrading one of the two.
- **The preview.** It has a line for each of the changes below. Its other lines are only tested, including what's said to support an announced rank, and so is that it reports nothing which didn't change.
  - A handicap that moves, unless the pair has never played and one of them has left.
  - A promotion that's earned, lost or dated differently. Where a rank is earned twice, matching its old dates to its new ones is only tested.
  - A change in a count of qualifying wins.
  - A held rank that changes, whatever the cause. That it's given just once is only tested.
  - An announced rank that falls short of wins, or is now short by a different number.
- **Saving.** The program changes and saves the book only when a preview is confirmed. After the start, that's also the only time that it writes the handicap list. What's written is the previewed book, and that text reads back as the same book. A preview can't be confirmed until it has been open at two moments 0.3 seconds apart. That it's really on screen at those moments, with no earlier key still to be read, is only tested.
- **A book that has changed on disk.** A save replaces the book only on the condition that it's missing, or is one that this window knows, and is refused as changed only after finding another. A refusal writes no list, and leaves the screens' book as it was. Once a book is saved, even with a warning, the window knows just the book that it wrote. That it knows the one that it read at the start is only tested, and the last check of that condition comes from Stet's library.

These limits apply to all of the above:
- "The book" is the one that the program read at the start, with the changes confirmed since.
- What the screens and the printed list say is only tested. That includes the running score, the words after "Ladder", the `*`, the ranks and numbers in a preview's lines, and which pupil is said to take the stones.
- It's only tested that a key goes to the right field, and acts on the slip, pupil or decision that's selected. The same goes for which rank a text such as `15k` stands for, what the time is now in Seoul, and finding and opening the files.
- A proof about an answer applies when the program gives one. That it doesn't crash instead is only tested.
- Unicode's rules for comparing names come from Stet's library.

## What's only tested
Besides what's named above, the replay is compared with a second, plain model on generated games and decisions, which include unusual komi, nine-stone gaps, ranks up to 9d and pairs that haven't played. Previews, saves, the printed list and what a form says was due are tried on generated changes, and the forms on generated text. There are also tests of the screens and keys, books that earlier versions saved, damaged or missing files, a failure at each step of a save, a full disk, power cuts, a second copy on the same folder, books and folders that are replaced while it's open, keys typed ahead of a slow preview, disk or terminal, and a book of 100,000 games and 5,000 decisions.

## What's checked at run time
A saved book's ranges, players, clashes and order of announcements are checked each time that it's read, and so is that its names differ.
