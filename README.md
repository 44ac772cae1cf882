# Go academy result slips

This is a full-screen terminal program for the teacher of a go academy. You enter the slip that pupils hand in after each game. It checks the score, keeps every pair's handicap and each pupil's promotions, and writes a handicap list to print. Before anything is saved, it shows what a late slip, a correction or a decision of yours would change.

## From an empty folder to a printed list
Build the program, and start it in a terminal of at least 80 by 24. It creates the folder `academy` if that's missing.

    stet build
    tmp/main academy

1. It opens on the Pupils page. Press `n`, type `Mina`, press Enter, type `20k`, and press Enter twice. A preview says "Enroll Mina, starting at 20k, attending". When the bottom line offers `y`, press it to save.
2. Enroll `Jun` at `20k` in the same way.
3. Press `1` for the Slips page, and `n` for a new slip. Press Ctrl-U to erase today's date.
4. Fill in the form from this table, and press Enter after each row.

   | Field | What to type |
   |-|-|
   | Date played | `2027-01-04` |
   | Time started | `1600` |
   | Black | `Mina` |
   | White | `Jun` |
   | Stones used | Type nothing, since 0 is filled in. |
   | Komi used | Type nothing, since 6.5 is filled in. |
   | Ending | Type nothing, since Counted is chosen. |
   | Black's territory | `45` |
   | Black's captures | `5` |
   | White's territory | `41` |
   | White's captures | `3` |
   | Winner on slip | `w` |
   | Margin on slip | `0.5` |

5. The preview says "Add: 2027-01-04 16:00 Mina (B) v Jun (W), no stones, komi 6.5, W+0.5", and that Jun now has 1 of 8 wins toward 19k. Press `y` to save, and then `q` to quit.

The list to print is now in `academy/handicaps.txt`:

    HANDICAP LIST
    Includes games up to 2027-01-04 16:00

    Jun, 20k
      v Mina  even  komi 6.5  Jun 1 of 3

    Mina, 20k
      v Jun  even  komi 6.5  Jun 1 of 3

Beside it is `book.json`, the book, which has all that you've entered and is the file to back up. Both are saved each time that you confirm a preview.

## Pages, forms and previews
| Key | Page | What you can do there |
|-|-|-|
| `1` | Slips | `n` enters a slip, Enter corrects one, and `d` deletes one. A `*` marks a game that wasn't played at the ladder's handicap. |
| `2` | Pupils | `n` enrolls a pupil, Enter edits one, `a` announces an earned promotion, and `w` withdraws the latest. |
| `3` | Handicaps | Left and Right go from pupil to pupil. |
| `4` | Ladder | Enter changes the length of a streak, and the wins that earn a promotion. |
| `5` | Decisions | `r` regrades a pupil, `h` sets a pair's handicap, Enter corrects a decision, and `d` deletes one. |

`q` quits from any page. Ctrl-C quits from anywhere, and discards an open form or preview.

In a form, Enter, Tab, Up and Down move between fields, and Space or a first letter makes a choice. That letter can be small, a capital, or the Hangul letter on the same key. Enter on the last field, or Ctrl-S anywhere, checks the form and opens the preview. There `y` saves and Esc goes back.

A preview offers `y` once it has been on screen for 0.3 seconds, and ignores one that was pressed sooner. That time starts when the terminal takes the preview, so a delay beyond it, as on a slow remote connection, isn't allowed for. A long preview scrolls, and `y` doesn't wait for its end.

The start of a name is enough for a pupil who attends, and a full name picks that pupil even if they've left. A very old date isn't questioned, and nor is a name that only looks like another.

## Entering a slip
A slip needs the date and the minute that the game started, in Seoul's time, and can't be in the future. A late slip takes its place by that time, and the games after it are judged again. A pupil can't have two games that start in the same minute, which also stops a slip from being entered twice, so enter simultaneous games a minute apart.

The form checks the slip's winner against the count or the resignation. Had you marked Black as the winner above, it would have answered "The slip says Black, but the result is W+0.5." The margin is optional, and is checked if you give it. A whole komi can give a draw.

## The head start on a slip
Once a slip's form has a date, a time and two different pupils, it says what was due, such as "Ladder: Jun takes 3 stones", and fills in Stones and Komi. That's the pair's handicap at that minute, after earlier games and that minute's decisions, so for a late slip it may not be what today's list says.

- A filled-in value is dim, and follows any change to the date, the time or a player. Check it against the slip, since what's saved has to be what was played.
- Enter accepts it, and typing replaces it. What you type stays until you erase it, and then the filled-in value comes back.
- Typing Stones leaves Komi as it was filled in.
- If the pupil who was due the help is entered as White, nothing is filled in. Type the head start that was used.
- Nothing is due or filled in while the date, the time or a player is missing or wrong, or if a player already has a game in that minute. In that last case, checking the form names that game's slip.
- A slip that you correct keeps its recorded stones and komi. Erase them to have what was due filled in.

## The ladder
- A score is territory plus captures, with komi for White.
- The handicap's steps are an even game (komi 6.5), Black with komi 0.5, and then 2 to 9 stones with komi 0.5. A pair starts with one step for each rank between them.
- Three wins in a row move the pair one step against the winner. A win counts unless the winner had more help than the pair's handicap. A loss or a draw ends a streak.
- Eight qualifying wins earn the next rank. A win qualifies unless the winner had more help than the pair's handicap *and* more than the two ranks call for. Staying within either one is enough. Both are taken as they stood just before the game.
- A win never qualifies if the winner's earned rank just before the game is 9d, or is ten or more above the loser's, whatever the head start. It counts for the streak like any other.
- A pupil holds the new rank once a teacher announces it. If a later change takes away the wins behind it, the rank stands, and the Pupils page says how many wins it's short.

These rules apply to the whole history, even in a book that was saved under earlier ones. Its slips and announcements stay as they are, but its standings may change, so print the list again after the first start.

## Decisions
A decision says "from now on, Mina is 15k" or "from now on, Jun takes 3 stones from Mina". Unlike editing a starting rank, it leaves earlier games as they were judged.

- It has a date and a minute in Seoul's time, which are filled in as now. It can be in the past, but not the future. Within a minute, regrades come first, then set handicaps, then games. A pupil can have one regrade in a minute, and a pair one handicap.
- Its reason is optional, and is shown when it's selected. To scroll a very long one, press Tab.
- **A regrade** makes a pupil's earned rank any from 30k to 9d, with no qualifying wins. Each pair of theirs that has played moves to what the two earned ranks call for, and its streak ends.
- A regrade needs no announcement. A pupil holds the higher of their latest regrade and their latest announced rank. So an announced rank above a regrade stands, so many wins short, until you withdraw it on the Pupils page, which also shows the latest regrade.
- Promotions from before a regrade stay on record, so a rank can be earned twice. One can be announced only while the earned rank is above the held one.
- **A set handicap** has the pupil who takes it, the one who gives it, and a step: 0 for even, 1 for Black, or 2 to 9 stones. It ends the pair's streak, and changes no rank or count of wins. From then on the pair counts as having played, so only a full streak or another decision moves it.

Entering, correcting or deleting a decision is previewed as a slip is. A book from before decisions opens with none. Once it has been saved again, the earlier program can't open it.

## Saving and backups
If the book is saved but the list can't be, a warning says that the list is out of date. It shows once, and the next save or start tries again.

To put back a backup, quit, copy the backup over `book.json`, and start again. If the folder gets a different book while the program is open, a save writes neither the book nor the list, and says "The book has changed on disk, so nothing was saved. Quit and start again." An identical copy isn't a change. If the book has only gone missing, the next save writes it again.

The check has these limits:
- It's made just before the new book takes the old one's place. A book that's put there in that very instant, or whose copying is still under way then, can be lost.
- It's made only on saving, so until then the screens show the old book.
- It goes by the file's bytes, so the same records with other spacing count as a change.
- If a save fails and the file can't be read back, the window also counts the book that it tried to save as its own.

NOTES.md has the finer points of all these rules.

## What's proved
The compiler proves each of these for every input on which the program gives an answer. "The book" means the one that the program read at the start, with the changes confirmed since. The proofs rely on Stet's library for Unicode's rules on comparing names, and for the last check that a file hasn't changed before it's replaced.

- **Scores.** A count is exact to the half point, and so is turning points into text and back.
- **The slip's form.** An accepted slip has the players, time, head start and count or resignation that were typed or filled in. Its written winner is right, and so is a counted game's margin if one is given. A form with no mistakes is previewed, unless the book refuses the slip. If its time and players are valid, and one of them has another game in that minute, the time is blamed, whatever else is wrong. A slip opens for correction with the players and all else that was recorded.
- **Filling in.** A slip is judged by the handicap that its form found due, however late the slip, and also when it's a correction. The form always finds one, unless the time or a player is missing or wrong, or the book would refuse the game. Then it finds none, and fills in nothing. Nor does it fill in anything if White is due the help. Otherwise an empty Stones or Komi gets the ladder's value, and a slip that keeps both counts as played at the ladder's handicap. Filling in replaces nothing that was typed or recorded, saves nothing and changes no standings.
- **The decision's form.** An accepted decision has the time, pupils, rank or step, and reason that were typed, and isn't in the future. A form with no mistakes is previewed, unless the book refuses the decision. A decision opens for correction with what was recorded.
- **Late slips.** The same slips, decisions, starting ranks and ladder give the same standings, in whatever order they were entered or corrected. The book refuses a new or corrected slip between enrolled pupils only if one of them has another game in that minute.
- **Decisions.** Every game and decision is replayed once, in order of time, with a minute's regrades first and its games last. When a decision takes effect, the earned rank or the handicap is exactly what was set, whatever came before. Entering, correcting or deleting one changes no slip or announcement. Nor does it change how a game is judged, if the game is earlier than the decision's old and new times. The book refuses a decision about enrolled pupils only if that pupil's rank, or that pair's handicap, is already set in that minute.
- **Held ranks.** A pupil holds the rank of their latest regrade, or their starting rank if they have none. If their latest announced rank is higher, they hold that instead.
- **Changes to the book.** A slip, with its head start, stays until it's corrected or deleted, and then the old one is gone. The same goes for a decision. An announcement adds one earned rank, a withdrawal takes back that pupil's latest, and no other change touches announcements. No pupil has two announcements for one rank. Starting ranks and the ladder's numbers change only when they're edited.
- **The ladder.** For any history, every earned rank, count of wins, promotion date, handicap and streak is the one that the ladder gives, and so is the ruling on each game. The ladder is written out for this in src/ladder_spec.stet. The rules below hold from one game or decision to the next, in order of time. They don't limit what a change to the past can do: a late or corrected slip, or a new starting rank, can lower an earned rank or move other pairs' handicaps.
  - A win at the pair's handicap always counts toward promotion, unless the winner's earned rank is 9d, or ten or more above the loser's. Beating a pupil who is ten or more ranks below never counts toward it.
  - Nobody is demoted by a game, or promoted on games that they didn't win.
  - A game leaves other pupils' progress alone, and other pairs that have played.
  - Once a pair has played, a game moves their handicap by one step at most, and only against a pupil who has just won a full streak. A decision moves it only by setting it, or by regrading one of the two.
- **The preview.** It has a line for each of these changes:
  - A handicap that moves, unless the pair has never played and one of them has left.
  - A promotion that's earned, lost or dated differently.
  - A change in a count of qualifying wins.
  - A held rank that changes, whatever the cause.
  - An announced rank that falls short of wins, or is now short by a different number.
- **Saving.** The program changes and saves the book only when a preview is confirmed. After the start, that's also the only time that it writes the handicap list. What's written is the previewed book, and that text reads back as the same book. A preview can't be confirmed until it has been open at two moments 0.3 seconds apart.
- **A book that has changed on disk.** A save replaces the book only on the condition that it's missing, or is one that this window knows, and is refused as changed only after finding another. A refusal writes no list, and leaves the screens' book as it was. Once a book is saved, even with a warning, the window knows just the book that it wrote.

## What's only tested
None of these is proved.
- **Screens and the printed list.** Tests check what they say. That includes the running score, the words after "Ladder", the `*`, the message that names a clashing game, the ranks and numbers in a preview's lines, and which pupil is said to take the stones.
- **Keys.** Tests check that a key goes to the right field, and acts on the slip, pupil or decision that's selected.
- **Other input.** Tests check the forms for a pupil and for the ladder's numbers, which rank a text such as `15k` stands for, and what the time is now in Seoul.
- **The rest of a preview.** Tests check its other lines, including what's said to support an announced rank. They check that it reports nothing which didn't change, and gives a held rank just once. Where a rank is earned twice, they check that its old dates are matched to its new ones.
- **The 0.3 seconds.** Tests check that a preview is really on screen for that time, with no earlier key still to be read. They type ahead of a slow preview, disk or terminal.
- **The files.** Tests check that the files are found and opened, and that a window knows the book that it read at the start. They try books that earlier versions saved, damaged or missing files, a failure at each step of a save, a full disk, power cuts, a second copy on the same folder, and books and folders that are replaced while it's open.
- **Crashes and size.** No proof rules out a crash. Tests try the forms on generated text, and a book of 100,000 games and 5,000 decisions.

The tests also go over much of what's proved. They compare the replay with a second, plain model on generated games and decisions, which include unusual komi, nine-stone gaps, ranks up to 9d and pairs that haven't played. They try previews, saves, the printed list and what a form says was due on generated changes.

## What's checked at run time
A saved book's ranges, players, clashes and order of announcements are checked each time that it's read, and so is that its names differ.
