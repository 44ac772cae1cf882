# Notes

## Rules that must always hold
1. A score is exact to the half point, and no slip is accepted with a winner that its count contradicts.
2. Standings depend on the times of games and decisions, and never on the order in which they were entered.
3. An announced promotion stays until a teacher withdraws it by hand, and nobody is given the same promotion twice.
4. A game's recorded handicap is the one actually used. Nothing but correcting that slip changes it.
5. Within one replay, a played pair's handicap moves only by a decision, or after a full winning streak, by one step, against the winner. A change to the past makes a new replay, which can move it in other ways.
6. A win never counts toward promotion if the winner's earned rank is 9d, or ten or more above the loser's. Any other win counts just when it's within the pair's handicap or within what their ranks call for. All of these are taken as they stood just before the game.
7. When a decision takes effect, the rank or handicap is exactly what the teacher set, whatever earlier slips come in later. A decision never changes a slip, an announcement or how an earlier game is judged.
8. A head start that's filled in is the one that the slip's preview then calls the ladder's, however late the slip. Filling it in saves nothing, and changes no standings.
9. A preview shows every change in a held rank, once, even for a pupil who has left, and truly names what supports an announced one.
10. Nothing is saved before the teacher has seen its consequences, and what's saved is what was previewed. So a `y` is ignored if it was pressed before its preview had been on screen for 0.3 seconds, however long the preview, or a save before it, took. Time spent suspended by Ctrl-Z doesn't count, and `y` is offered only once no key is waiting to be read.
11. A save never overwrites a book that this window hasn't read or written.

## Other rules
These are the ones that neither SPEC.md nor README.md gives.

### Forms and keys
- A new slip's time and winner are never filled in.
- The two territories must fit on a 19 by 19 board. Komi is at most 361 either way, and captures and the ladder's two numbers are at most 9,999.
- A clash puts the cursor on Time started. If both players have another game in that minute, the message names one of the two slips.
- A filled-in value goes on following the time and the players after Enter has accepted it.
- What was due for a slip that's being corrected is worked out without that slip.
- A decision's reason can be any text, of any length. It isn't on the handicap list.
- A correction can change all of a decision but its kind.
- The pages' letter keys and `y` also answer to the Hangul letters on the same keys. A text field takes every letter as text.

### Pupils and the ladder
- Names must differ by more than case. A pupil is never deleted. One who has left comes off the handicap list, and needs their full name on a slip or a decision.
- To compare an unusual head start with the ladder's, each stone after the first is worth 13 points of komi.
- A win with more help than the pair's handicap leaves the winner's streak as it was, and still ends the loser's.
- The replay uses the ranks that games have earned, whether or not they've been announced. So does the handicap of a pair that hasn't played, which may therefore differ from the gap between their listed ranks.
- Promotions are announced one rank at a time. One that's withdrawn but still earned becomes ready to announce again.
- If an announced rank is short of wins, the pupil's next qualifying wins make that up before any count toward another.
- A change to a starting rank or to the ladder's numbers applies to the whole history. A regrade still sets the rank from its own minute.
- The Pupils page has room for a pupil's latest three promotions.

### Previews
- A preview leaves out a new pupil's held rank and first handicaps, and an unplayed pair in which one has left.
- When an announced rank stops being short and is still the one held, the preview names the latest regrade if it's to that rank, or the starting rank if it's that rank and there's no regrade. Otherwise it names the games.
- A preview calls a promotion dated differently only if no regrade of that pupil lies between the two dates both before and after the change. Otherwise it's one lost and another earned.

### The folder
- If the disk fails once the book has been replaced, the change stands, with a warning. The list waits for the next save or start.
- Even an older save of this window's own counts as a changed book. A refused preview stays open, and saves if the known book is put back.
- Only one copy of the program can have a folder open, but one that's put in its place is another folder.
- The handicap list is written again at each start, so edits to that file are lost. The program won't start if that fails, or if the book is missing from a folder whose list isn't blank.
