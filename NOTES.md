# Notes

## Rules that must always hold
1. A score is exact to the half point, and no slip is accepted with a winner that its count contradicts.
2. Standings depend on the times of games and decisions, and never on the order in which they were entered.
3. An announced promotion stays until a teacher withdraws it by hand, and nobody is given the same promotion twice.
4. A game's recorded handicap is the one actually used. Nothing but correcting that slip changes it.
5. Within one replay, a played pair's handicap moves only by a decision, or after a full winning streak, by one step, against the winner. A change to the past makes a new replay, which can move it in other ways.
6. Nothing is saved before the teacher has seen its consequences, and what's saved is what was previewed.
7. A win at the pair's handicap always counts toward promotion, unless the winner is 9d, or ten or more ranks above the loser.
8. Nobody gains a qualifying win from an opponent ten or more ranks below them.
9. When a decision takes effect, the rank or handicap is exactly what the teacher set, whatever earlier slips come in later.
10. A decision never changes how an earlier game is judged, a slip or an announcement.
11. A head start that's filled in is the one that the slip's preview then calls the ladder's, however late the slip.
12. Filling in a form saves nothing, and changes no standings.
13. A save never overwrites a book that this window hasn't read or written.
14. Nothing is saved by a key that was pressed before its preview was on screen.
15. A preview shows every change in a held rank, and truly names what supports an announced one.

## Other rules
- A slip needs the date and the minute that the game started, in Seoul's time, and can't be in the future.
- A pupil can't have two games that start in the same minute, which also stops a slip from being entered twice. Simultaneous games are entered a minute apart.
- A new slip has today's date filled in. Its time and winner are always typed.
- Once a slip's form has a time and two players that would be accepted, it says what was due: the pair's handicap after earlier games and that minute's decisions. It fills that in, unless White was due the help.
- A minute in which either player already has another game would be refused, so nothing is due or filled in for it. Once the date, time and players are valid, that clash is reported before any mistake further down the form, and puts the cursor on Time started. If both players have another game then, the message names one of the two slips.
- Stones and Komi are each filled in only while nothing is typed there. A typed value stays when the time or a player changes, and erasing it brings the filled-in one back. Enter doesn't stop a filled-in value from following.
- A slip that's being corrected opens with its recorded head start, which counts as typed. What was due is worked out without that slip.
- The two territories must fit on a 19 by 19 board. Komi is at most 361 either way, and captures and the ladder's two numbers are at most 9,999.
- The margin is optional, and is checked if it's given. A whole komi can give a draw.
- A streak is three wins and a promotion eight, until the teacher sets others.
- A win qualifies unless the winner had more help than the pair's handicap and more than the two ranks call for, both as they stood in the replay just before that game.
- A win never qualifies if the winner's earned rank just before the game is 9d, or ten or more above the loser's. It counts for the streak like any other, and the weaker pupil's wins are judged as usual.
- Whatever the head start, a win adds to a streak unless the winner had more help than the pair's handicap. One with more help leaves the winner's streak as it was, and still ends the loser's.
- To compare an unusual head start with the ladder's, each stone after the first is worth 13 points of komi.
- The replay uses the ranks that games have earned, whether or not they've been announced. So does the handicap of a pair that hasn't played, which may therefore differ from the gap between their listed ranks.
- Once a pair has played, or has had its handicap set, only streaks and decisions move it. A promotion doesn't.
- Handicaps stop at nine stones, and ranks run from 30k to 9d. Nobody is demoted for losing.
- Promotions are announced one rank at a time. One that's withdrawn but still earned becomes ready to announce again.
- An announced rank that loses its wins stands, and the pupil's next qualifying wins make up the shortfall before any count toward another.
- A change to a starting rank or to the ladder's numbers applies to the whole history. A regrade still sets the rank from its own minute.
- A book that was saved under earlier rules is replayed under today's. Its slips and announcements stay as they are, but its standings, and so the list that's written at the start, may change.
- The Pupils page has room for a pupil's latest three promotions.
- Names must differ by more than case. A pupil is never deleted. One who has left comes off the handicap list, and needs their full name on a late slip.
- The pages' letter keys and `y` also answer to the Hangul letters on the same keys.
- A form's choice is made by its small first letter, by that letter's capital, or by the Hangul letter on the same key: ㅊ for c, ㅠ for b, ㅈ for w, ㅇ for d, ㅁ for a and ㅗ for h. Text fields take them all as text.
- A decision's reason can be any text, of any length. It isn't on the handicap list.
- A correction can change all of a decision but its kind. A pupil who has left can be in one, by their full name.
- A preview has one line such as "Mina: 19k → 25k" for each pupil whose held rank changes, even one who has left. A pupil who's being enrolled has none.
- When an announced rank stops being short and is still the one held, the preview names the latest regrade if it's to that rank, or the starting rank if it's that rank and there's no regrade. Otherwise it names the games.
- A preview calls a promotion dated differently only if no regrade of that pupil lies between the two dates both before and after the change. Otherwise it's one lost and another earned.
- A preview leaves out a new pupil's first handicaps, and an unplayed pair in which one has left.
- A `y` is ignored if it was pressed before its preview had been on screen for 0.3 seconds, however long the preview, or a save before it, took. Time spent suspended by Ctrl-Z doesn't count. The preview offers `y` a moment later, once no key is waiting to be read.
- If the disk fails once the book has been replaced, the change stands, with a warning. The list waits for the next save or start.
- A book counts as changed if any byte differs from what this window last read or wrote, even if it's an older save of its own. A refused preview stays open, and saves if the known book is put back.
- Only one copy of the program can have a folder open, but one that's put in its place is another folder. Ctrl-C discards an open form or preview.
- The handicap list is written again at each start, so edits to that file are lost. The program won't start if that fails, or if the book is missing from a folder whose list isn't blank.
