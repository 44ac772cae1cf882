# Notes

## Open questions
SPEC.md names the academy's own ladder, but doesn't give it. These are guesses, for the owner to confirm.
- **How long is a streak, and how many wins earn a promotion?** Three and eight, until the teacher sets others.
- **Which wins qualify?** Those won with no more help than the two pupils' ranks call for.
- **What if a game wasn't played at the ladder's handicap,** as happens after a late slip? The win adds to a streak unless the winner had more help than the ladder called for. A loss or a draw always ends a streak.
- **What follows an announced promotion that the games no longer support?** The pupil keeps the rank, and their next qualifying wins make up the shortfall before any count toward another.
- **Should that rank still set their handicaps?** It doesn't. If a slip takes away the wins behind Mina's announced 19k, the list still says 19k, but she goes back to playing even with a 20k whom she hasn't met. Using the announced rank would make standings depend on when slips came in.
- **Should a win at the listed handicap always qualify?** It may not. A pair's handicap stays after a promotion, so a new 19k who wins a listed even game against a 20k gets nothing toward 18k. Either such wins could qualify, or a promotion could move the pair.
- **Should a win qualify when the ranks are more than nine apart?** It does, so a 1d can reach 2d by beating a 30k at nine stones.

SPEC.md doesn't settle these either.
- **Should a preview show a new pupil's first handicaps, or an unplayed pair in which one has left?** It shows neither. Each would add a line for every opponent.
- **Does anyone play simultaneous games?** They have to be entered a minute apart.
- **Should the program open when it can't write the handicap list,** as on a full disk? It refuses, and says why. It could open with a warning.
- **Should a form's choices take capitals and Hangul?** They take only the small Latin letter, Space and the arrows.
- **Does a teacher need the dates of old promotions?** At 80 columns, the Pupils page has room for the latest three.

## Rules that must always hold
1. A score is exact to the half point, and no slip is accepted with a winner that its count contradicts.
2. Standings depend on when games were played, and never on the order in which slips were entered.
3. An announced promotion stays until a teacher withdraws it by hand, and nobody is given the same promotion twice.
4. A game's recorded handicap is the one actually used. Nothing but correcting that slip changes it.
5. A pair's handicap moves only after a full winning streak, by one step, against the winner.
6. Nothing is saved before the teacher has seen its consequences, and what's saved is what was previewed.

## Other rules
- A slip needs the date and the minute that the game started, in Seoul's time, and can't be in the future.
- A pupil can't have two games that start in the same minute, which also stops a slip from being entered twice.
- A new slip has today's date filled in. Its time, head start and winner are always typed.
- The two territories must fit on a 19 by 19 board. Komi is at most 361 either way, and captures and the ladder's two numbers are at most 9,999.
- The margin is optional, and is checked if it's given. A whole komi can give a draw.
- To compare an unusual head start with the ladder's, each stone after the first is worth 13 points of komi.
- The replay uses the ranks that games have earned, whether or not they've been announced. So does the handicap of a pair that hasn't played, which may therefore differ from the gap between their listed ranks.
- Once a pair has played, only streaks move its handicap. A promotion doesn't.
- Handicaps stop at nine stones, and ranks run from 30k to 9d. Nobody is demoted for losing.
- Promotions are announced one rank at a time. One that's withdrawn but still earned becomes ready to announce again.
- A change to a starting rank or to the ladder's numbers applies to the whole history.
- Names must differ by more than case. A pupil is never deleted. One who has left comes off the handicap list, and needs their full name on a late slip.
- The pages' letter keys and `y` also answer to the Hangul letters on the same keys.
- A preview ignores `y` for its first 0.3 seconds, so that keys typed ahead can't save it unseen.
- If the disk fails once the book has been replaced, the change stands, with a warning. The list waits for the next save or start.
- Only one copy of the program can have a folder open. Ctrl-C discards an open form or preview.
- The handicap list is written again at each start, so edits to that file are lost. The program won't start if that fails, or if the book is missing from a folder whose list isn't blank.
