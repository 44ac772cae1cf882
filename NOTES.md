# Notes

## Open questions
SPEC.md names the academy's own ladder, but doesn't give it. These are guesses, for the owner to confirm.
- **How long is a streak, and how many wins earn a promotion?** Three and eight, until the teacher sets others.
- **Which wins qualify?** Those won with no more help than the two pupils' ranks call for.
- **What if a game wasn't played at the ladder's handicap,** as happens after a late slip? The win adds to a streak unless the winner had more help than the ladder called for. A loss or a draw always ends a streak.
- **What follows an announced promotion that the games no longer support?** The pupil keeps the rank, and their next qualifying wins make up the shortfall before any count toward another.

## Rules that must always hold
1. A score is exact to the half point, and no slip is accepted with a winner that its count contradicts.
2. Standings depend on when games were played, and never on the order in which slips were entered.
3. An announced promotion stays until a teacher withdraws it by hand, and nobody is given the same promotion twice.
4. A game's recorded handicap is the one actually used. Nothing but correcting that slip changes it.
5. A pair's handicap moves only after a full winning streak, by one step, against the winner.
6. Nothing is saved before the teacher has seen its consequences, and what's saved is what was previewed.
