# Reviews

## 2027-01-08, at ba11be6
I found two bugs, and no wrong score, handicap or promotion.

### Bugs
1. **A book that's put in place while the program is open is lost at the next save, with no warning.**
   - Input: Mina and Bo start at 20k, and three wins earn a promotion. Open a folder whose book has one slip, Mina's win at 13:00. Leave the program open, and copy a backup over `book.json`. The backup also has her wins at 14:00 and 15:00, and her announced 19k. Then enter a slip for 16:00, and press `y`.
   - Right answer: those two slips and the announcement survive, or the teacher is warned before they're overwritten. README.md calls `book.json` the record to back up, and says that a slip stays until it's corrected or deleted. SPEC.md says that an announced promotion is never withdrawn automatically.
   - What it did: the preview mentioned no loss, and `y` gave "Saved, with the new handicap list." The file then had just the 13:00 and 16:00 slips, and no announcement.
   - It also happens if you start on an empty folder, move the real `book.json` into it, and enroll a pupil. The whole book was replaced by one with just that pupil, and no copy was left.
   - It also happens if you rename the open folder, and put a copy in its place. A second window then opened that folder, though NOTES.md allows only one. It saved a slip for 16:00, and the first window saved one for 17:00. Both said "Saved", and the 16:00 slip was gone.
2. **The slip's form doesn't fit 80 by 24 under the message for a common surname.** This is minor, since the next key clears the message.
   - Input: enroll Bo, and 25 pupils whose three-syllable names begin with 김. Fill in a counted slip with just `김` as Black, and submit it.
   - Right answer: Black is refused, with the whole form showing. The ticket for filling in says, "The form still fits 80 by 24, even with a message showing."
   - What it did: the message named all 25 on four lines, and the running score was cut off. With 24 it fits. With 40 the Margin field is hidden too.

### For the owner to decide
Each of these looks deliberate, but could hurt a user.
- **Should `y` wait until the end of a long preview has been seen?** It saves from the first screen, where only a scroll bar shows that there's more. In a window of four rows it deleted a slip with just the heading "Change" showing. NOTES.md says that nothing is saved before the teacher has seen its consequences.
- **Should Komi go on following once Stones is typed?** With Jun due 3 stones from Mina, type 2 in Stones, and then change Black to Bo, who plays her even. The form now has 2 stones and komi 6.5, which the teacher didn't type and the ladder never gives. The preview shows both, and says that they aren't the ladder's.
- **Should correcting a player point out the old head start?** If a slip was saved for the wrong pupil with the 3 stones that were filled in for them, correcting the name keeps those stones. The form says "Ladder: even", and the preview says that the win counts for nothing.
- **Should the form say that a pupil has left?** If 민서 has left and 민서준 attends, typing `민서` gives the game to 민서. Neither the form nor the preview says that she has left.
- **Should a very old date be questioned?** A slip for 0027-01-04 is previewed like any late slip, and is replayed before all the others.
- **Should names have to look different?** "Bo" with a zero-width space after it, as pasted text can have, is enrolled beside "Bo", and the pages show the two alike.
- **Does rule 5 in NOTES.md mean "within one replay"?** I took it so. A late win by Mina over Jun, which promoted her before she first met Bo, moved Mina and Bo from even to "Bo takes Black" with no full streak. The preview showed it.

### What I tried
All of it was on the built program, in a terminal.
- **The ladder.** I made 164 random changes by the keys: late, corrected and deleted slips, draws, odd komi, regrades and set handicaps, often in one minute, near both 30k and 9d. What was due, the saved head starts, the printed handicaps and streaks, and the final ranks and wins all agreed with a separate model of README.md's rules.
- **Promotions.** I announced two, regraded the pupil below them, earned ranks again, withdrew both, deleted the regrade and changed the starting rank.
- **Files.** A book that's cut short, empty, missing beside its list, or linked to outside the folder is refused. So is a second copy of the program, even through a link. A linked folder and a link inside it work. A save into a deleted folder says that it failed.
- **Text and keys.** I tried decomposed Hangul, emoji, quotes, pasted control characters, `y` typed ahead, and 8,000 random keys with resizing, and saw no panic.
- **Size.** With 200 pupils, 100,000 games and 5,000 decisions, each start, look-up, preview and save took under half a second, also with both of the ladder's numbers at 1 or at 9,999.

## 2027-01-08, a second review, at 3ee665e
I found three more bugs, all in the preview, and no wrong score, handicap or promotion. The code hasn't changed since the review above, so its bugs and questions are still open.

### Bugs
1. **If a preview is slow to appear, a `y` that was typed ahead saves it unseen.** It takes a very large book or a slow disk.
   - Input: open a book of 100,000 games and 5,000 regrades among 2,000 pupils, of whom 100 still attend. On the Slips page press `d`, and `y` a tenth of a second later.
   - Right answer: the `y` is ignored, as it is in a small book. NOTES.md says, "A preview ignores `y` for its first 0.3 seconds, so that keys typed ahead can't save it unseen."
   - What it did: it deleted the latest slip, in six tries out of six. The preview appeared half a second after the `y`, and gave way to "Saved" in under a tenth of a second. There's no undo.
   - With 1,000 pupils the preview takes about 0.3 seconds, and the slip was deleted in the tries where it took longer. Typing the name "Cody" on the Slips page was enough. With 200 pupils no slip was lost, but `y` was offered after 0.2 seconds on screen.
   - It also happened in a book of three slips, with each disk sync slowed by 0.2 seconds. I confirmed one deletion with `y` and `d` arriving together, and pressed `y` again during that save. A second slip was deleted.
2. **Withdrawing a promotion can drop a pupil by several ranks, and the preview doesn't say so.**
   - Input: Mina and Bo start at 20k. Mina wins eight even games, and her 19k is announced. Correct her starting rank to 25k, and save. She's still 19k on the list. Press `w` on her.
   - Right answer: the preview says "Mina: 19k → 25k". Rule 6 in NOTES.md says that nothing is saved before the teacher has seen its consequences. NOTES.md promises that line for a regraded pupil, "since a withdrawal can drop them by several ranks", and the same happens here.
   - What it did: the whole preview was "Withdraw Mina's promotion to 19k", just as when she'd go back to 20k. After `y`, the printed list had "Mina, 25k".
3. **The preview can say that games support a promotion when none do.** This is minor, since the ranks that are saved are right.
   - Input: Mina and Bo start at 20k. Mina wins eight even games, and her 19k is announced. Delete her last win, so that she's one short. Then correct her starting rank to 19k.
   - Right answer: the preview says that her starting rank now supports the 19k, as it would name a regrade that did. No game has earned it, and the Pupils page then says "Earned nothing yet".
   - What it did: it said in green, "Mina's announced 19k is supported by the games again". It says the same in a book with no games at all.

### For the owner to decide
- **Should the warning about an old list stay until the list is written?** If the book is saved but the list can't be, "the handicap list is out of date" lasts for one key. A second press of `y` cleared it, and `q` then quit with no warning. The teacher could print the old list.

### What I tried
All of it was on the built program, in a terminal.
- **What previews say.** I made 678 random changes by the keys, to slips, decisions, announcements, starting ranks, attendance and the ladder's numbers. I compared each preview with a separate model: ranks held, counts of wins, promotions gained, lost and redated, shortfalls, handicaps, streaks, and how many games were judged again. They differed only once, by bug 3's line, on deleting a regrade.
- **Timing and size.** I typed ahead in books of up to 3,000 pupils, on a busy processor and on a slow disk. No start or preview took two seconds. A reason of a million characters was saved whole.
- **Stopping.** Twenty kills around a save each left the old book or the new one. Closing the terminal on a preview saved nothing. Deleting a slip and entering it again gave back the same list.
- **Folders.** One academy inside another, `.`, `../academy`, and names with Hangul, spaces or braces all work.
- **Input.** 김민서 isn't taken for 김민석, nor 이수 for 이순신. Clicks select the right slip and field. The time is Seoul's under other time zones.
