# Reviews

## 2027-01-09, at 26e2570

One bug was found, in saving. No verdict, path or suggested set was wrong.

### Bug: quitting loses the sketch without a word if something else has replaced its file
- **Input.** Copy examples/coffee.json to s.json, and open that. Press Down and `n`, type `Age`, and press Enter. Press `s` and Enter, which holds Smoking. In another terminal, copy examples/coffee.json over s.json again, as a sync tool or an editor with an old copy might. Then press `q`.
- **Right answer.** It leaves the file alone, says that something else has changed it, prints the sketch as JSON and exits with 1. NOTES.md's rule 7 is "My work isn't lost", and it also says that if "something else has changed the file, the screen says so", and that a sketch that's unsaved at the end is printed. The only copy of the work is by then the one on the screen.
- **What it did.** It gave no warning, printed nothing and exited with 0. The file has no Age, and Smoking isn't held. If the file is deleted or cut short instead, it ends the same way, and the whole sketch is gone. With one more edit between the replacement and `q`, it does warn and print.

### For the owner to decide
Each of these was seen, and each is a gap that the ticket, NOTES.md or the last closing note allows or names.

1. **Should one variable that can't be kept cost me all the others?** This is the open question in NOTES.md. In the coffee example, add Age and Sex, each pointing to Heart disease, and hold them and Blood pressure. The only set is "Hold only Smoking fixed", and taking it releases Age and Sex, which is the ticket's complaint. Nothing on the screen says why the "Keep" set is missing. It's also missing when a held shared effect opens a path that nothing can close.
2. **Should the panel always show what a "Keep" set adds?** Let Smoking be a common cause, and hold Age, Sex, Education, Household income and Ethnicity. On a screen of 160 by 45, the panel says "Keep Age, Sex, Education, Household income and Ethnicity fixed, and also …", above more than 30 empty rows. So it drops Smoking, the one name that's news, though NOTES.md says that the panel grows while there's room. `s` shows it all, and so does the panel at 80 by 24.
3. **Should it say when a smaller addition may exist?** Add School, Books, Area, Library, Wealth, X and Y in that order, with Wealth → Area → School → X, Wealth → Library → Books → X, Wealth → Y and X → Y. For each i from 0 to 5, add Pi, Qi and Ci, with X ← Pi → Ci ← Qi → Y, and hold Ci. The cause is X and the outcome is Y. The "Keep" set adds eight variables (School, Books and P0 to P5), where seven would do (Wealth and P0 to P5). "There may be other sets, including smaller ones" doesn't appear. The set is sound, and this took a diagram built for the purpose.

The owner has already settled two more gaps, which are still there. The export of b/s.json silently replaces that of a/s.json. And a very crowded sheet is slow: 100 common causes of one cause and outcome open in 2 s, 400 in 34 s and 800 in 130 s.

### What else was tried
All of it was on the built program, through a terminal.
- **4,000 random diagrams of 3 to 9 variables,** with held, unmeasured and selected ones, against a separate brute-force model. 1,788 had a "Keep" set. The verdict, each path's kind, the advice to hold or release, the obstacle, and the sets with their words and order all agreed. So did the saved file after taking a set, and after undoing that.
- **4,000 of 17 to 47 variables,** against another d-separation test and a minimum cut. Every set was sound with nothing to spare, and every "Keep" set added the fewest possible.
- **Large diagrams:** a full sheet as a chain and as a grid, 30 waves of 5 variables, and 45 variables with every possible arrow. Each took under 5 s to open, export and take a set.
- **Files:** cut short, doubled, with unknown or repeated fields, with a byte-order mark, behind links, and in a missing folder. Also two copies of the program at once, SIGTERM with work unsaved, and an export aimed at the sketch or at another file.
- **Names** with HTML, Persian, Chinese, emoji, invisible characters and 5,000 letters.
- **Keys:** pasting, undo and redo around the dialogs, screens as small as 10 by 4, and 200 runs of 300 random keys, after each of which the file opened again.

The export wasn't opened in a browser.
