# Reviews

## 2027-01-09, at 26e2570

One bug was found, in saving. No verdict, path or suggested set was wrong.

### Bug: quitting loses the sketch without a word if something else has replaced its file
- **Input.** Copy examples/coffee.json to s.json, and open that. Press Down and `n`, type `Age`, and press Enter. Press `s` and Enter, which holds Smoking. In another terminal, copy examples/coffee.json over s.json again, as a sync tool or an editor with an old copy might. Then press `q`.
- **Right answer.** It leaves the file alone, says that something else has changed it, prints the sketch as JSON and exits with 1. NOTES.md's rule 7 is "My work isn't lost", and it also says that if "something else has changed the file, the screen says so", and that a sketch that's unsaved at the end is printed. The only copy of the work is by then the one on the screen.
- **What it did.** It gave no warning, printed nothing and exited with 0. The file has no Age, and Smoking isn't held. If the file is deleted or cut short instead, it ends the same way, and the whole sketch is gone. With one more edit between the replacement and `q`, it does warn and print.

### For the owner to decide
Each of these was seen, and each is a gap that the ticket, NOTES.md or the last closing note allows or names.

1. **Should one variable that can't be kept cost me all the others?** This is the open question in NOTES.md. In the coffee example, add Age and Sex, each pointing to Heart disease, and hold them and Blood pressure. The only set is "Hold only Smoking fixed", and taking it releases Age and Sex, which is the ticket's complaint. Nothing on the screen says why the "Keep" set is missing. It's also missing when a held shared effect opens a path that nothing can close.
2. **Should the panel always show what a "Keep" set adds?** Let Smoking be a common cause, and hold Age, Sex, Education, Household income and Ethnicity. On a screen of 160 by 45, the panel says "Keep Age, Sex, Education, Household income and Ethnicity fixed, and also …", above more than 30 empty rows. So it drops Smoking, the one name that's news, though NOTES.md says that the panel grows while there's room. `s` shows it all, and so does the panel at 80 by 24.
3. **Should it say when a smaller addition may exist?** Add School, Books, Area, Library, Wealth, X and Y in that order, with Wealth → Area → School → X, Wealth → Library → Books → X, Wealth → Y and X → Y. For each i from 0 to 5, add Pi, Qi and Ci, with X ← Pi → Ci ← Qi → Y, and hold Ci. The cause is X and the outcome is Y. The "Keep" set adds eight variables (School, Books and P0 to P5), where seven would do (Wealth and P0 to P5). "There may be other sets, including smaller ones" doesn't appear. The set is sound, and this took a diagram built for the purpose.

The owner has already settled two more gaps, which are still there. The export of b/s.json silently replaces that of a/s.json. And a very crowded sheet is slow: 100 common causes of one cause and outcome open in 2 s, 400 in 34 s and 800 in 130 s.

### What else was tried
All of it was on the built program, through a terminal.
- **4,000 random diagrams of 3 to 9 variables,** with held, unmeasured and selected ones, against a separate brute-force model. 1,788 had a "Keep" set. The verdict, each path's kind, the advice to hold or release, the obstacle, and the sets with their words and order all agreed. So did the saved file after taking a set, and after undoing that.
- **4,000 of 17 to 47 variables,** against another d-separation test and a minimum cut. Every set was sound with nothing to spare, and every "Keep" set added the fewest possible.
- **Large diagrams:** a full sheet as a chain and as a grid, 30 waves of 5 variables, and 45 variables with every possible arrow. Each took under 5 s to open, export and take a set.
- **Files:** cut short, doubled, with unknown or repeated fields, with a byte-order mark, behind links, and in a missing folder. Also two copies of the program at once, SIGTERM with work unsaved, and an export aimed at the sketch or at another file.
- **Names** with HTML, Persian, Chinese, emoji, invisible characters and 5,000 letters.
- **Keys:** pasting, undo and redo around the dialogs, screens as small as 10 by 4, and 200 runs of 300 random keys, after each of which the file opened again.

The export wasn't opened in a browser.

## 2027-01-09, at e2214f9

This looked where the review above didn't. One small bug was found, in the diagram's labels. The code hasn't changed since that review, so its bug and its questions still stand.

### Bug: two long names can be cut to labels that can't be told apart
- **Input.** In a new sketch, add `Systolic blood pressure at baseline`, `Drug`, `Stroke` and `Systolic blood pressure at follow-up`. In the last, make the space after "blood" a no-break space (U+00A0), as text pasted from a paper may have. Draw baseline → Drug → follow-up → Stroke, and baseline → Stroke. Make Drug the cause and Stroke the outcome, and press `e`.
- **Right answer.** Both names are shown whole, as they are with a plain space. NOTES.md's rule 6 is that the export has "no two variables under one label", and it says that a long name is cut short "unless it could then be taken for another". The owner has allowed names that look alike, but these two don't. Only their short forms do.
- **What it did.** The sheet and the export's picture both have two boxes that read "Systolic blood pressure…", with no warning. One is the common cause that has to be held, and the other is a consequence that mustn't be. The paths and the suggested set have the whole names, and are right.
- **Two more inputs that do it.** `Température corporelle moyenne le matin` and `Température corporelle moyenne le soir` both read "Température corporelle …" if one has é as a single character and the other as e and U+0301. And `Systolic Blood Pressure at follow-up`, beside the baseline name above, gives labels that differ only in case. The program takes either of those differences to be no difference when it refuses a name.

### For the owner to decide
1. **Should Alt and a key close the box in which I'm typing a name?** In the coffee example, press Enter to rename Coffee, and then Home and Alt-D, which deletes a word in a shell. It's read as Esc and `d`, so the box closes, and Coffee and its arrows are deleted and that's saved. The screen says so, and offers `u`. Alt-Backspace closes the box without a word, and the rest of the name is then taken as commands. A comment in src/main.stet shows that reading Alt this way is deliberate.
2. **Should a name be able to look like a mark?** Call a measured common cause `[Na+]`, as a chemist would. The export says "Variables in [brackets] are held fixed", and then lists "Diet ← [Na+] → Blood pressure (misleading, open)". Likewise a variable called `● Diet`, pasted with its bullet, has exactly the label of a cause called Diet.
3. **Should a wide picture be shrunk to fit the export's text?** Eight waves of three variables, with names like "Depression at wave 1", make a picture 2,250 pixels wide. The page's style fits that into 850, so its names would be under 6 pixels tall, however wide the window. This is worked out from the page's source, and wasn't seen in a browser.

### What else was tried
All of it was on the built program, through a terminal, and nothing else was wrong.
- **The limit of 100 paths.** 1,500 dense random diagrams of 10 to 15 variables, with up to 40,235 paths, were exported and compared with a model that tries every path. 1,481 had more than 100 paths, and 181 had more than 100 open misleading ones. The shortest of each kind were listed, and the count and the warning were right. So was each common cause, shared effect and offer to hold a variable in the explanations.
- **Which edit each key makes.** 300 sketches were each edited in three runs of 70 random steps, with undo and redo, and ended by `q` or Ctrl-C. The file always matched a separate model of the keys. The export at the end of a run was always the same as one made after reopening.
- **A held consequence among very many causal paths,** in chains of up to 200 diamonds, with and without a long open path behind them. The verdict was right, in under 4 s.
- **The list of sets,** with more than 50 of several lines each. After End, Page Down and the arrow keys, the set that was taken was the one highlighted.
- **The screen:** resizing across 130 columns in a dialog, in the list of paths and while drawing, and five cautions at once at 80 and 132 by 24.
- **Files:** 26 odd names and paths, each form and order of `--export`, and an export aimed at a folder, a device, a named pipe or a link to the sketch. Also a private file, which stays private, a write that fails partway, and closing the window.

There was no browser to open the export in, so that's still untried.
