# Notes

## Open questions about the spec
None.

## Rules that must always hold
1. My diagram never has a cycle. An arrow that would make one is refused, and no other arrow between two variables is.
2. A suggested set, together with my selections, closes every misleading path.
3. A suggested set never has a variable that I can't measure, a selected one, or a consequence of my cause. Taking it holds exactly that set.
4. Each path that's listed is a real one between my cause and my outcome, and is shown as open or closed just as d-separation says. Holding a shared effect fixed, or a consequence of one, opens the path there. A selected variable opens and closes paths just as a held one does.
5. I'm never told that all is well while a misleading path is open, even one that isn't listed, or while a selection distorts the effect. If any such path is open, at least one is listed.
6. The export has my diagram, with no arrow turned around and no two variables under one label, and explains every path that the screen lists. On the sheet and in the export, shortening never gives two variables labels that differ only in case, spaces or the encoding of an accent.
7. My work isn't lost, and no file of mine is overwritten by mistake. If I've changed my sketch, then when I quit it's either in my file or printed, and nobody else's change is overwritten.
8. No advice asks me to undo a selection, and taking a suggestion never removes one.
9. A variable that a set says to keep is still held after I take that set.
10. The set that keeps what I hold never costs me another: every set that I'd be offered without it is still offered.
11. Nothing that I type in a name is run as a command.

## Other rules
These are the ones that neither SPEC.md nor README.md gives.

### The sheet
- The sheet has 40 by 40 spots, each for one variable. Moving a variable onto another swaps them.
- A crowded diagram is spread out, and a variable with many arrows is widened, so that arrows meet only where they cross. If some still run together, the screen and the export say so.
- Names have to differ in more than case, but those that only look alike are different.
- Alt-Esc reaches the program as Esc twice, so it cancels a name. Outside the box for a name, Alt and a letter are Esc and then that letter.
- There's one cause and one outcome, and choosing one of them as the other turns the question around. Either may be unmeasured, with a warning.
- A held variable that becomes the cause or the outcome, or is marked unmeasured, is released.
- Any number of variables may be selected on, even held or unmeasured ones. A selected variable can't be held, marked unmeasured, or made the cause or the outcome.
- Undo goes back as far as the start of this run.

### Paths and the verdict
- The 100 shortest open misleading paths, the 100 shortest causal paths and the 100 shortest of any kind are listed, colored and exported. The screen and the export say when there may be more. If a consequence of the cause is held or selected and there are thousands of causal paths, the open misleading paths that are listed may be fewer, and not the shortest.
- An arrow on several listed paths has the color of an open misleading one if there is one, and then of an open causal one.
- An explanation says when a selection opens or closes its path.
- The verdict is the first of these that applies: open misleading paths, a distortion, a held consequence of the cause, and that every misleading path is closed.
- A caution names each selection that distorts the effect, and each held consequence of the cause. A selected consequence gets one only if it distorts. While no causal path is drawn nothing does, not even a consequence of the outcome.

### Suggestions
- Up to 50 "Hold only" sets are suggested, smallest first. One with just the variables of the "Keep" set isn't listed again. A set's names are in the order in which their variables were added.
- The "Keep" set has the smallest addition that the same search finds. If it needs none, it reads "Keep Age and Sex fixed, and add nothing".
- The words above the list say that each set has nothing to spare, and add "apart from what it says to keep" only if there's a "Keep" set.
- The panel suggests the first set, unless all is well. If there's none, but there would be with the selected variables plain measured, the selection is called the obstacle, even if it also distorts.

### Room on the screen
- Outside the diagram a name is never cut: text wraps, lists scroll, and the panel and the footer grow while the screen has room. A suggestion has two rows of the panel and any that the paths leave empty, and the selections that distort the effect may fill it. A passage that's still too long stops between names, with an ellipsis, and leaves a row empty only when the next name is too long for it. In the panel and in the list of sets, a "Keep" set loses its kept names first, from the last, and its added names only if they don't fit even then.
- `s` shows the whole of a suggestion, which Tab and the arrow keys scroll through. Enter shows the whole of an explanation, which Page Down scrolls through. If more selections distort than the panel can name, only the export has them all.

### Files
- The export needs a cause and an outcome, and replaces no file that has anything in it but an earlier export. It keeps a name's doubled spaces, even in the page's title. It lists selected variables apart from held ones, and speaks of selection only if there is one.
- On a screen, an exported picture that's wider than the text is centered, and uses the window's width. If that's too little, it shrinks until its names are 12 pixels, and then scrolls sideways by itself. In print it fits the page, however small that makes it.
- A selected variable is saved with the status "selected". A file that isn't a valid sketch, such as one whose cause or outcome has that status, is left alone, and the program exits with 1.
- A link in the current folder that leads out of it isn't followed, for the sketch or the export. Name the file that it points to.
- If a save fails, or something else has changed the file, the screen says so and the next change tries again. If I changed anything in this run, even if I undid it, ending the program counts as one more change, even by a signal. So a missing file is written again. If that last save fails for any reason, the sketch is printed, and the exit code is 1, or else the signal's.
