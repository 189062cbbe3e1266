# Notes

## Open questions about the spec
None.

## Rules that must always hold
1. My diagram never has a cycle. An arrow that would make one is refused, and no other arrow between two variables is.
2. A suggested set, together with my selections, closes every misleading path.
3. A suggested set never has a variable that I can't measure, a selected one, or a consequence of my cause. Taking it holds exactly that set.
4. Each path that's listed is a real one between my cause and my outcome, and is shown as open or closed just as d-separation says. Holding a shared effect fixed, or a consequence of one, opens the path there. A selected variable opens and closes paths just as a held one does.
5. I'm never told that all is well while a misleading path is open, even one that isn't listed, or while a selection distorts the effect. If any such path is open, at least one is listed.
6. The export has my diagram, with no arrow turned around and no two variables under one label, and explains every path that the screen lists. On the sheet and in the export, shortening never gives two variables labels that differ only in case, spaces or the encoding of an accent.
7. My work isn't lost, and no file of mine is overwritten by mistake. If I've changed my sketch, then when I quit it's either in my file or printed, and nobody else's change is overwritten.
8. No advice asks me to undo a selection, and taking a suggestion never removes one.
9. A variable that a set says to keep is still held after I take that set.
10. The set that keeps what I hold never costs me another: every set that I'd be offered without it is still offered.
11. Nothing that I type in a name is run as a command.

## Other rules
- A misleading path is any path between the cause and the outcome that doesn't follow the arrows all the way from one to the other.
- The 100 shortest open misleading paths, the 100 shortest causal paths and the 100 shortest of any kind are listed, colored and exported. The screen and the export say when there may be more. If a consequence of the cause is held or selected and there are thousands of causal paths, the open misleading paths that are listed may be fewer, and not the shortest.
- The sheet has 40 by 40 spots, each for one variable. Moving a variable onto another swaps them.
- A crowded diagram is spread out, and a variable with many arrows is widened, so that arrows meet only where they cross. If some still run together, the screen and the export say so.
- Names have to differ in more than case, but those that only look alike are different. A long one is cut short in the diagram, unless another name begins as its short form does, apart from case, the encoding of an accent and any spaces, even those of no width. It's cut short nowhere else: text wraps, and lists scroll.
- Alt-Esc reaches the program as Esc twice, so it cancels a name. Outside the box for a name, Alt and a letter are Esc and then that letter.
- The panel and the footer grow for long names, while the screen has room. A passage that's still too long for its place stops between names, with an ellipsis. `s` shows the whole of a suggestion, and Enter the whole of an explanation. Tab and the arrow keys scroll through a very long suggestion, and Page Down through an explanation. The names of selections that distort the effect may fill the panel, and if there are more than fit, only the export has them all.
- There's one cause and one outcome. Choosing one of them as the other turns the question around.
- The cause, the outcome and an unmeasured variable can't be held fixed. A held variable that becomes one of those is released.
- Any number of variables may be selected on, whether they were measured, held or unmeasured, and taking the mark off leaves one plain measured. The cause and the outcome can't be selected. A selected variable can't be held, marked unmeasured, or made the cause or the outcome. It's saved with the status "selected".
- Holding a consequence of the cause is allowed, with a warning, and the verdict is then never that all is well. Selecting on one brings no such warning.
- A selection distorts the effect if it's on a variable of a causal path other than the cause, or on a consequence of one. Each such variable is named, and no set is suggested. While no causal path is drawn, nothing distorts, not even a selection on a consequence of the outcome.
- The verdict is the first of these that applies: open misleading paths, a distortion, a held consequence, and that every misleading path is closed. If anything is selected, it comes with a note that the result is for people like those in the sample.
- An explanation says when a selection opens or closes its path. It offers to release held variables only if that closes the path with the selections in place.
- The cause or the outcome may be unmeasured, with a warning.
- Up to 50 "Hold only" sets are suggested, smallest first, and it says if there may be more of them. They ignore what's held now, and taking one releases everything else that's held.
- If anything is held and all of it can be kept, one more set comes before those: what's held, and the smallest addition that the same search finds. It reads "Keep Age and Sex fixed, and also hold Smoking", or "Keep Age and Sex fixed, and add nothing". A "Hold only" set with just the same variables isn't listed again.
- A suggestion has two rows of the panel, and any that the paths leave empty. If it's still cut, a row stays empty only when the next name is too long for it. A "Keep" set loses its kept names first, from the last, and its added names only if they don't fit even then. That goes for the list of sets too.
- The panel suggests the first set, unless all is well. A set's names are in the order in which their variables were added.
- A set is what to hold besides the selections. It has nothing to spare apart from what it says to keep, and the words above the list make that exception only if there's a "Keep" set. Unless the effect is distorted, one is suggested whenever one exists. If there's none, but there would be with the selected variables plain measured, the selection is called the obstacle, even if it also distorts.
- An arrow on several listed paths has the color of an open misleading one if there is one, and then of an open causal one.
- The export needs a cause and an outcome. It replaces any earlier export, but no other file that has anything in it. It keeps a name's doubled spaces, even in the page's title. It lists selected variables apart from held ones, and speaks of selection only if there is one.
- On a screen, an exported picture that's wider than the text is centered, and uses the window's width. If that's too little, it shrinks until its names are 12 pixels, and then scrolls sideways by itself. In print it fits the page, however small that makes it.
- A file that isn't a valid sketch is left alone, and the program exits with 1. That includes one whose cause or outcome is selected.
- A link in the current folder that leads out of it isn't followed, for the sketch or the export. Name the file that it points to.
- If a save fails, or something else has changed the file, the screen says so and the next change tries again. If I changed anything in this run, even if I undid it, ending the program counts as one more change: by `q`, Ctrl-C or a signal. So a missing file is written again. A sketch that can't be saved then is printed as JSON, and the exit code is 1, or else the signal's.
- Undo goes back as far as the start of this run.
