# Notes

## Open questions about the spec
- **What is a misleading path?** Here it's any path between the cause and the outcome that doesn't follow the arrows all the way from one to the other. That covers back-door paths, and also paths through a shared effect.
- **How many paths are shown?** Their number can double with each variable, and the spec gives no limit. The 100 shortest open misleading paths, the 100 shortest causal paths and the 100 shortest of any kind are listed, colored and exported. The screen and the export say when there may be more. If a consequence of the cause is held and there are thousands of causal paths, the open misleading paths that are listed may be fewer, and not the shortest.
- **In what form is the diagram exported?** The spec doesn't say. It's one HTML page with an SVG picture, which a browser can print.
- **May an export replace any earlier export?** Here it does, even one that was edited by hand, or that came from a sketch of the same name in another folder. It could ask first instead.
- **Where should a sketch go if it can't be saved?** Here it's printed at the end, so it's lost if the terminal's window is closed first. It could go to a second file instead.
- **Are names that only look alike the same?** Here they aren't, so two may differ just in their spaces or in an invisible character, and a name may be wholly invisible. They could be refused instead.
- **How large a diagram has to be quick?** The spec gives no size. Here every arrow is routed again after most edits, which takes seconds once there are hundreds of tangled ones. Routing only what changed would be quicker, but the picture would then depend on the order of the edits.

## Rules that must always hold
1. My diagram never has a cycle. An arrow that would make one is refused, and no other arrow between two variables is.
2. A suggested set closes every misleading path.
3. A suggested set never has a variable that I can't measure, or a consequence of my cause. Taking it holds exactly that set.
4. Each path that's listed is a real one between my cause and my outcome, and is shown as open or closed just as d-separation says. Holding a shared effect fixed, or a consequence of one, opens the path there.
5. I'm never told that all is well while a misleading path is open, even one that isn't listed. If any is open, at least one is listed.
6. The export has my diagram, with no arrow turned around and no two variables under one label, and explains every path that the screen lists.
7. My work isn't lost, and no file of mine is overwritten by mistake.

## Other rules
- The sheet has 40 by 40 spots, each for one variable. Moving a variable onto another swaps them.
- A crowded diagram is spread out, and a variable with many arrows is widened, so that arrows meet only where they cross. If some still run together, the screen and the export say so.
- Names have to differ in more than case. A long one is cut short in the diagram, unless it could then be taken for another. It's cut short nowhere else: text wraps, and lists scroll.
- The panel and the footer grow for long names, while the screen has room. A passage that's still too long for its place stops between names, with an ellipsis. `s` shows the whole of a suggestion, and Enter the whole of an explanation. Tab and the arrow keys scroll through a very long suggestion, and Page Down through an explanation.
- There's one cause and one outcome. Choosing one of them as the other turns the question around.
- The cause, the outcome and an unmeasured variable can't be held fixed. A held variable that becomes one of those is released.
- Holding a consequence of the cause is allowed, with a warning, and the verdict is then never that all is well.
- The cause or the outcome may be unmeasured, with a warning.
- Up to 50 sets are suggested, smallest first, and it says if there may be others. They ignore what's held now, and taking one releases everything else.
- An arrow on several listed paths has the color of an open misleading one if there is one, and then of an open causal one.
- The export needs a cause and an outcome. It replaces an earlier export, but no other file that has anything in it.
- A file that isn't a valid sketch is left alone, and the program exits with 1.
- A link in the current folder that leads out of it isn't followed, for the sketch or the export. Name the file that it points to.
- If a save fails, or something else has changed the file, the screen says so and the next change tries again. A sketch that's still unsaved at the end is printed as JSON, and the exit code is 1.
- Undo goes back as far as the start of this run.
