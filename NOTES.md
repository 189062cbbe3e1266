# Notes

## Open questions about the spec
- **What is a misleading path?** Here it's any path between the cause and the outcome that doesn't follow the arrows all the way from one to the other. That covers back-door paths, and also paths through a shared effect.
- **How many paths are shown?** Their number can double with each variable, and the spec gives no limit. The shortest are shown, and the screen and the export say when there may be more.

## Rules that must always hold
1. My diagram never has a cycle. An arrow that would make one is refused, and no other arrow between two variables is.
2. A suggested set closes every misleading path.
3. A suggested set never has a variable that I can't measure, or a consequence of my cause.
4. Each path is shown as open or closed just as d-separation says. Holding a shared effect fixed, or a consequence of one, opens the path there.
5. I'm never told that all is well while a misleading path is open, even one that isn't listed.
6. The export has my diagram, and explains every path that the screen lists.
7. My work isn't lost, and no file of mine is overwritten by mistake.
