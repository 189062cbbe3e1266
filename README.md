# Cause and Effect Sketch

Draw arrows between the things in a study, and see which misleading paths stay open and which measurements would close them. It's a full-screen program for a UTF-8 terminal, and suits one of 80 by 24 or larger.

```
   (Stress)━━━━━━━━━━▶‹Smoking›━━━━━━━━━━━━━━━━━┓
       ┃                                        ┃
       ┃                                        ┃
       ▼                                        ▼
  ‹● Coffee›═════▶‹Blood pressure›═════▶‹◎ Heart disease›
       ┆                                        ┆
       ┆                                        ┆
       ┆                                        ┆
       ╰┄┄┄┄┄┄┄┄┄┄┄▶‹In hospital›◀┄┄┄┄┄┄┄┄┄┄┄┄┄┄╯
```

An open misleading path is heavy and red, an open causal path is double and green, and a closed path is dotted. `(Stress)` is unmeasured, a variable that's held fixed looks like `[Smoking]`, and one that the sample is selected on looks like `{In hospital}`.

## Running it

    stet build
    cp examples/coffee.json tmp/
    tmp/main tmp/coffee.json

Press `s` and Enter to hold Smoking fixed, which closes the red path. Then move down and right to In hospital and press `h`: holding that shared effect fixed opens another. Press `e` to write coffee.html.

To start a sketch of your own, name a file that isn't there yet. Each change is saved at once, and the file is checked again when you quit. If something else has changed it, it's left alone, and your sketch is printed as JSON for you to keep. So quit with `q` or Ctrl-C, since a window that's closed can't show that.

**Exporting again replaces the earlier page, even if you've edited it by hand.** To keep your edits, give the page another name first.

| Key | What it does |
|-|-|
| Arrow keys | Move the cursor |
| `n`, Enter, `m`, `d` | Add, rename, move or delete a variable |
| `a`, then Enter on another variable | Draw an arrow, or erase one that's there |
| `c`, `o` | Make a variable the cause, or the outcome |
| `h` | Hold it fixed, or release it |
| `x` | Mark it unmeasured, or measured |
| `i` | Mark it selected on, or measured |
| Tab | Go through the paths, with an explanation of each |
| `s` | See the suggested sets, and take one |
| `e` | Export the diagram and the explanations as one web page, in the current folder or to `--export PAGE` |
| `u`, `r`, `?`, `q` | Undo, redo, help and quit |

While you type a name, Esc cancels, and Alt with another key does nothing. A terminal sends Alt as Esc, so an Esc that's followed at once by another key may count as Alt there.

## Names

A long name is cut short in the diagram, unless another name begins the same way. Differences in case, in spaces or in how an accent is encoded don't count as telling them apart. Other look-alikes aren't caught, such as a Cyrillic "а" for a Latin "a".

A name is shown as you typed it, so one such as `[Na+]` can look like a mark, here that the variable is held fixed.

## Keeping what you hold

If you hold anything already, the first suggestion keeps it and adds only what's needed, as in "Keep Age and Sex fixed, and also hold Smoking". The "Hold only" sets follow, and taking one of those releases whatever it doesn't name. If the panel has no room for all that's kept, it reads "Keep Age, Sex, … fixed, and also hold Smoking", and `s` shows the rest.

There's no "Keep" set while you hold a consequence of the cause, or a variable that opens a path which nothing can close. Release that one, and the rest can be kept.

## When the sample is selected

Most studies see only some people, such as volunteers or those who didn't drop out. Press `i` on each variable that decides who is in yours. It opens and closes paths as a held variable does, but no advice asks you to release it: a suggested set is what to hold besides. The result is then for people like those in the sample.

Selecting on a step of a causal path, on the outcome at its end, or on a consequence of either distorts the effect itself. Holding others fixed can't repair that, so no set is suggested. **No exception is made for a case-control study's odds ratio,** though that can survive selection on the outcome.

## How sure it is

**Proved,** against the definitions of d-separation in src/separation.stet, and of distortion in src/distortion.stet:

| What's proved | Where the proof stops, and tests take over |
|-|-|
| A diagram never has a cycle, and an arrow between two variables is refused just when it would make one. | The cycle that the refusal shows. |
| Each listed path is a real path from the cause to the outcome, and is listed once. | That an open misleading one is listed whenever there is one, that none is missed, and that the shortest are chosen. |
| Each listed path is judged causal or misleading, and open or closed, as d-separation says. That includes the opening of a shared effect when it or a consequence of it is held fixed or selected. | Its color and its explanation. |
| When an explanation offers to release some variables, none of them is selected, and releasing them closes that path with the selections in place. | The wording of that offer, that it's made whenever it would work, and the offers to hold a variable. |
| A suggested set, together with the selections, closes every misleading path, listed or not. It has no selected or unmeasured variable and no consequence of the cause. None is suggested while a selection distorts the effect. | That a set is otherwise suggested whenever one exists, and has nothing to spare apart from what it keeps. When the selection is called the obstacle. |
| Taking a suggestion holds exactly that set, and changes no name, spot, arrow, selection or unmeasured mark, nor the question. | That the set which is taken is the one that the dialog highlights. |
| A "Keep" set has everything that you hold, and taking it releases nothing. It never pushes another set off the list. | That you get one whenever what you hold can be kept. That the word "Keep" is on the right set, and each set's words name its variables. The order of the sets, and that none is listed twice. |
| The cause and the outcome are never held fixed or selected. | |
| The verdict reads "Every misleading path is closed." only when that's true of all paths, listed or not, with the selections in place, and when no selection distorts the effect and no consequence of the cause is held. | That you get that verdict whenever all of this is true, which of the other verdicts is given, and that the screen and the export print it, with the note about the sample. |
| The held consequences of the cause, and the selections that distort the effect, are all found, and no other variable is taken for one. | The cautions that name them. |
| The verdict, paths and sets that the program keeps are for the sketch as it is now, after any edit, undo or redo. | That the layout is up to date too, and that undo gives the right version. |
| No two variables share a spot or a name. Adding, renaming, deleting or marking one leaves the others as they were. No edit loses an arrow, except by erasing it or deleting one of its ends. | Where a moved one ends up, which names count as the same, and that each key makes the right edit. |

The proofs say that an answer is right, and not that you'll get one. None rules out a hang, and only the search for sets is proved never to crash. No rule above depends on a check at run time.

No set is proved to be the smallest possible. Where there are very many to choose from, the search stops early. The list then says so for the "Hold only" sets, but a "Keep" set may add more than the fewest possible without a warning.

**Only tested:**
- The right-hand column. Paths, sets, verdicts and colors are compared with a slow model that tries every path and every set, on random diagrams of up to 8 variables, and of up to 20 for whether an open path is found. Those of up to 8 are also tried with selections, for all but the arrows' colors.
- The export. Its text is read back and checked section by section. Its picture is read back from its shapes, for each arrow's ends, direction and color, and each variable's place and look. Lines have to stay apart, or the page has to say that they don't. Whether a name's spaces show, and the picture's size and place in a window and in print, are worked out from the page's style by a small model of CSS. No test opens it in a browser.
- That shortened labels can be told apart, on random spellings of the same words.
- The screen and the keys, by example and with random keys. That includes long names on screens from 80 to 200 columns wide, how a suggestion is cut, and Alt while a name is typed.
- Saving and opening, with a failing disk, a kill, and two copies of the program at once. Quitting, after random edits and changes to the file from outside.

A diagram with 100 variables and 300 tangled arrows takes a second or two to redraw after an edit, or about ten if it's scattered over the whole sheet. One with 400 and 1,000 takes about ten too.

The export keeps right-to-left names from turning an arrow around. The screen doesn't, so a terminal that reorders such text may show a path backward.
