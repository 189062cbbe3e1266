# Cause and Effect Sketch

This program helps you decide which variables to account for when you ask whether one thing causes another. You place the things in your study, and draw an arrow for each cause that you believe in. It shows what could mislead you and which measurements would prevent that, and it exports the diagram with a plain explanation.

It's a full-screen program for a UTF-8 terminal, and suits one of 80 by 24 or larger.

## Reading a sketch

This example asks whether Coffee, the cause (●), has an effect on Heart disease, the outcome (◎).

```
   (Stress)━━━━━━━━━━▶‹Smoking›━━━━━━━━━━━━━━━━━┓
       ┃                                        ┃
       ┃                                        ┃
       ▼                                        ▼
  ‹● Coffee›═════▶‹Blood pressure›═════▶‹◎ Heart disease›
       ┆                                        ┆
       ┆                                        ┆
       ┆                                        ┆
       ╰┄┄┄┄┄┄┄┄┄┄┄▶‹In hospital›◀┄┄┄┄┄┄┄┄┄┄┄┄┄┄╯
```

A **path** is a route between the cause and the outcome, along arrows or against them. A **causal path** follows the arrows all the way from the cause to the outcome, as Coffee → Blood pressure → Heart disease does. Any other is a **misleading path**. While such a path is **open**, it can link the two in your data even if the cause has no effect. Here, Stress leads to Coffee and, through Smoking, to Heart disease.

To **hold a variable fixed** is to compare only people who are alike in it, for instance by adjusting for it in your analysis. That usually **closes** the paths that go through it. You can't do it with a variable that you can't measure.

A **shared effect** is a variable that both of a path's arrows point into, like In hospital. It works the other way around: it closes its path until you hold it, or a consequence of it, fixed. A **consequence** of a variable is anything that its arrows lead to, in any number of steps. Together, these rules are a standard test called d-separation.

An open misleading path is heavy and red, an open causal path is double and green, and a closed path is dotted. `(Stress)` is unmeasured, a variable that's held fixed looks like `[Smoking]`, and one that decides who is in your sample looks like `{In hospital}`.

## Running it

From this folder, build the program and open a copy of the example:

    stet build
    cp examples/coffee.json tmp/
    tmp/main tmp/coffee.json

1. The panel gives its verdict, "1 misleading path is open.", and suggests "Hold only Smoking fixed." Press `s` and Enter to take that suggestion, which closes the red path.
2. Press Down and Right to reach In hospital, and press `h`. Holding that shared effect fixed opens another path.
3. Press `e` to write coffee.html, which has the diagram and an explanation of each path. Press `q` to quit.

To start a sketch of your own, name a file that isn't there yet. The panel tells you what to do first.

| Key | What it does |
|-|-|
| Arrow keys | Move the cursor |
| `n`, Enter, `m`, `d` | Add, rename, move or delete a variable |
| `a`, then Enter on another variable | Draw an arrow, or erase one that's there |
| `c`, `o` | Make a variable the cause, or the outcome |
| `h` | Hold it fixed, or release it |
| `x` | Mark it unmeasured, or measured |
| `i` | Mark it selected on, or measured |
| Tab | Go through the paths, with an explanation of each |
| `s` | See the suggested sets, and take one |
| `e` | Export the diagram and the explanations as one web page, in the current folder or to `--export PAGE` |
| `u`, `r`, `?`, `q` | Undo, redo, help and quit |

## Suggestions

A suggestion is a set of variables to hold fixed, which together close every misleading path. A "Hold only" set ignores what you hold now, and taking it releases whatever it doesn't name.

If you hold anything already, a "Keep" set comes first. It keeps all that you hold and adds only what's needed, as in "Keep Age and Sex fixed, and also hold Smoking". If the panel has no room for all that's kept, it reads "Keep Age, Sex, … fixed, and also hold Smoking", and `s` shows the rest.

There's no "Keep" set while you hold a consequence of the cause, or a variable that opens a path which nothing can close. Release that one, and the rest can be kept.

## When the sample is selected

Most studies see only some people, such as volunteers or those who didn't drop out. Press `i` on each variable that decides who is in yours, to mark it as **selected on**. It opens and closes paths as a held variable does, but no advice asks you to release it: a suggested set is what to hold besides. The result is then for people like those in the sample, and a note with the verdict says so.

Selecting on a step of a causal path, on the outcome at its end, or on a consequence of either **distorts** the effect itself. Holding others fixed can't repair that, so no set is suggested. **No exception is made for a case-control study's odds ratio,** though that can survive selection on the outcome.

## Saving and exporting

Each change is saved at once, and the file is checked again when you quit. If something else has changed it, it's left alone, and your sketch is printed as JSON for you to keep. So quit with `q` or Ctrl-C, since a window that's closed can't show that.

**Exporting again replaces the earlier page, even if you've edited it by hand.** To keep your edits, give the page another name first.

## How sure it is

The proofs use the definitions of d-separation in src/separation.stet, and of distortion in src/distortion.stet. They say that an answer is right, and not that you'll get one. None rules out a hang, and only the search for sets is proved never to crash. No proved rule depends on a check at run time.

### The three promises of SPEC.md

1. **An arrow that would create a cycle is refused.** It's proved that a diagram never has a cycle, and that no other arrow between two variables is refused. The cycle that the refusal shows is only tested.
2. **A suggested set closes every misleading path, and never includes an unmeasured variable or a consequence of the cause.** That's proved for all paths, listed or not, with your selections in place. It's also proved that a set has no selected variable, and that none is suggested while a selection distorts the effect. It's only tested that a set is otherwise suggested whenever one exists, and that it has nothing to spare apart from what it keeps.
3. **Holding a shared effect fixed is shown as opening a path.** It's proved that each listed path is judged causal or misleading, and open or closed, as d-separation says. That includes the opening of a shared effect when it or a consequence of it is held fixed or selected. The path's color and its explanation are only tested.

### What else is proved

- **The verdict** reads "Every misleading path is closed." only when that's true of all paths, listed or not, with the selections in place, and when no selection distorts the effect and no consequence of the cause is held. Those selections and held consequences are all found, and no other variable is taken for one.
- **Each listed path** is a real path from the cause to the outcome, and is listed once. When its explanation offers to release some variables, none of them is selected, and releasing them closes that path with the selections in place.
- **Taking a suggestion** holds exactly that set, and changes no name, spot, arrow, selection or unmeasured mark, nor the question. A "Keep" set has everything that you hold, so taking it releases nothing, and it never pushes another set off the list.
- **After any edit, undo or redo,** the verdict, paths and sets that the program keeps are for the sketch as it is now.
- **The sketch stays sound.** No two variables share a spot or a name, and the cause and the outcome are never held fixed or selected. Adding, renaming, deleting or marking a variable leaves the others as they were. No edit loses an arrow, except by erasing it or deleting one of its ends.

### What's only tested

Paths, sets, verdicts and colors are compared with a slow model that tries every path and every set, on random diagrams of up to 8 variables, and of up to 20 for whether an open path is found. Those of up to 8 are also tried with selections, for all but the arrows' colors.

- **The verdict.** Tests check that you're told that all is well whenever it is, which of the other verdicts is given, and the cautions that name variables. They check that the screen and the export print the verdict, with the note about the sample.
- **The paths.** Tests check that an open misleading one is listed whenever there is one, that none is missed, and that the shortest are chosen. They check the wording of an offer to release, that it's made whenever it would work, and the offers to hold a variable.
- **The sets.** Tests check that you get a "Keep" set whenever what you hold can be kept, that the word "Keep" is on the right set, and that each set's words name its variables. They check the order of the sets, that none is listed twice, that the one which is taken is the one that's highlighted, and when the selection is called the obstacle to finding any.
- **Editing.** Tests check that each key makes the right edit, where a moved variable ends up, which names count as the same, that the layout is up to date, and that undo gives the right version.
- **The screen and the keys** are tried by example and with random keys. That includes long names on screens from 80 to 200 columns wide, how a suggestion is cut, and Alt while a name is typed. Shortened labels are checked on random spellings of the same words, to see that they can be told apart.
- **The export's** text is read back and checked section by section. Its picture is read back from its shapes, for each arrow's ends, direction and color, and each variable's place and look. Lines have to stay apart, or the page has to say that they don't. A small model of CSS works out whether a name's spaces show, and the picture's size and place in a window and in print. No test opens the page in a browser.
- **Saving and opening** are tried with a failing disk, a kill, and two copies of the program at once. Quitting is tried after random edits and changes to the file from outside.

## Limits

- No set is proved to be the smallest possible. Where there are very many to choose from, the search stops early. The list then says so for the "Hold only" sets, but a "Keep" set may add more than the fewest possible without a warning.
- A diagram with 100 variables and 300 tangled arrows takes a second or two to redraw after an edit, or about ten if it's scattered over the whole sheet. One with 400 and 1,000 takes about ten too.
- A long name is cut short in the diagram, unless another name begins as its short form does. Differences in case, in how an accent is encoded or in spaces, even those of no width, don't count as telling them apart. Other look-alikes aren't caught, such as a Cyrillic "а" for a Latin "a".
- A name is shown as you typed it, so one such as `[Na+]` can look like a mark, here that the variable is held fixed.
- The export keeps right-to-left names from turning an arrow around. The screen doesn't, so a terminal that reorders such text may show a path backward.
- While you type a name, Esc cancels, and Alt with another key does nothing. A terminal sends Alt as Esc, so an Esc that's followed at once by another key may count as Alt there.
