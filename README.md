# Cause and Effect Sketch

Draw arrows between the things in a study, and see which misleading paths stay open and which measurements would close them. It's a full-screen program for a UTF-8 terminal, and suits one of 80 by 24 or larger.

```
   (Stress)━━━━━━━━━━▶‹Smoking›━━━━━━━━━━━━━━━━━┓
       ┃                                        ┃
       ┃                                        ┃
       ▼                                        ▼
  ‹● Coffee›═════▶‹Blood pressure›═════▶‹◎ Heart disease›
       ┆                                        ┆
       ┆                                        ┆
       ┆                                        ┆
       ╰┄┄┄┄┄┄┄┄┄┄┄▶‹In hospital›◀┄┄┄┄┄┄┄┄┄┄┄┄┄┄╯
```

An open misleading path is heavy and red, an open causal path is double and green, and a closed path is dotted. `(Stress)` is unmeasured, and a variable that's held fixed looks like `[Smoking]`.

## Running it

    stet build
    cp examples/coffee.json tmp/
    tmp/main tmp/coffee.json

Press `s` and Enter to hold Smoking fixed, which closes the red path. Then move down and right to In hospital and press `h`: holding that shared effect fixed opens another. Press `e` to write coffee.html.

To start a sketch of your own, name a file that isn't there yet. Each change is saved at once.

| Key | What it does |
|-|-|
| Arrow keys | Move the cursor |
| `n`, Enter, `m`, `d` | Add, rename, move or delete a variable |
| `a`, then Enter on another variable | Draw an arrow, or erase one that's there |
| `c`, `o` | Make a variable the cause, or the outcome |
| `h` | Hold it fixed, or release it |
| `x` | Mark it unmeasured, or measured |
| Tab | Go through the paths, with an explanation of each |
| `s` | See the suggested sets, and take one |
| `e` | Export the diagram and the explanations as one web page, in the current folder or to `--export PAGE` |
| `u`, `r`, `?`, `q` | Undo, redo, help and quit |

## How sure it is

**Proved,** against the definitions of d-separation in src/separation.stet:
- A diagram never has a cycle, and an arrow between two variables is refused just when it would make one.
- Each listed path is judged causal or misleading, and open or closed, as d-separation says. That includes the opening of a shared effect when it or a consequence of it is held fixed.
- The verdict that every misleading path is closed is given only when that's true of all paths, listed or not, and no consequence of the cause is held.

**Checked on every call,** by a check that's proved: a suggested set closes every misleading path, and has no unmeasured variable and no consequence of the cause.

**Only tested,** against a slow model that tries every path and every set: that the listed paths are real and none is missed, that a set is suggested whenever one exists and has nothing to spare, and that the verdict is never worse than it should be. The wording, the colors, the keys, saving and the export are tested by example and with random inputs.

A diagram with 100 variables and 300 tangled arrows takes about half a second to redraw after an edit, and one with 400 and 1,000 takes about seven.
