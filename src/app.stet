// The state of the interface, and what the student can do to it. This knows nothing about keys.
import ./analysis { Analysis }
import ./arrows { Arrow, Id }
import ./explain
import ./layout { Layout }
import ./routing { Cell }
import ./study { Coordinate, Refusal, Spot, Status, Study, is_same_but_for_holds, may_hold }
import ./suggest

pub type Mode =
  | browsing
  | naming(Id?)  // This has the variable that's being renamed, or none for a new one.
  | drawing(Id)  // The arrow starts at this variable.
  | moving(Id)
  | choosing  // The suggested sets are listed.
  | helping
  | reading  // The highlighted path is explained in full.

pub const no_question = "Choose a cause with c and an outcome with o first."

pub data Notice { text: Text, is_problem: Bool = false }

// The large parts are frozen, since the event loop copies the whole state at every key.
pub type App {
  pub readonly study: Frozen<Study>,
  pub readonly layout: Frozen<Layout>,
  pub readonly analysis: Frozen<Analysis?>,
  pub readonly cursor: Spot,
  pub readonly origin: Cell = Cell { x: 0, y: 0 },  // This is at the top left of the screen.
  pub readonly mode: Mode = :browsing,
  pub highlighted_path: Size = 0,
  pub highlighted_set: Size = 0,
  pub typed_name: Text = "",
  pub notice: Notice? = none,
  pub save_problem: Text? = none,
  pub readonly revision: Int = 0,  // This goes up whenever the study changes.
  past: List<Frozen<Study>> = [],
  future: List<Frozen<Study>> = [],
}
  // The verdict, the paths and the suggestions are always for the study as it is now.
  claim @analysis.value == analysis.analyze(@study.value)

pub fn App.new(study: Study) -> App {
  cursor = study.variables.values().first()?.spot else Spot { column: 1, row: 1 }
  App {
    study: Frozen.of(study),
    layout: Frozen.of(Layout.new(study)),
    analysis: Frozen.of(analysis.analyze(study)),
    cursor,
  }
}

pub fn App.refuse(edit self, text: Str) { @notice = Notice { text, is_problem: true } }

// Every new version of the study comes through here, so that what's shown is never stale.
fn App.show(edit self, study: Frozen<Study>) {
  if not @layout.value.suits(@study.value, study.value) {
    @layout = Frozen.of(Layout.new(study.value))
  }

  @analysis = Frozen.of(analysis.analyze(study.value))
  @study = study
  @revision += 1
  @highlighted_path = 0
  @mode = :browsing
}

// Makes a change that can be undone, or else says why it's refused.
fn App.change(edit self, apply: fn(edit Study) fails Refusal) {
  var changed = copy @study.value
  apply(edit changed) catch refusal { return @refuse(explain.refusal(@study.value, refusal)) }
  if changed == @study.value { return @cancel() }
  @past.push(@study)
  @future.clear()
  @show(Frozen.of(changed))
}

pub fn App.undo(edit self) {
  earlier = @past.pop() else return @refuse("There's nothing to undo.")
  @future.push(@study)
  @show(earlier)
}

pub fn App.redo(edit self) {
  later = @future.pop() else return @refuse("There's nothing to redo.")
  @past.push(@study)
  @show(later)
}

pub fn App.cancel(edit self) { @mode = :browsing }

pub fn App.move_cursor(edit self, columns: Int, rows: Int) {
  column = Coordinate.of(@cursor.column + columns) else return
  row = Coordinate.of(@cursor.row + rows) else return
  @cursor = Spot { column, row }
}

// Scrolls no further than it takes to show the cursor's spot and the wires around it.
pub fn App.keep_cursor_in_view(edit self, columns: Int, rows: Int) {
  (first, last) = @layout.value.surroundings(@cursor)
  @origin = Cell {
    x: scrolled(@origin.x, columns, first.x, last.x),
    y: scrolled(@origin.y, rows, first.y, last.y),
  }
}

fn scrolled(start: Int, size: Int, first: Int, last: Int) -> Int {
  if last - first >= size {
    (first + last - size + 1) / 2
  } else {
    start.clamp(last + 1 - size, first)
  }
}

pub fn App.variable_at_cursor(self) -> Id? { @study.at(@cursor) }

// Returns the variable at the cursor, or else says that there's none.
fn App.needed(edit self) -> Id? {
  if @variable_at_cursor() is none {
    @refuse("Move to a variable first, or press n to add one here.")
  }

  @variable_at_cursor()
}

// Begins to rename the variable at the cursor, or to add one if there's none.
pub fn App.begin_naming(edit self) {
  @typed_name = if @variable_at_cursor() is some(id) { @study.name(id) } else { "" }
  @mode = :naming(@variable_at_cursor())
}

pub fn App.begin_adding(edit self) {
  if @variable_at_cursor() is some(id) {
    return @refuse("{@study.name(id)} is here. Move to an empty spot first.")
  }

  @begin_naming()
}

pub fn App.begin_drawing(edit self) { @mode = :drawing(@needed() else return) }

pub fn App.begin_moving(edit self) { @mode = :moving(@needed() else return) }

pub fn App.begin_reading(edit self) { @mode = :reading }

pub fn App.begin_helping(edit self) { @mode = :helping }

pub fn App.begin_choosing(edit self) {
  found = @analysis.value else return @refuse(no_question)
  if found.suggestions.sets.is_empty() { return @refuse(explain.no_suggestion(found)) }
  @highlighted_set = 0
  @mode = :choosing
}

// Finishes what was begun. A name that's refused stays, to be corrected.
pub fn App.confirm(edit self) {
  // Taking a suggestion is never refused. It holds just that set, and changes nothing else.
  claim if old @mode is :choosing and old @analysis.value is some(found) {
    every id: Id {
      @study.is_held(id) == found.suggestions.sets[old @highlighted_set].ids.has(id)
    } and is_same_but_for_holds(old @study.value, @study.value)
  }

  // Above all, it never removes a selection.
  claim if old @mode is :choosing {
    every id: Id { @study.is_selected(id) == (old @study.value).is_selected(id) }
  }

  // The set that says to keep what's held releases nothing.
  claim if old @mode is :choosing
      and old @analysis.value is some(found)
      and found.suggestions.sets[old @highlighted_set].kind is :keep {
    every id: Id {
      if (old @study.value).is_held(id) { @study.is_held(id) }
    }
  }

  (spot, name) = (@cursor, @typed_name)
  match @mode {
    :browsing => @begin_naming()
    :reading | :helping => @cancel()
    :choosing => {
      found = @analysis.value else panic("a set was suggested with no question")
      set = copy found.suggestions.sets[@highlighted_set].ids

      // The set is sound for the study as it is now, so each of its variables may be held.
      prove suggest.is_sound(@study.value, found.question, set)
      proof arrows.leads_to_itself(@study.arrows.all, found.question.cause)
      prove every id in set { may_hold(@study.value, id) }
      @change((edit study) => study.hold_only(set))
      prove every id: Id { @study.is_held(id) == set.has(id) }
    }
    :naming(none) => @change((edit study) => _ = study.add(name, spot))
    :naming(some(id)) => @change((edit study) => study.rename(id, name))
    :moving(id) => @change((edit study) => study.move(id, spot))
    :drawing(from) => {
      to = @variable_at_cursor() else return @refuse("An arrow has to end at a variable.")
      @toggle_arrow(Arrow { from, to })
      @cancel()
    }
  }
}

fn App.toggle_arrow(edit self, arrow: Arrow) {
  if @study.arrows.all.has(arrow) {
    @change((edit study) => study.disconnect(arrow))
    @notice = Notice {
      text: "Erased the arrow from {@study.name(arrow.from)} to {@study.name(arrow.to)}.",
    }
  } else {
    @change((edit study) => study.connect(arrow))
  }
}

pub fn App.delete(edit self) {
  id = @needed() else return
  @notice = Notice { text: "Deleted {@study.name(id)} and its arrows. Press u to undo." }
  @change((edit study) => study.remove(id))
}

pub fn App.choose_cause(edit self) {
  id = @needed() else return
  @change((edit study) => study.set_cause(id))
}

pub fn App.choose_outcome(edit self) {
  id = @needed() else return
  @change((edit study) => study.set_outcome(id))
}

// Gives the variable at the cursor this status, or takes it away if it has it.
pub fn App.toggle_status(edit self, status: Status) {
  id = @needed() else return
  wanted = if @study.variables[id].status == status { Status.measured } else { status }
  @change((edit study) => study.set_status(id, wanted))
}
