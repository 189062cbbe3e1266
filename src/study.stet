// A study: its variables, where they're placed, the arrows between them, and the question it asks.
import unicode
import ./arrows { Arrow, Arrows, Id }

// The sheet is a square of spots, each of which has room for one variable.
pub const sheet_size = 40

pub type Coordinate = Int where 0 <= it < sheet_size
pub data Spot { column: Coordinate, row: Coordinate }

// Only a variable that's measured can be held fixed. One that's selected decides who is in the
// sample, so it acts as if it were held, but can't be released.
pub type Status = measured | held | unmeasured | selected
pub data Variable { name: Text, spot: Spot, status: Status = :measured }

// Does `cause` cause `outcome`?
pub data Question { cause: Id, outcome: Id } where cause != outcome

pub type Refusal =
  | blank_name
  | unprintable_name
  | name_taken(Text)
  | spot_taken(Id)
  | cycle(Arrow)
  | not_measured(Id)
  | in_question(Id)
  | selecting_question(Id)
  | selected(Id)

pub type Study {
  pub readonly variables: Map<Id, Variable> = Map(),
  pub readonly arrows: Arrows = Arrows.new(),
  pub readonly cause: Id? = none,
  pub readonly outcome: Id? = none,
  next_id: Int = 0,
}
  claim every arrow in @arrows.all { @variables.has(arrow.from) and @variables.has(arrow.to) }
  claim @cause is none or @cause != @outcome
  // The cause and the outcome are in the diagram, and are never held fixed or selected.
  claim if @cause is some(id) {
    @variables.has(id) and @variables[id].status is :measured | :unmeasured
  }
  claim if @outcome is some(id) {
    @variables.has(id) and @variables[id].status is :measured | :unmeasured
  }
  // A new variable never takes the place of another.
  claim every id, _ in @variables { Int(id) < @next_id }
  // A file with two variables in one spot, or of one name, couldn't be opened again.
  claim every a, first in @variables {
    every b, second in @variables {
      a == b
        or (first.spot != second.spot
          and unicode.name_key(first.name) != unicode.name_key(second.name))
    }
  }

pub fn Study.new() -> Study { Study {} }

pub fn Study.name(self, id: Id) -> Str { @variables[id].name }

pub fn Study.is_held(self, id: Id) -> Bool {
  claim result == (@variables.has(id) and @variables[id].status == :held)

  @variables.get(id)?.status == :held
}

pub fn Study.is_selected(self, id: Id) -> Bool {
  claim result == (@variables.has(id) and @variables[id].status == :selected)

  @variables.get(id)?.status == :selected
}

pub fn Study.is_measured(self, id: Id) -> Bool {
  @variables.get(id) is some(variable) and variable.status != :unmeasured
}

pub fn Study.is_in_question(self, id: Id) -> Bool { @cause == id or @outcome == id }

pub fn Study.held(self) -> List<Id> {
  claim every id: Id {
    result.has(id) == (@variables.has(id) and @variables[id].status == :held)
  }

  @variables.keys().filter(id => @is_held(id))
}

pub fn Study.selections(self) -> List<Id> {
  claim every id: Id {
    result.has(id) == (@variables.has(id) and @variables[id].status == :selected)
  }

  @variables.keys().filter(id => @is_selected(id))
}

pub fn Study.question(self) -> Question? { Question { cause: try @cause, outcome: try @outcome } }

pub fn Study.at(self, spot: Spot) -> Id? {
  for id, variable in @variables {
    if variable.spot == spot { return id }
  }

  none
}

pub fn Study.named(self, name: Str) -> Id? {
  key = unicode.name_key(name)
  for id, variable in @variables {
    if unicode.name_key(variable.name) == key { return id }
  }

  none
}

// Returns the name as it's kept. It may be one that `owner` has already.
fn Study.checked_name(self, typed: Str, owner: Id?) -> Text {
  name = unicode.trim(typed)
  if name.is_empty() { fail Refusal.blank_name }
  if name.char_list().any(char => char.is_unsafe_to_print()) { fail Refusal.unprintable_name }
  if @named(name) is some(other) and other != owner { fail Refusal.name_taken(@name(other)) }
  name
}

// Says that no variable but `changed` was added, altered or lost.
pub spec fn keeps_others(before: Study, after: Study, changed: Id?) -> Bool {
  every id: Id {
    changed == id or after.variables.get(id) == before.variables.get(id)
  }
}

pub fn Study.add(edit self, typed: Str, spot: Spot) -> Id {
  claim keeps_others(old self, self, if succeeds { result } else { none })
  claim if succeeds {
    not (old @variables).has(result) and @variables[result].spot == spot
  }

  claim @arrows.all == old @arrows.all

  name = @checked_name(typed, none)
  if @at(spot) is some(other) { fail Refusal.spot_taken(other) }
  id = Id(@next_id)
  @next_id += 1
  @variables[id] = Variable { name, spot }
  id
}

pub fn Study.rename(edit self, id: Id, typed: Str) {
  claim keeps_others(old self, self, id)
  claim @arrows.all == old @arrows.all
  claim if succeeds {
    @variables[id] == Variable { ..(old @variables)[id], name: unicode.trim(typed) }
  }

  name = @checked_name(typed, id)
  @variables[id].name = name
}

// If another variable is there, the two change places.
pub fn Study.move(edit self, id: Id, spot: Spot) {
  claim @arrows.all == old @arrows.all

  if @at(spot) is some(other) { @variables[other].spot = @variables[id].spot }
  @variables[id].spot = spot
}

pub fn Study.remove(edit self, id: Id) {
  claim not @variables.has(id) and keeps_others(old self, self, id)
  claim @arrows.all == (old @arrows.all).filter(arrow => arrow.from != id and arrow.to != id)

  @arrows.detach(id)
  @variables.retain((other, _) => other != id)
  if @cause == id { @cause = none }
  if @outcome == id { @outcome = none }
}

pub fn Study.connect(edit self, arrow: Arrow) {
  require @variables.has(arrow.from), @variables.has(arrow.to)
  claim fails == arrows.leads_to(old @arrows.all, arrow.to, arrow.from)
  claim if fails { @arrows.all == old @arrows.all } else { @arrows.all.has(arrow) }
  claim every other: Arrow {
    other == arrow or @arrows.all.has(other) == (old @arrows.all).has(other)
  }

  if not @arrows.add(arrow) { fail Refusal.cycle(arrow) }
}

pub fn Study.disconnect(edit self, arrow: Arrow) {
  claim @arrows.all == (old @arrows.all).filter(other => other != arrow)

  @arrows.remove(arrow)
}

pub fn Study.set_status(edit self, id: Id, status: Status) {
  claim succeeds == match status {
    :measured => true
    :held => may_hold(old self, id)
    :unmeasured => not (old self).is_selected(id)
    :selected => old @cause != id and old @outcome != id
  }

  claim if succeeds { @variables[id].status == status } else { identical(self, old self) }
  claim keeps_others(old self, self, id)
  claim @arrows.all == old @arrows.all

  if status is :held | :unmeasured and @is_selected(id) { fail Refusal.selected(id) }
  if status is :held and not @is_measured(id) { fail Refusal.not_measured(id) }
  if status is :held and @is_in_question(id) { fail Refusal.in_question(id) }
  if status is :selected and @is_in_question(id) { fail Refusal.selecting_question(id) }
  @variables[id].status = status
}

pub spec fn may_hold(study: Study, id: Id) -> Bool {
  study.variables.has(id)
    and study.variables[id].status is :measured | :held
    and study.cause != id
    and study.outcome != id
}

// Says that two studies differ only in which of their measured variables are held.
pub spec fn is_same_but_for_holds(a: Study, b: Study) -> Bool {
  a.arrows.all == b.arrows.all and a.cause == b.cause and a.outcome == b.outcome and every id: Id {
    a.variables.has(id) == b.variables.has(id)
      and if a.variables.has(id) {
        a.variables[id].name == b.variables[id].name
          and a.variables[id].spot == b.variables[id].spot
          and (a.variables[id].status == :unmeasured) == (b.variables[id].status == :unmeasured)
          and (a.variables[id].status == :selected) == (b.variables[id].status == :selected)
      }
  }
}

// Holds these variables fixed, and releases any others. The selections stay.
pub fn Study.hold_only(edit self, ids: [Id]) {
  claim succeeds == every id in ids { may_hold(old self, id) }
  claim if succeeds {
    every id: Id { @is_held(id) == ids.has(id) }
  }

  claim is_same_but_for_holds(old self, self)

  held = @held()
  for at, id in held {
    invariant is_same_but_for_holds(old self, self)
    invariant every other: Id {
      if @is_held(other) { held[at..].has(other) }
    }

    @release(id)
  }

  for at, id in ids {
    invariant is_same_but_for_holds(old self, self)
    invariant every other: Id { @is_held(other) == ids[..at].has(other) }

    @set_status(id, :held)
  }
}

// Returns the study as it would be if its selected variables were plain measured ones.
pub fn Study.without_selections(self) -> Study {
  claim every id: Id { not result.is_selected(id) }

  var plain = copy self
  selected = @selections()
  for at, id in selected {
    invariant every other: Id {
      if plain.is_selected(other) { selected[at..].has(other) }
    }

    plain.unselect(id)
  }

  plain
}

// Choosing the outcome as the cause turns the question around.
pub fn Study.set_cause(edit self, id: Id) {
  require @variables.has(id)
  claim fails == (old self).is_selected(id)
  claim if succeeds { @cause == id } else { identical(self, old self) }
  claim keeps_others(old self, self, id)
  claim @arrows.all == old @arrows.all
  claim @is_measured(id) == (old self).is_measured(id)

  if @is_selected(id) { fail Refusal.selected(id) }
  @release(id)
  if @outcome == id { @outcome = @cause }
  @cause = id
}

pub fn Study.set_outcome(edit self, id: Id) {
  require @variables.has(id)
  claim fails == (old self).is_selected(id)
  claim if succeeds { @outcome == id } else { identical(self, old self) }
  claim keeps_others(old self, self, id)
  claim @arrows.all == old @arrows.all
  claim @is_measured(id) == (old self).is_measured(id)

  if @is_selected(id) { fail Refusal.selected(id) }
  @release(id)
  if @cause == id { @cause = @outcome }
  @outcome = id
}

fn Study.release(edit self, id: Id) {
  if @is_held(id) { @variables[id].status = :measured }
}

fn Study.unselect(edit self, id: Id) {
  claim not @is_selected(id) and keeps_others(old self, self, id)

  if @is_selected(id) { @variables[id].status = :measured }
}
