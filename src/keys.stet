// Dictionaries. What's under a key has the key's label, or else the dictionary's.
part of checker

type Dictionaries {
  entries: Map<Place, List<Operand>> = Map(),  // what each `{…}` has under its unlabeled keys
  labeled: Set<Int> = Set(),                   // the unknowns that have been given a labeled value
}

fn Checker.dictionary(edit self, entries: [Keyword], place: Place) -> Value {
  var unlabeled = List<Operand>()
  for entry in entries {
    (key, entered) = (@evaluate(entry.name), @evaluate(entry.value))
    if @form(entry.name) is :text(_) { @require_label(:assign, key.place, entered) }
    if not @is_labeled_key(key.place)
        and not is_bare(entered.value)
        and entered.value is not :text {
      unlabeled.push(entered)
    }
  }

  if not unlabeled.is_empty() { @dictionaries.entries[place] = unlabeled }
  :unknown
}

fn Checker.is_labeled_key(self, key: Place) -> Bool {
  @form_at(key) is :text(_) and @is_labeled(key)
}

// Says whether this code is a labeled name or key, or is anything that's under one.
fn Checker.is_under_label(self, place: Place) -> Bool {
  :item(container, index) = @form_at(place) else return @is_labeled(place)
  @is_labeled_key(place.child(index)) or @is_under_label(place.child(container))
}

// Says whether a value as a whole has its unit from a label. A frame hasn't if it only got one from
// some columns, as in `for name in names: df[name] > top_bar`, and its other columns may differ.
fn Checker.is_labeled_whole(self, value: Value) -> Bool {
  :quantity(quantity) = value else return false
  if lone_unknown(quantity) is some(key) { return @dictionaries.labeled.has(key) }
  quantity.unknowns.is_one()
    and (quantity.is_marked or @solver.evidence.has_declaration(quantity.reason))
}

// Follows a dictionary into what it's assigned to or passed for.
fn Checker.follow_dictionary(edit self, action: Action, target: Operand, given: Operand) {
  if target.value is :quantity(quantity)
      and lone_unknown(quantity) is some(key)
      and @is_labeled_whole(given.value) {
    @dictionaries.labeled.add(key)
  }

  if action is :assign and @is_labeled_whole(target.value) {
    for entry in copy @dictionaries.entries.get(given.place) else [] {
      @give(action, target, entry)
    }
  }
}

fn Checker.keyed(edit self, whole: Operand, key: Str, place: Place) -> Value {
  if @labeled(key, place) is some(value) { return value }
  if @is_labeled_whole(whole.value) { return whole.value }
  @note_cell(whole, key, place)
  :unknown
}

// Says whether the first argument of `get` or `pop` leads to a label, and so isn't a list's
// position.
fn Checker.is_key_of(self, whole: Operand, key: Operand) -> Bool {
  @form_at(key.place) is :text(_) or @is_labeled_whole(whole.value)
}

// Does `whole.get(key, default)`, or the same with `pop` or `setdefault`.
fn Checker.read_by_key(
  edit self,
  whole: Operand,
  key: Operand,
  defaults: [Operand],
  place: Place,
) -> Value {
  :text(name) = @form_at(key.place) else return @or_else(whole, defaults)
  value = @keyed(whole, name, place)
  if value is :unknown { return value }
  labeled = if @is_labeled(key.place) { key.place } else { whole.place }
  @or_else(Operand { value, place: labeled }, defaults)
}
