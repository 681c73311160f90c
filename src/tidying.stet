// Numbers that are still text. Stripping one, or replacing its commas, points or spaces, keeps its
// unit. Any other change to a text leaves that unknown.
part of checker

// Returns the code whose text a method's call only tidies.
fn Checker.tidied(self, place: Place) -> Node? {
  :call(call) = @form_at(place) else return none
  :attribute(owner, method) = @form_at(place.child(call.callee)) else return none
  replacement = if method == "replace" { @new_separator(call, place) } else { none }
  if replacement is none and method is not "strip" | "lstrip" | "rstrip" { return none }
  match @form_at(place.child(owner)) {
    :attribute(column, "str") => column

    // `str(p_bar).replace(".", ",")` is for printing, and may be joined to any other text.
    :call(inner)
      if inner.arguments is [value]
        and @form_at(place.child(inner.callee)) is :variable("str")
        and replacement != "," => value
    else => owner
  }
}

// Returns the value of the call at `place`. A slice that it tidies is one part of a line, unless
// it's some rows of a column, as in `column[1:].str.strip()` or
// `column.iloc[1:].replace(",", ".")`.
fn Checker.tidy(edit self, text: Operand, place: Place) -> Value {
  is_column = @form_at(place) is :call(call)
    and @form(call.callee) is :attribute(owner, _)
    and @form(owner) is :attribute(_, "str")
  is_rows =
    @form_at(text.place) is :slice(whole, _) and @form(whole) is :attribute(_, "iloc" | "loc")
  if is_column or is_rows { @as_array(text.value) } else { @parsed(text) }
}

// Returns the text in `re.sub(",", ".", text)`, if that only tidies it.
fn Checker.substituted(self, place: Place, given: [Operand]) -> Operand? {
  :call(call) = @form_at(place) else return none
  if @new_separator(call, place) is none { none } else { copy given.get(2) }
}

// Returns what a call puts in, if it only swaps or removes separators. Its pattern may be a regular
// expression, such as `[.\s]+`.
fn Checker.new_separator(self, call: Call, place: Place) -> Text? {
  pattern = (try @text_argument(call, place, 0, "pat")).replace(`\s`, " ")
  replacement = try @text_argument(call, place, 1, "repl")
  is_tidying = pattern.char_list().any(is_separator)
    and pattern.char_list().all(c => is_separator(c) or c is '\\' | '[' | ']' | '|' | '+' | '*')
    and replacement.char_list().all(is_separator)
  if is_tidying { replacement } else { none }
}

// Spreadsheets group digits with a space that doesn't break.
fn is_separator(c: Char) -> Bool { c is ',' | '.' | '\u{a0}' | '\u{202f}' or c.is_space() }

// Returns an argument that's written out as a text.
fn Checker.text_argument(self, call: Call, place: Place, position: Size, name: Str) -> Text? {
  keyword = call.keywords.first_where(each => @name_at(place.child(each.name)) == "{name}")
  node = try (call.arguments.get(position) else keyword?.value)
  if @form_at(place.child(node)) is :text(text) { text } else { none }
}
