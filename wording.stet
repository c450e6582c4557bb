// Results and reports as text for people to read. None of it ends with a line break.
// Each word, form, base and stem goes through `printed`.
part of stemmer

Stemmed is Shown {
  fn text(self) -> Text {
    "{printed(@word)} -> {printed(@stem)}{in_parentheses(@trace)}"
  }
}

RuleMerges is Shown {
  fn text(self) -> Text {
    var text = "{@rule}"
    for merge in @merges {
      words = merge.branches.map(branch => word_list(branch.words))
      text.add("\n  {printed(merge.form)} = {words.join(" + ")}")
    }

    text
  }
}

Audit is Shown {
  fn text(self) -> Text {
    if @is_clean() { return "No group was split or wrongly merged." }
    (@splits.map(split => "{split}") + @wrong_merges.map(wrong => "{wrong}")).join("\n")
  }
}

Split is Shown {
  fn text(self) -> Text {
    var text = "Group {@group} was split:"
    for part in @parts {
      text.add("\n  {word_list(part.words)} -> {printed(part.stem)}{in_parentheses(part.rules)}")
    }

    for cause in @causes { text.add("\n  {cause}") }
    if @causes.is_empty() { text.add("\n  No single rule is to blame.") }
    text
  }
}

Cause is Shown {
  fn text(self) -> Text {
    reason = match @decision {
      :fired(rule) => "a rule fired ({rule})"
      :refused(rule) => "a rule refused it ({rule})"
      :in_the_way(rule) => "a rule was in the way ({rule})"
      :protected => "it's protected"
      :too_short => "it's too short"
      :protected_and_too_short => "it's protected and too short"
      :exception_applied(pair) => "an exception applied ({pair})"
      :base_protected => "its base is protected"
      :base_too_short => "its base is too short"
      :base_protected_and_too_short => "its base is protected and too short"
    }

    "{printed(@word)} would stem to {printed(@stem_otherwise)}, but {reason}"
  }
}

WrongMerge is Shown {
  fn text(self) -> Text {
    groups = @groups.map(group => "{group}").join(", ")
    var text = "Groups {groups} were wrongly merged as {printed(@merge.stem)}:"
    for branch in @merge.branches {
      how = if branch.rule is some(rule) { " ({rule})" } else { "" }
      text.add("\n  {word_list(branch.words)} -> {printed(@merge.form)}{how}")
    }

    text
  }
}

fn word_list(words: [Text]) -> Text { words.map(word => printed(word)).join(", ") }

fn in_parentheses(rules: [Step]) -> Text {
  if rules.is_empty() { "" } else { " ({rules.map(rule => "{rule}").join("; ")})" }
}
