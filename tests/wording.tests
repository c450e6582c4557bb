// demo/main.tests has the wording of the common cases.
import stemmer { Stemmer }

test "a word that no rule changes has no trace to show" {
  expect "{Stemmer(stemmer.english()).stem("cat")}" == "cat -> cat"
}

test "a clean audit says so" {
  audit = Stemmer(stemmer.english()).audit([["cat", "cats"], ["dog"]])
  expect audit.is_clean() and "{audit}" == "No group was split or wrongly merged."
}

test "a split says when a word was left alone" {
  audit = Stemmer(stemmer.english(), ["cats"]).audit([["cats", "cat"], ["ay", "ays"]])
  expect not audit.is_clean()
  expect "{audit}".contains("cats would stem to cat, but it's protected")
  expect "{audit}".contains("ay would stem to ai, but it's too short")
}

test "a wrong merge alone makes an audit unclean" {
  expect not Stemmer(stemmer.english()).audit([["new"], ["news"]]).is_clean()
}
