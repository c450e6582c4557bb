// demo/main.tests has the wording of the common cases.
import stemmer { Stemmer }

test "a word that no rule changes has no trace to show" {
  expect "{Stemmer(stemmer.english()).stem("cat")}" == "cat -> cat"
}

test "a clean audit says so" {
  audit = Stemmer(stemmer.english()).audit([["cat", "cats"], ["dog"]])
  expect audit.is_clean() and "{audit}" == "No group was split or wrongly merged."
}

test "a split says when a word was left alone" {
  audit = Stemmer(stemmer.english(), ["cats"]).audit([["cats", "cat"], ["ay", "ays"]])
  expect not audit.is_clean()
  expect "{audit}".contains("cats would stem to cat, but it's protected")
  expect "{audit}".contains("ay would stem to ai, but it's too short")
}

test "a wrong merge alone makes an audit unclean" {
  expect not Stemmer(stemmer.english()).audit([["new"], ["news"]]).is_clean()
}

test "a split shows all of its parts and causes" {
  audit = Stemmer(stemmer.english()).audit([["paint", "painter", "printer", "print", "printers"]])
  expect "{audit}" == """
    Group 0 was split:
      paint -> paint
      painter -> painter
      printer, printers -> printer (plural: drop -s)
      print -> print
      painter would stem to paint, but a rule refused it (last suffix: drop -er)
      printer would stem to print, but a rule refused it (last suffix: drop -er)
      printers would stem to print, but a rule refused it (last suffix: drop -er)
    """
}

test "wrong merges show all of their words, from the first stage to the last" {
  audit = Stemmer(stemmer.english()).audit([["organ"], ["organize"], ["organized"], ["organizing"]])
  expect "{audit}" == """
    Groups 1, 2, 3 were wrongly merged as organ:
      organize -> organize
      organized -> organize (participle: -ized to -ize)
      organizing -> organize (participle: -izing to -ize)
    Groups 0, 1, 2, 3 were wrongly merged as organ:
      organ -> organ
      organize, organized, organizing -> organ (last suffix: drop -ize)
    """
}

test "a rule shows all of its merges" {
  report = Stemmer(stemmer.english()).merges(["cats", "cat", "dog", "dogs"])
  expect report.map(entry => "{entry}")
    == ["plural: drop -s\n  cat = cats + cat\n  dog = dog + dogs"]
}
