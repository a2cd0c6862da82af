fn names(list: Str) -> List<Text> { parse(list, :easy).map(pupil => pupil.name) }

test "a pupil has their own level, in any letter case, or else the usual one" {
  expect parse("Ann Lee: hard\nBen\nCara:eAsY\n", :medium) == [
    Pupil { line_number: 1, name: "Ann Lee", level: :hard },
    Pupil { line_number: 2, name: "Ben", level: :medium },
    Pupil { line_number: 3, name: "Cara", level: :easy },
  ]
}

test "names are kept as written, without the spaces, line ends and byte order mark around them" {
  expect names("\u{feff}  O'Neill, Zoë  \r\n\r\n \t\nSam & Jo <pair> :  EASY \r\n\tŁukasz\u{a0}")
    == ["O'Neill, Zoë", "Sam & Jo <pair>", "Łukasz"]
}

test "only an exact repeat is refused" {
  expect names("Ann Lee\nann lee\nAnn  Lee").size == 3
  expect names("Ann: easy\nBen\nCara\n  Ann : hard\n") fails :bad_line(4, :repeated_name)
}

test "the first bad line is named, counting blank ones" {
  expect names("Ann\n\nBen: hrad\nAnn\n") fails :bad_line(3, :unknown_level)
  expect names("\u{feff}\r\n : easy\r\nBen: hrad") fails :bad_line(2, :empty_name)
}

test "all that follows the first colon has to be a level" {
  expect names(each("Ann:", "Ann: easy: hard", "Ann: very hard")) fails :bad_line(1, :unknown_level)
}

test "a name may have 40 characters, however many bytes or accents they take" {
  letter = each("W", "ë", "e\u{308}", "王")
  expect names(" {letter.repeat(40)} : hard") == [letter.repeat(40)]
  expect names(letter.repeat(41)) fails :bad_line(1, :long_name)
}

test "a class may have 36 pupils" {
  full = List.filled_by(36, index => "Pupil {index}\n\n").join("")
  expect names(full).size == 36
  expect names("{full}One more") fails :bad_line(73, :too_many_pupils)
}

test "a list without pupils is refused" {
  expect names(each("", "\u{feff}", " \r\n\n")) fails :no_pupils
}

test "any text is refused, or gives a pupil for each line that isn't blank" (list: Text) {
  found = names("Ann\n{list}") catch _ { return }
  expect found.size
    == 1 + list.split('\n').list().count(line => line.chars.any(letter => not letter.is_space()))
}
