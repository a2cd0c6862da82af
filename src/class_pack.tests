// What the real main prints, refuses and saves when it's given --class.
import server/scenarios { CommandResult, read_file, run_command, write_file }
import ./ink
import ./machine { files_in_folder, saved_file, with_tool }
import ./marking
import ./paper { Item }

test "a pack prints who has which puzzle and the files' names, and nothing else" with scenarios {
  (path, list, options, stdout) = each(
    // The numbers count up, and skip a puzzle whose landing square is taken.
    (
      "7b.txt",
      "Ann Lee\nBen\nCara\nDev\nEve\n",
      "--number 4 --level easy",
      """
        Ann Lee: puzzle 4, easy
        Ben: puzzle 5, easy
        Cara: puzzle 6, easy
        Dev: puzzle 8, easy
        Eve: puzzle 10, easy
        Saved 7b-4-pupils.html and 7b-4-teacher.html.

        """,
    ),
    (
      "mixed.txt",
      "Ann Lee: hard\nBen\nCara: easy\nDev\n",
      "--number 50",
      """
        Ann Lee: puzzle 50, hard
        Ben: puzzle 51, medium
        Cara: puzzle 54, easy
        Dev: puzzle 55, medium
        Saved mixed-50-pupils.html and mixed-50-teacher.html.

        """,
    ),
    // Names are printed as they're written, without the spaces and blank lines around them.
    (
      "lists/year8.txt",
      "\u{feff}  O'Neill, Zoë  \r\n\r\nSam & Jo <pair> :  EASY \r\nŁukasz",
      "--number 4294967294",
      """
        O'Neill, Zoë: puzzle 4294967294, medium
        Sam & Jo <pair>: puzzle 4294967295, easy
        Łukasz: puzzle 0, medium
        Saved year8-4294967294-pupils.html and year8-4294967294-teacher.html.

        """,
    ),
    (
      "7b.txt",
      "Ann\rBen\r\n\u{200b}\r \u{feff} \nCara: easy\r",
      "--number 1",
      """
        Ann: puzzle 1, medium
        Ben: puzzle 2, medium
        Cara: puzzle 3, easy
        Saved 7b-1-pupils.html and 7b-1-teacher.html.

        """,
    ),
    (
      "7b.txt",
      "Tom Hard\nSmith, Hardy: easy\nPuzzle 1\nZoë\nZoe\nzoe\u{308}\n",
      "--number 1",
      """
        Tom Hard: puzzle 1, medium
        Smith, Hardy: puzzle 2, easy
        Puzzle 1: puzzle 3, medium
        Zoë: puzzle 4, medium
        Zoe: puzzle 5, medium
        zoe\u{308}: puzzle 6, medium
        Saved 7b-1-pupils.html and 7b-1-teacher.html.

        """,
    ),
    // Accents don't lengthen a name, and a name can't send the terminal a command.
    (
      "7b.txt",
      "{"e\u{308}".repeat(40)}\nBen\u{1b}[2J\nCara\tLee\n",
      "--number 1 --level easy",
      """
        {"e\u{308}".repeat(40)}: puzzle 1, easy
        Ben\u{fffd}[2J: puzzle 2, easy
        Cara\tLee: puzzle 3, easy
        Saved 7b-1-pupils.html and 7b-1-teacher.html.

        """,
    ),
    // A pupil whose line gives a puzzle has it, whatever the options say.
    (
      "7b.txt",
      "Ann Lee: puzzle 50, hard\nCara: puzzle 54, easy\nDev: puzzle 55, medium\n",
      "",
      """
        Ann Lee: puzzle 50, hard
        Cara: puzzle 54, easy
        Dev: puzzle 55, medium
        Saved 7b-50-pupils.html and 7b-50-teacher.html.

        """,
    ),
    (
      "7b.txt",
      """
        Ann Lee: puzzle 50, hard
        Ben: puzzle 51, medium
        Cara: puzzle 54, easy
        Dev: puzzle 55, medium
        Eve
        Finn: easy

        """,
      "",
      """
        Ann Lee: puzzle 50, hard
        Ben: puzzle 51, medium
        Cara: puzzle 54, easy
        Dev: puzzle 55, medium
        Eve: puzzle 56, medium
        Finn: puzzle 57, easy
        Saved 7b-50-pupils.html and 7b-50-teacher.html.

        """,
    ),
    (
      "7b.txt",
      "Ann Lee\nBen: puzzle 50, hard\nCara\nDev: puzzle 2, medium\n",
      "--number 4 --level easy",
      """
        Ann Lee: puzzle 4, easy
        Ben: puzzle 50, hard
        Cara: puzzle 51, easy
        Dev: puzzle 2, medium
        Saved 7b-4-pupils.html and 7b-4-teacher.html.

        """,
    ),
    (
      "7b.txt",
      "  O'Neill, Zoë :  PUZZLE  4294967295 ,Medium \r\n\r\nŁukasz\r\n",
      "--number 7 --level easy",
      """
        O'Neill, Zoë: puzzle 4294967295, medium
        Łukasz: puzzle 0, easy
        Saved 7b-4294967295-pupils.html and 7b-4294967295-teacher.html.

        """,
    ),
    (
      "7b.txt",
      "New\nAnn: puzzle 7, easy\n",  // Easy 5 lands in the same square as easy 7.
      "--number 5 --level easy",
      """
        New: puzzle 6, easy
        Ann: puzzle 7, easy
        Saved 7b-6-pupils.html and 7b-6-teacher.html.

        """,
    ),
    (
      "7b.maps.txt",
      "New\nAnn:puzzle007,easy\n",
      "--number 5 --level easy",
      """
        New: puzzle 6, easy
        Ann: puzzle 7, easy
        Saved 7b.maps-6-pupils.html and 7b.maps-6-teacher.html.

        """,
    ),
  )
  with_tool(() => {
    write_file(path, list)
    expect run_command("out --class {path} {options}".trim()) == CommandResult { stdout }
  })
}

fn expect_no_pack(list: Str, exit_code: Int, words: Str) {
  outcome = run_command("out --class {list} -n 1")
  expect (outcome.exit_code, outcome.stdout) == (exit_code, "")
  expect outcome.stderr.starts_with("flock: ") and outcome.stderr.contains(words)
  expect files_in_folder("out") == []
}

test "a bad list is refused with its reason, and nothing is saved" with scenarios {
  crowd = List.filled_by(37, index => "Pupil {index + 1}\n").join("")
  (list, words) = each(
    // The first bad line is named.
    ("Ann\n\nBen: hrad\nAnn\n", "line 3 "),
    ("Ann: easy\nBen\nCara\n  Ann : hard\n", "line 4 "),
    ("Ann Lee: puzzle 4294967295, easy\nBen: puzzle 4294967296, easy\n", "line 2 "),
    ("Ann Lee: puzzle 50, hard\n\nBen: puzzle 51\n", "line 3 "),
    (
      "Ann Lee: puzzle 50, hard\nBen: puzzle 51, medium\nCara: easy\nAnn Lee: puzzle 2, easy\n",
      "line 4 ",
    ),
    ("Ben: puzzle 1\n", "\"Ann Lee: puzzle 50, hard\""),
    ("Ann: puzzle 1, easy\nSaved 7b-1-pupils.html and 7b-1-teacher.html.\n", "line 2 "),
    (
      "Ann Lee: puzzle 50, hard\r\n\rBen: puzzle 51, medium\nCara, PUZZLE54: easy\rDev: hrad\r",
      "line 4 ",
    ),
    (crowd, "line 37 "),
    ("Ann: puzzle 50, hard\n\nBen: puzzle 52, easy\nCara: hrad\n", "line 4 "),  // Not the clash.
    // Every line is blank.
    ("\n", "no pupils"),
    ("\u{feff} \r\n\u{200b}\n", "no pupils"),
    // A puzzle or a level has lost its colon, and the right form is shown.
    ("Ann Lee puzzle 50, hard\nBen: puzzle 51, medium\n", "colon"),
    ("Cara, puzzle 54: easy\n", "\"Ann Lee: puzzle 50, hard\""),
    ("Ann Lee,hard\n", "\"Ann Lee: hard\""),
    ("Tom Hard\nSmith, Hardy\nAnn Lee\t Easy\nBen,hard\n", "line 3 "),
    ("Alexandra Montgomery-Smythe puzzle 50, medium\n", "colon"),  // It's over 40 characters too.
    ("Ann\nAlexandra Montgomery-Smythe puzzle 50, medium: hrad\n", "needs a colon"),
    // Two given puzzles land together, and the square isn't named.
    ("Ann: puzzle 50, hard\n\nBen: puzzle 52, easy\n", "same square"),
    (
      "Ann: puzzle 1, easy\nBen: puzzle 50, hard\n\nCara: puzzle 52, easy\n",
      "flock: line 4 of the class list: its puzzle lands in the same square as the one on line 2, so give one of them just a name, or a name and a level\n",
    ),
  )
  with_tool(() => {
    write_file("7b.txt", list)
    expect_no_pack("7b.txt", 2, words)
  })
}

test "a list that can't be read is reported, and nothing is saved" with scenarios {
  path = each("missing/7b.txt", "7b", "7b/7b.txt")
  with_tool(() => {
    write_file("7b/7b.txt", ['Z', 'o', 0xeb])  // This isn't UTF-8.
    expect_no_pack(path, 1, "\"{path}\": ")
  })
}

test "a UTF-16 list without a byte order mark is unreadable" with scenarios {
  list = each("Ann\nBen\n", "Ann\nBen: hard\n")
  with_tool(() => {
    write_file("7b.txt", list.bytes.flat_map(byte => [byte, 0]))
    expect_no_pack("7b.txt", 1, "UTF-8")
  })
}

test "any list with a zero byte is unreadable, even after a bad line" (
  has_bad_line: Bool,
  before: Text,
  after: Text,
) with scenarios {
  first_line = if has_bad_line { "Ann: hrad\n" } else { "" }
  with_tool(() => {
    write_file("7b.txt", "{first_line}{before}\u{0}{after}")
    expect_no_pack("7b.txt", 1, "UTF-8")
  })
}

fn saved_pages(path: Str) -> List<Text> { paper.pages(saved_file(path)) }

test "printed lines remake the same pack, and the others keep their pages if the list changes"
    with scenarios {
  with_tool(() => {
    write_file("7b.txt", "O'Neill, Zoë: medium\nBen\nSam & Jo <pair>\nDev\n")
    printed = run_command("old --class 7b.txt -n 4 -l easy").stdout
    [zoe, _, sam, dev, _] = printed.lines() else panic("there isn't a line for each pupil")
    write_file("7b.txt", printed.cut_text("Saved").0)
    expect run_command("same --class 7b.txt -n 9 -l hard").stdout == printed
    write_file("7b.txt", "{zoe}\nNew: easy\n{dev}\n{sam}\n")
    expect run_command("new --class 7b.txt").exit_code == 0
    for (file, first_page) in [("7b-4-pupils.html", 0), ("7b-4-teacher.html", 1)] {
      expect read_file("same/{file}") == read_file("old/{file}")
      before = saved_pages("old/{file}")[first_page..]
      after = saved_pages("new/{file}")[first_page..]
      expect after[..2] == before[..2] and after[4..] == before[6..] + before[4..6]
    }
  })
}

test "what the teacher has under each name is right for the sheet with that name" with scenarios {
  class = [
    ("O'Neill, Zoë", 50, "hard"),
    ("Sam & Jo <pair>", 51, "medium"),
    ("Łukasz", 54, "easy"),
    ("Dev", 55, "medium"),
  ]
  with_tool(() => {
    write_file("7b.txt", "O'Neill, Zoë: hard\nSam & Jo <pair>\nŁukasz: easy\nDev\n")
    expect run_command("out --class 7b.txt -n 50").exit_code == 0
    pupils = saved_pages("out/7b-50-pupils.html")
    teacher = saved_pages("out/7b-50-teacher.html")
    expect (pupils.size, teacher.size) == (8, 9)
    answers = paper.table_under(answer_titles, paper.read(teacher[0]))
    expect answers.size == 4
    for svg in pupils + teacher { expect ink.faint_words(paper.read(svg)) == [] }
    for index, (name, number, level) in class {
      (sheet, key) = (pupils[2 * index], teacher[2 * index + 1])
      (empty, filled) = (pupils[2 * index + 1], teacher[2 * index + 2])
      for svg in [sheet, empty, key, filled] {
        words = paper.texts(paper.read(svg)).map(text => text.words)
        expect words.has(name) and words.has("Puzzle {number}, {level}")
      }

      expect_same_puzzle_as_alone(paper.read(sheet), name, number, level)
      marking.expect_pupil_agrees_with_key(sheet, key)
      marking.expect_empty_table(paper.read(sheet), paper.read(empty))
      marking.expect_filled_table(paper.read(sheet), paper.read(filled))
      expect answers[index][..3] == [name, "{number}", level]
      expect answers[index][3..] == marking.pupils_answer(paper.read(sheet))
    }
  })
}

const answer_titles: List<Text> = [
  "Name", "Number", "Level", "Landed in", "Place", "Start", "Heading",
]

// The pupil's name is all that a pack adds to the sheet.
fn expect_same_puzzle_as_alone(sheet: [Item], name: Str, number: Int, level: Str) {
  expect run_command("alone -n {number} -l {level}").exit_code == 0
  alone = paper.read(saved_pages("alone/flock-{number}-{level}-puzzle.svg")[0])
  expect sheet
      .filter(item => item.words != name)
      .map(item => (item.picture(), item.words, item.spot))
    == alone.map(item => (item.picture(), item.words, item.spot))
}
