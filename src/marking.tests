// Marks the teacher's pages against what a pupil (pupil.tests) works out from the sheet alone.
import ./ink
import ./key_sheet
import ./level { Level }
import ./maker
import ./page { Label }
import ./paper { Item }
import ./pupil { Arrow, Chart }
import ./puzzle_sheet
import ./working_sheet

test "a pupil with only the printed sheet finds what the key shows" (number: u32, level: Level) {
  set_time_limit(120s)
  puzzle = maker.make(number, level)
  label = Label { number, level }
  expect_pupil_agrees_with_key(
    puzzle_sheet.draw(puzzle.land, puzzle.entries, label).xml(),
    key_sheet.draw(puzzle, label).xml(),
  )
}

test "a pupil fills in the table just as the teacher's copy has it" (number: u32, level: Level) {
  set_time_limit(120s)
  puzzle = maker.make(number, level)
  label = Label { number, level }
  named = Label { ..label, pupil_name: "Ann" }
  expect_filled_table(
    paper.read(puzzle_sheet.draw(puzzle.land, puzzle.entries, label).xml()),
    paper.read(working_sheet.filled(puzzle, named).xml()),
  )
}

test "no word or arrow is lost in what's painted under or over it" (number: u32, level: Level) {
  set_time_limit(120s)
  puzzle = maker.make(number, level)
  label = Label { number, level }
  sheet = paper.read(puzzle_sheet.draw(puzzle.land, puzzle.entries, label).xml())
  key = paper.read(key_sheet.draw(puzzle, label).xml())
  expect ink.faint_words(sheet) == []
  expect ink.faint_words(key) == []
  expect ink.faint_arrows(key) == []
}

pub fn expect_pupil_agrees_with_key(sheet_svg: Str, key_svg: Str) {
  (sheet, key) = (paper.read(sheet_svg), paper.read(key_svg))
  map = pupil.read_map(sheet)
  pictures = map.pictures()
  diary = pupil.read_diary(sheet)
  expect pupil.read_map(key).pictures() == pictures

  after_first = pupil.solve(pictures, diary[..1])
  expect Set.of(after_first.map((start, _) => start.square())).size > 1

  journeys = pupil.solve(pictures, diary)
  expect journeys.size == 1
  start = journeys.keys()[0]
  end = journeys[start]
  [name] = map.words_in(end.square()) else panic("the landing place doesn't have one name")
  expect key.any(text => text.words.contains("landed in square {map.reference(end)}, at {name}."))
  expect key_svg.contains("It set out from {map.reference(start)}, facing {start.facing()}.")
  expect pupil.read_map(key).words_in(end.square()) == [name]

  stops = List.filled_by(diary.size, index => pupil.solve(pictures, diary[..index + 1])[start])
  expect_diary_names_no_place(map, diary)
  expect_route(pupil.read_map(key), stops)
  expect pupil.read_map(key).arrows(key, "the real flock") == [start]
  expect ink.hidden_pictures(pupil.read_map(key).items) == []
  expect_worked_diary(key, map, diary, stops)
  expect_panels(key, map, diary, stops)

  // A4
  for item in sheet + key {
    expect 0.0 <= item.spot.x < 794.0 and 0.0 <= item.spot.y < 1123.0
  }
}

fn expect_diary_names_no_place(map: Chart, diary: [Text]) {
  words = diary.join(" ")
  expect not words.bytes.any(byte => byte.is_digit())
  for label in paper.texts(map.items) {
    if label.words.size > 1 { expect not words.contains(label.words) }
  }
}

// The line joins the stops. Each has its entry's number, except that the last has the plane.
fn expect_route(map: Chart, stops: [Arrow]) {
  expect map.route() == stops.map(stop => stop.square())
  for index, stop in stops[..stops.size - 1] {
    expect map.words_in(stop.square()).has("{index + 1}")
  }

  planes = map.items.filter(item => item.picture() == "plane")
  expect planes.map(plane => map.arrow_at(plane.spot)) == stops.last_items(1)
}

fn expect_worked_diary(key: [Item], map: Chart, diary: [Text], stops: [Arrow]) {
  headings = key.filter(item => item.words.contains(", facing ") and not item.words.ends_with("."))
  expect headings.size == diary.size
  for index, heading in headings.sorted_by(item => item.spot.y) {
    expect pupil.number_beside(key, heading) == index + 1
    expect heading.words == "{map.reference(stops[index])}, facing {stops[index].facing()}"
    expect pupil.small_print_below(key, heading) == diary[index]
  }
}

fn expect_panels(key: [Item], map: Chart, diary: [Text], stops: [Arrow]) {
  pictures = map.pictures()
  panels = paper.groups(key, "panel")
  expect panels.size == diary.size
  var before = Map<Arrow, Arrow>()
  for index, panel in panels {
    small_map = pupil.read_map(panel)
    expect small_map.pictures() == pictures
    expect not small_map.has_hidden_arrow()
    expect small_map.reference(stops[index]) == map.reference(stops[index])

    fitting = pupil.solve(pictures, diary[..index + 1])
    flock = small_map.arrows(key, "the real flock")
    drawn = flock + small_map.arrows(key, "also fits so far")
    expect flock == [stops[index]]
    expect drawn.size == fitting.size and Set.of(drawn) == Set.of(fitting.values())
    expect panel.first_where(text => text.words.starts_with("{fitting.size} position"))
        is some(count)
      and pupil.number_beside(panel, count) == index + 1

    before.retain((start, _) => not fitting.has(start))
    named = panel.flat_map(text => text.words.words().map(word => "{word.trim_suffix(",")}"))
    expect named.filter(word => word.ends_with(")")).sorted()
      == before
        .map((start, _) => "{map.reference(start)}({start.facing()[..1].upper_ascii()})")
        .sorted()

    // A journey that's ruled out is shown where its leg ended, unless that's off the map.
    leg = diary[index].cut('.').0
    expect Set.of(small_map.arrows(key, "ruled out by what the pilot saw"))
      == Set.of(before.filter_map((_, now) => pupil.follow_sentence(pictures, now, leg)))

    before = fitting
  }
}

pub fn pupils_answer(sheet: [Item]) -> List<Text> {
  map = pupil.read_map(sheet)
  journeys = pupil.solve(map.pictures(), pupil.read_diary(sheet))
  (start, end) = (journeys.keys()[0], journeys.values()[0])
  [map.reference(end), map.words_in(end.square())[0], map.reference(start), start.facing()]
}

fn working_titles(sheet: [Item]) -> List<Text> {
  List.filled_by(pupil.read_diary(sheet).size, index => "Entry {index + 1}")
    + ["Why this start failed"]
}

pub fn expect_empty_table(sheet: [Item], empty: [Item]) {
  (titles, starts) = (working_titles(sheet), pupil.fill_table(sheet).size)
  expect empty.any(text => text.words == "{starts} starts fit entry 1.")
  expect titles.all(title => empty.any(text => text.words == title))
  rows = paper.groups(empty, "row")
  expect rows.size == starts
  expect rows.all(row => row.size == titles.size and row.all(item => item.get("fill") == "none"))
}

pub fn expect_filled_table(sheet: [Item], filled: [Item]) {
  expect paper.table_under(working_titles(sheet), filled) == pupil.fill_table(sheet)
}
