import random
import ./input_files { mistake_in }

const header = "name,stiffness_n_per_mm,damping_percent,rating_kg,travel_mm,price_rand\n"

test "a spreadsheet's export is read, with its mark, spaces and extra column" {
  mounts = parse("\u{feff}supplier,{header}Acme, Cup 8 ,4,12,8,16,145.50\r\n")
  expect mounts == [
    Mount {
      name: "Cup 8",
      stiffness_n_per_mm: 4,
      damping_percent: 12.0,
      rating_kg: 8,
      travel_mm: 16.0,
      price_rand: 145.50,
    },
  ]
}

test "a mistake is reported with its line and column" {
  expect mistake_in("{header}A,4,12,8,16,1\nB,0,12,8,16,1\n", parse)
    == "stiffness_n_per_mm: must be 0.01 to 100000, on line 3"
  expect mistake_in("{header}A,4,12,8,NaN,1\n", parse)
    == "travel_mm: must be 0.01 to 1000.0, on line 2"
  expect mistake_in("name,price_rand\nA,1\n", parse)
    == "stiffness_n_per_mm: there's no column with this name, on line 1"
}

test "a name that was pasted with a no-break space isn't taken for another" {
  expect mistake_in("{header}Cup 8,4,12,8,16,1\nCup\u{a0}8,40,12,8,16,1\n", parse)
    == "two mounts are named \"Cup\u{a0}8\""
}

test "a catalog needs mounts, with distinct names" {
  expect mistake_in(header, parse) == "it lists no mounts"
  expect mistake_in("{header}A,4,12,8,16,1\na,5,12,8,16,1\n", parse) == `two mounts are named "a"`
  expect mistake_in([0xff], parse) == "it isn't UTF-8 text"
}

test "extra columns change nothing, unless one has the heading of a column that's read" (
  seed: u32,
) {
  var rng = random.new(seed)
  read = header.trim().split(',').map(name => "{name}")
  cells: List<Text> = ["Cup 8", "4", "12", "8", "16", "145.50"]
  plain = parse("{header}{cells.join(",")}")
  for _ in 0..50 {
    var columns = List.filled_by(read.size, at => (read[at], cells[at]))
    extras: List<Text> = ["notes", " notes", "Notes", "", " ", "Name", "names", "\"a,b\""]
    for _ in 0..rng.below(8) {
      columns.push((extras[rng.below(extras.size)], "{rng.below(9)}"))
    }

    twice = if rng.chance(0.3) { rng.choice(read) } else { none }
    if twice is some(name) { columns.push((" ".repeat(rng.below(2)) + name, "9")) }
    rng.shuffle(edit columns)
    text = "{columns.map(each => each.0).join(",")}\n{columns.map(each => each.1).join(",")}"
    if twice is some(name) {
      expect mistake_in(text, parse) == "two columns are named \"{name}\", on line 1"
    } else {
      expect parse(text) == plain
    }
  }
}
