import unicode
import ./helpers { fitted, friday, plain_terms, saturday }

test "only a hold needs a plate, and a refusal uses up no number" {
  var book = Book()
  blank = plain_terms(each<Plate>("", "  ", "\u{3000}"))
  expect book.add(blank, :held, friday) fails PlateRefusal.missing
  expect book.add(blank, fitted, friday).number == 1
  expect book.add(blank, fitted, friday).number == 2
}

test "a plate that has a hold gets no other job, however it's typed, until that hold ends" {
  var book = Book()
  _ = book.add(plain_terms("AB 12"), :held, friday)
  (again, state) = (plain_terms(each<Plate>("AB 12", "ab12", "ａｂ１２")), each(:held, fitted))
  expect book.add(again, state, friday) fails PlateRefusal.has_hold(1)
  expect book.add(plain_terms("AB 123"), state, friday) succeeds
  book.set_state(1, each(:released, fitted), saturday)
  expect book.add(again, state, saturday).number == 3
}

test "releasing every hold leaves the other jobs and their dates" {
  var book = Book()
  _ = book.add(plain_terms("AB 12"), :held, friday)
  _ = book.add(plain_terms("CD 34"), fitted, friday)
  book.release_all(saturday)
  expect book.jobs.map(job => (job.state, job.date)) == [(:released, saturday), (fitted, friday)]
}

test "a job from a lost book isn't taken for the new one that has its number" {
  var lost = Book(), book = Book()
  terms = plain_terms("AB 12")
  earlier = lost.add(terms, :held, friday)
  later = book.add(Terms { ..terms, agreed_at: terms.agreed_at + 1ms }, :held, friday)
  expect book.newest(earlier) is none and book.newest(later) == later
}

test "a plate's length is counted in characters" {
  expect Plate.of("品".repeat(20)) is not none and Plate.of("A".repeat(21)) is none
}

test "a saved book is read only if its jobs are numbered in order" {
  var book = Book()
  for _ in 0..2 { _ = book.add(plain_terms(""), fitted, friday) }
  text = json.encode(book)
  expect json.try_decode<Book>(text) == book
  expect json.try_decode<Book>(text.replace(`"number":2`, `"number":1`)) is none
}

fn chars_with(property: Str) -> List<Char> {
  ranges = unicode.property_ranges(property) else panic("there's no property {property}")
  var chars = List<Char>()
  for range in ranges.chunks(2) {
    for code in range[0]..=range[1] { chars.push(Char(code)) }
  }

  chars
}

test "no dash, middle dot, space or invisible character makes a plate, or makes it another" {
  var book = Book()
  _ = book.add(plain_terms("品川 が 12"), :held, friday)
  marks = ["Dash", "White_Space", "Default_Ignorable_Code_Point", "Cc"].flat_map(chars_with)
  for mark in marks + "ーｰ─・･·•\u{2800}".chars.list() {
    expect book.check_plate("{mark}{mark}", :held) fails PlateRefusal.missing
    for plate in ["{mark}品川が12", "品川が1{mark}2{mark}", "品川か{mark}\u{3099}12"] {
      expect book.check_plate(plate, :held) fails PlateRefusal.has_hold(1)
    }
  }
}

table Piece | typed: Str | meant: Str {
  one       | "1"        | "1"
  wide_one  | "１"       | "1"
  kanji_one | "一"       | "一"
  letter    | "A"        | "a"
  hyphen    | "-"        | ""
  long_mark | "ー"       | ""
  dot       | "・"       | ""
  unseen    | "\u{200b}" | ""
}

type Pieces = List<Piece> where it.size <= 4

test "a hold is refused just when its letters and digits are none, or another hold's" (
  plates: List<Pieces>,
) {
  var book = Book(), held = List<Text>()
  for pieces in plates {
    terms = plain_terms(pieces.map(piece => "{piece.typed}").join(""))
    meant = pieces.map(piece => "{piece.meant}").join("")
    if meant.is_empty() {
      expect book.add(terms, :held, friday) fails PlateRefusal.missing
    } else if held.find(meant) is some(at) {
      expect book.add(terms, :held, friday) fails PlateRefusal.has_hold(at + 1)
    } else {
      expect book.add(terms, :held, friday).terms.plate == terms.plate
      held.push(meant)
    }
  }
}
