import random { Rng }
import ./notation { shown, tokens_of }
import ./splitting { check, pick, pieces_of, split, usual_list }

// Draws one or more footnote marks that touch each other.
fn draw_marks(edit rng: Rng) -> Text {
  var marks = ""
  for _ in 0..1 + rng.below(3) {
    digits = pick(edit rng, ["1", "23", "2020", "٤", "4,5", "4, 5", "7–9", "1 - 3, 8", "2\u{a0}3"])
    marks += pick(edit rng, [
      "[{digits}]",
      "［{digits}］",
      "<1>{digits}</1>",
      "<1>[{digits}]</1>",
      "[<1>{digits}</1>]",
      "<1><2>{digits}</1></2>",
      "<3></3>\u{2060}<1>{digits}</1>",
      "<1><2>{digits}</2>,<2>6</2></1>",
    ])
  }

  marks
}

// Draws a paragraph with a ^ at each place where a footnote mark could stand. Only some of its
// stops end a sentence.
fn draw_places_for_marks(edit rng: Rng) -> Text {
  var text = ""
  for _ in 0..8 {
    text += pick(edit rng, ["He left", "A. Smith has 230 V", "60 more came", "and so on", "好"])
    text += pick(edit rng, [
      ".^",
      "?^!^",
      "...^",
      ".^”^",
      ".^)^\"^",
      " « Viens !^ »^",
      "。^",
      "。^」^",
      " Dr.^ Lee",
      " No.^ 5",
      " APPROX.^ TEN",
      " APPROX.^ Ten",
      " J.^ S.^",
      ":\n1. Open it.^ 2. Fill it.^",
    ])
    text += pick(edit rng, [" ", " ", "\n", "<4/>", ""])
  }

  text
}

// How many characters and placeholders there are.
fn text_size(text: Str) -> Size { tokens_of(text).count(token => not token.is_tag()) }

// Where each sentence ends, not counting tags.
fn cuts_in(text: Str) -> List<Size> {
  var cuts = List<Size>(), end: Size = 0
  for piece in pieces_of(text, usual_list) {
    end += text_size(shown(piece.before + piece.body.tokens + piece.after))
    cuts.push(end)
  }

  cuts
}

test "footnote marks stay with the sentence before, and move no sentence's end" (seed: u64) {
  var rng = random.new(seed)
  parts = draw_places_for_marks(edit rng).split('^').map(part => "{part}")
  cuts = cuts_in(parts.join(""))

  // A cut moves on by the size of all the marks that stand before it, or just where it is.
  var marked = copy parts[0], expected = copy cuts, place = text_size(parts[0])
  for part in parts[1..] {
    marks = if rng.below(3) == 0 { "" } else { draw_marks(edit rng) }
    for at, cut in cuts {
      if cut >= place { expected[at] += text_size(marks) }
    }

    marked += marks + part
    place += text_size(part)
  }

  expect cuts_in(marked) == expected
}

test "other numbers after a stop are no marks" {
  after =
    each("1", "[]", "[a]", "[1a]", "[ 1]", "[1,]", "[-1]", "[1", "[1.5]", "<1>1 </1>", "<1></1>1")
  check("He left.{after} She stayed.")
  check("He left.<1>1 cup</1> She stayed.|<1>He left.1</1> She stayed.")
  check("He left.|[1] She stayed.|<1>2</1> Days passed.[3]|[4] Go.")
  expect split("He left.<1/>[1] Smith, page 5.") == "He left.<1/>|[1] Smith, page 5."
  expect split("好。“<1>3</1>个人。”") == "好。|“<1>3</1>个人。”"
  check("»Darum.«|Er ging.|»<1>20</1> Leute kamen.«")
}

test "tagged digits straight after a digit and a period are no mark" {
  check("Pay 3.<1>50</1> Euro.|Pay <1>٣</1>.<2>٥٠</2> Euro.|It was 1990.<1>1</1> She left.")
  check(
    "It was 1990{each(".[1]", ".<1>[1]</1>", ".”<1>1</1>", "!<1>1</1>", ".[1]<1>2</1>")}|She left."
  )
}

test "the lists win over a mark, which may be the number that they mean" {
  check("See {each("No", "NO")}.<1>5</1> Main Street.|Go.")
  check("It has approx.<1>230</1> V.|Go.")
  expect split("See Ref.[1] Table 2.", list_text: "Ref. [#]") == "See Ref.[1] Table 2."
}

test "a raised mark may touch the number after it" {
  expect split("好。<1>4, 5</1>60个人。") == "好。<1>4, 5</1>|60个人。"
  check("Good?<1>4, 5</1>60 more came.")
}

test "a mark's tags may hold a placeholder after its digits" { check("Stop.<1>1<2/></1>|Go.") }
