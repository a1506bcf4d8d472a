import random { Rng }
import ./splitting { check, pick }

fn draw_list_numbers(edit rng: Rng) -> List<Text> {
  all = pick(edit rng, [
    "1 2 3 4",
    "8 9 10 11",
    "١ ٢ ٣ ٤",
    "3.1 3.2 3.3 3.4",
    "a b c d",
    "h i j k",
    "а б в г",
    "i ii iii iv",
    "I II III IV",
    "VIII IX X XI",
  ])

  all.words().list()[..2 + rng.below(3)].map(number => "{number}")
}

// Draws a list with a | at each sentence's end. An item with no stop runs on into the next.
fn draw_list(edit rng: Rng) -> Text {
  var text = pick(edit rng, ["", "Do this: ", "Do this:\n", "Steps\n", "Steps<1/>", "Read on.|"])
  numbers = draw_list_numbers(edit rng)
  for at, number in numbers {
    if at > 0 {
      text += pick(edit rng, [".|", "!|", ".”|", "; ", ", ", "\n", "\n  ", "<1/>"])
    }

    text += "{number}. {pick(edit rng, ["Open the lid", "fill it", "Add 2 cups"])}"
  }

  "{text}."
}

test "a list's number stays with its item" {
  check("Do the following:\n1. Open the lid.|2. Fill the tank.")
  check("1. Open the lid<1/>2. Fill the tank<2/>3. Wait")
  check("IV. Results of the study")
  check("a. Open the lid.|b. Fill the tank.")
}

test "a list's numbers end no sentence, however they're written and laid out" (seed: u64) {
  var rng = random.new(seed)
  check("{draw_list(edit rng)}|That's all.")
}

test "a number that isn't a list's can end a sentence" {
  check("Minimum: 1.|Default: 2.|Go.")
  check("1. Set it to 2.|Then let x = 3.|Go.")
  check("See No. 1.|Then see No. 2.|Read § 1.|Then read § 2.|Go.")
  check("It takes 230\nV.|It uses 60\nW.|Go.")
  check("See pages 1, 2.|Or 1, 3.|Go.")
  check("It began in\n2019.|It ended in\n2020.|That's all.")
  check("It was Henry\nIV.|He had plan b.|Go.")
}
