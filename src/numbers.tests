// These go by a sentence's anchors, since that's how its numbers reach the alignment.
import ./evidence { Anchor, anchors }

fn share_a_number(ours: Str, theirs: Str) -> Bool {
  anchors(ours).intersection(anchors(theirs)).any(anchor => anchor is :number(_))
}

// A number as it's written, and what it means.
data Written { text: Text, value: Int }

// The pairs that share a number though their values differ, or share none though they're equal.
fn misjudged(all: [Written]) -> List<Text> {
  all.flat_map(ours => {
    all
      .filter(theirs => share_a_number(ours.text, theirs.text) != (ours.value == theirs.value))
      .map(theirs => "{ours.text} and {theirs.text}")
  })
}

// The ways to write a time on the 24-hour clock.
fn times(hour: Int, minutes: Str) -> List<Text> {
  [
    "{hour}:{minutes}",
    "{hour.zero_pad(2)}.{minutes}",
    "{hour}:{minutes}:00",
    "{hour} h {minutes}",
    "{hour}h{minutes}",
    "{hour}時{minutes.trim_prefix("0")}分",
  ]
}

test "a number is the same however it's spelled" {
  expect anchors(each("1,200.50", "1.200,50", "1\u{202f}200,50", "1'200.50", "1200.50", "١٢٠٠٫٥٠"))
    == Set.of([Anchor.number("1200"), :number("50")])
  expect anchors("on 03/12/2020") == anchors("am 12.3.2020")
  expect anchors("1, 200") == anchors("1 and 200")
  expect anchors("in 2020 300 came") == anchors("2020 kamen 300")
}

test "round amounts, and those below 1, are the same just if their values are" {
  var all = List<Written>()  // The values are in thousandths.
  for whole in [0, 1, 5, 8, 12, 30, 50, 500, 1500, 2000] {
    for end in ["", ".0", ",00", ".00", "٫٠٠", " € 00", ".–"] {
      all.push(Written { text: "{whole.with_commas()}{end}", value: whole * 1000 })
    }
  }

  for (digits, value) in [("5", 500), ("05", 50), ("005", 5), ("8", 800), ("12", 120)] {
    for start in ["0.", "0,", "0·", "٠٫", ".", "take .", "p=.", "$."] {
      for end in ["", "0", "00"] { all.push(Written { text: "{start}{digits}{end}", value }) }
    }
  }

  expect misjudged(all).first_items(3) == []
}

test "times are the same just if they are, where all that they could share is zeros" {
  var all = List<Written>()
  for hour in 0..24 {
    for text in times(hour, "00") + ["{hour}", "{hour} Uhr 00"] {
      all.push(Written { text, value: hour * 60 })
    }
  }

  for value in [30, 45, 50] {
    for text in times(0, "{value}") { all.push(Written { text, value }) }
  }

  expect misjudged(all).first_items(3) == []
}

test "a full hour with am or pm is that hour on either clock, and no other" {
  hour = each(0..24)
  shown = if hour % 12 == 0 { 12 } else { hour % 12 }
  half = if hour < 12 { "a" } else { "p" }
  time = "{shown}{each(":00", ".00", ":00:00")}"
    + each(" {half}m", "{half}m", " {half}.m.", " {half}. m.", " {half.upper_ascii()}M")
  hours = List.filled_by(25, other => other)
  expect hours.filter(other => share_a_number(time, "{other}:00"))
    == hours.filter(other => other == shown or other % 24 == hour)
}

test "a fraction is found among other numbers, and a 0 by itself is a number" {
  expect anchors(each("0.5–0.8", "0,50/0,80", "from .5 to .8", "0.5x0.8"))
    == Set.of([Anchor.number("0.5"), :number("0.8")])
  expect anchors(each("0 to 40", "0 – 40", "0, 40")) == Set.of([Anchor.number("0"), :number("40")])
  expect anchors(each("no.5", "...5", "(see).5", "0:05", "00.05")) == anchors("5")
  expect not share_a_number("0.000 001", "0,000 002")
}

test "zeros aren't shared, whatever joins them to the rest of a number" {
  end = each("-0", "'0", "/0", " : 00", "<1/>000", " ч. 00")
  expect not share_a_number("7{end}", "23{end}")
}

test "pm belongs to the time before it, and only to its hour" {
  expect anchors(each("7:05-9:05 pm", "7:05–9:05<1/>P.M.", "7.05 to 9:05:00 pm"))
      .filter(anchor => anchor is :number(_))
    == anchors("7, 9, 5, 21")
}

test "the rule for numbers has its limits" {
  expect share_a_number("12.50", each("12,80", "30,50")) and share_a_number("1.5", "2,05")
  expect not share_a_number("0.30", "0:30") and not share_a_number("7 pm", "19:00")
}
