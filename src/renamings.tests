fn problem(values: [Text]) -> Text {
  _ = read(values) catch bad { return bad.problem }
  "none"
}

test "a renaming is split at its first =, and its names are trimmed" {
  renamings = read([" Acme AG\u{a0}=\tAcme ", "Emc=E=mc", "Bolt, Inc.=Acme", "Acme AG=Acme"])
  expect renamings.new_names
    == Map.of_pairs([("Acme AG", "Acme"), ("Emc", "E=mc"), ("Bolt, Inc.", "Acme")])
}

test "only the very name is renamed" {
  renamings = read(["Acme AG=Acme", "ACME=Acme"])
  expect renamings.name_for("Acme AG") == "Acme" and renamings.name_for("ACME") == "Acme"
  other = each("Acme", "acme ag", "Acme  AG", "Acme AG Berlin")
  expect renamings.name_for(other) == other
  expect renamings.name_for(none) is none
}

test "a renaming needs two names" {
  expect problem(["A=B", "Acme"]) == `"Acme" has no =`
  expect problem([""]) == `"" has no =`
  value = each("=", "A=", "=B", " =B", "A=\u{a0}", "==B")
  expect problem([value]) == "\"{value}\" has a blank name"
}

test "renamings that contradict each other or form a chain are refused, in any order" {
  expect problem(["A=B", "C=B", " A =D"]) == `"A" can't be both "B" and "D"`
  expect problem(["A=B", "B=C"]) == `"B" is both an OLD and a NEW`
  expect problem(["B =C", "A= B"]) == `"B" is both an OLD and a NEW`
  expect problem(["A=B", "B=A"]) == `"B" is both an OLD and a NEW`
  expect problem(["A=A"]) == `"A" is both an OLD and a NEW`
}
