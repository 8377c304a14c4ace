fn is_suggested(a: Text, b: Text) -> Bool { near_matches([[a], [b]]) == [[0, 1]] }

test "full stops at the end and the shape of quotes are overlooked" {
  expect is_suggested("paris", each("paris.", "paris..."))
  expect is_suggested("it's", each("it’s", "it‘s.", "it's."))
  expect is_suggested(`"été"`, each("“été”", "„été“."))
}

test "nothing else is" {
  expect not is_suggested("paris", each("pariss", "paris!", "paris,", ".paris", "'paris'"))
  expect not is_suggested("15", "1.5") and not is_suggested("co2", "co₂")
  expect not is_suggested("its", "it’s") and not is_suggested("‘a’", "“a”")
}

test "all the piles that are alike make one suggestion, by any of a joined pile's wordings" {
  expect near_matches([["a"], ["b."], ["a."], ["b"], ["a.."], ["c"]]) == [[0, 2, 4], [1, 3]]
  expect near_matches([["a", "z"], ["z."]]) == [[0, 1]]
  expect near_matches([["a", "z"], ["a.", "z."]]) == [[0, 1]]
  expect near_matches([["a", "a."], ["b"]]).is_empty() and near_matches([]).is_empty()
}
