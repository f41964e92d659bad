table LineEnding | characters: Str {
  unix           | "\n"
  windows        | "\r\n"
  old_mac        | "\r"
}

test "records and their line numbers don't depend on how each line was saved" (
  lines: List<(Bool, Bool, LineEnding)>,
) {
  var text = "", seen = List<Text>()
  for i, (has_mark, has_comment, ending) in lines {
    if has_mark { text.add("\u{feff}") }
    text.add("record {i}")
    if has_comment { text.add(" # a remark") }
    text.add(ending.characters)
  }

  each_record(text, fields => seen.push(fields.join("+")))
  expect seen == List.filled_by(lines.size, i => "record+{i}")

  var complaint = ""
  each_record("{text}wrong\n", fields => {
    if fields.size == 1 { fail Invalid { message: "wrong" } }
  }) catch e {
    complaint = e.message
  }

  expect complaint == "line {lines.size + 1}: wrong"
}
