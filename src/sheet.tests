import /test/keys { down, end_key, left, page_down, right, up }

// Draws a sheet of 20 by 20 after these keys, and returns its lines and the cell under the cursor.
fn after_keys(keys: Str, size: (Int, Int) = (32, 5)) -> (List<Text>, Text) {
  sheet = Sheet {
    head: [Line { label: Run { text: "Head" } }],
    body: List.filled_by(20, at => Line {
      label: Run { text: "L{at}" },
      remarks: [Run { text: "ok" }],
    }),
    foot: [Line { label: Run { text: "Foot" } }],
    columns: 20,
    cell_width: 6,
  }

  var session = ui.Session.new(size), row: Size = 0, column: Size = 0
  session.send_keys(keys)
  frame = session.render((edit provider) => with ui.View = edit provider {
    show(sheet, edit row, edit column, (line, at) => {
      Run { text: if line is :body(number) { "{number},{at}" } else { "c{at}" } }
    })
  })

  (frame.text().lines().map(line => copy line.trim_end()), ui.highlighted_text(frame).trim())
}

test "the labels, remarks, head and foot stay while the cells scroll" {
  (lines, selected) = after_keys("{page_down}{right.repeat(5)}")
  expect selected == "10,5"
  expect lines.join("\n") == """
    Head‹  c3    c4    c5    c6  ›
    L9  ↑ 9,3   9,4   9,5   9,6   ok
    L10   10,3  10,4  10,5  10,6  ok
    L11 ↓ 11,3  11,4  11,5  11,6  ok
    Foot   c3    c4    c5    c6
    """
}

test "the cursor stops at the edges" {
  expect after_keys("{up}{left}").1 == "0,0"
  expect after_keys("{page_down}{page_down}{down}{end_key}{right}").1 == "19,19"
}

test "it can be drawn at any size" (columns: u8, rows: u8) {
  expect after_keys(end_key, (Int(columns), Int(rows))).0.size <= rows
}
