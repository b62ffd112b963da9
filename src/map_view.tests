import ./log { square_to }
import ./scenes { haul_on, play }

test "each slope's arrow points the way that the plan says it falls" {
  var frame = Frame.new((2 * width, height))
  draw(edit frame, haul_on([">v<^", ".B.@"]))
  expect frame.text().starts_with("> v < ^ ")
}

test "arrows point along their headings, and a log is drawn across the one that it rolls along" {
  (east, south, expected) = each(
    (1, 0, "→┃"),
    (1, 1, "↘\u{2571}"),
    (0, 1, "↓━"),
    (-1, 1, "↙\u{2572}"),
    (-1, 0, "←┃"),
    (-1, -1, "↖\u{2571}"),
    (0, -1, "↑━"),
    (1, -1, "↗\u{2572}"),
  )

  [heading] = Heading.all.filter(each_one => each_one.dx == east and each_one.dy == south)
    else panic("one heading goes that way")
  expect "{arrow(heading)}{log_text(square_to(heading))}" == expected
}

fn has_paper(frame: Frame, text: Str, paper: u8) -> Bool {
  frame.runs().any(
    row => row.any(run => run.text.contains(text) and run.style.background == :numbered(paper))
  )
}

test "the sledge is black beside a red house, and the player is bright beside a dark cart" {
  var haul = haul_on(["@o#S", ".B.."]), frame = Frame.new((2 * width, height))
  draw(edit frame, haul)
  expect has_paper(frame, "▟▙", 16) and has_paper(frame, "▒▒", 88)
  expect has_paper(frame, "@", 51) and has_paper(frame, "Θ", 54)
  play(edit haul, "l ")
  draw(edit frame, haul)
  expect has_paper(frame, "@●", 231)
}
