fn fragments(email: Str, room: Size) -> List<Text> {
  cut(email, room).map(span => email.bytes[span.start..span.end].utf8_lossy())
}

test "each span takes as many whole lines as fit" {
  expect fragments("ab\ncd\nef\n", 6) == ["ab\ncd\n", "ef\n"]
  expect fragments("ab\ncd\nef\n", 5) == ["ab\n", "cd\n", "ef\n"]
  expect fragments("ab\ncd", 5) == ["ab\ncd"]
}

test "a line that can't fit is refused" {
  expect cut("ab\ncdef\ng\n", 4) fails LineTooLong {}
  expect cut("a", 0) fails LineTooLong {}
}

test "an email is refused only if one of its lines is too long" (widths: List<u8>, room: u8) {
  email = widths.map(width => "x".repeat(width) + "\n").join("")
  if widths.all(width => width < room) {
    expect fragments(email, room).join("") == email
  } else {
    expect cut(email, room) fails LineTooLong {}
  }
}
