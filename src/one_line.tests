import unicode
import server/scenarios
import ./account { joined }
import ./main { play }
import ./scenes { add_task }

test "just Unicode's control characters and line separators are refused, apart from a tab" {
  for code in 0..0x11_0000 {
    c = Char.of(u32(code)) else continue
    is_control = unicode.category(c) is :control | :line_separator | :paragraph_separator
    expect is_one_line("a{c}") == (c == '\t' or not is_control)
  }
}

test "a title with a line break or a NUL is refused" with scenarios {
  play(() => {
    expect add_task(joined("Ann"), each("a\nb", "a\0b")) fails e and e.kind is :invalid
  })
}
