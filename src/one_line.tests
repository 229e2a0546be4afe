// A title, a note, a reason or a name is one line, with no control characters apart from tabs.
import server/scenarios
import ./account { joined }
import ./main { play }
import ./scenes { add_task }

with scenarios

test "a title with a line break or a NUL is refused" {
  play(() => {
    expect add_task(joined("Ann"), each("a\nb", "a\0b")) fails e and e.kind is :invalid
  })
}
