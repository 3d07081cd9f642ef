import ./descriptions { invisible }

test "a word may have any character that isn't a control character or invisible" {
  for code in 0x80..=0x10ffff {
    char = Char.of(u32(code)) else continue
    is_refused = {
      _ = split_line("port a{char}")
      false
    } catch _ {
      true
    }

    expect is_refused == (char.is_unsafe_to_print() or invisible.contains("{char}"))
  }
}
