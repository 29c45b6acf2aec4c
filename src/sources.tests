test "a character is ignored just if it's a format character" {
  for code in 0..0xf_0000 {
    c = Char.of(u32(code)) else continue
    if unicode.category(c) is :unassigned | :private_use | :other_letter
        and not unicode.is_default_ignorable(c) {
      continue
    }

    is_format = unicode.category(c) == :format
    expect (c, key_of("A{c}nn") == key_of("Ann")) == (c, is_format)
  }
}
