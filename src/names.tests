expect without_marks("áéíóúüñ_ÁÉÍÓÚÜÑ") == "aeiouun_AEIOUUN"
expect without_marks("Arc_lamp_2") == "Arc_lamp_2"

test "a name can hold these characters, and no others in all of Unicode" {
  var allowed = ""
  for code in 0..=0x10ffff {
    if Char.of(u32(code)) is some(c) and is_name_char(c) { allowed.push_char(c) }
  }

  expect allowed == "0123456789ABCDEFGHIJKLMNOPQRSTUVWXYZ_abcdefghijklmnopqrstuvwxyzÁÉÍÑÓÚÜáéíñóúü"
}
