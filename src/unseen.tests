test "letters, accents, symbols, plain spaces and tabs stay as they are" {
  text = each(
    "a b\tc\n",
    "Việt Nam",
    "Co\u{302}te",
    "대한민국",
    "မြန်မာ",
    "भारत",
    "ایران",
    "日本",
    "“€5” 🏐",
  )
  expect spell_out(text) == text
}

expect spell_out("\r\x0b\x0c\u{85}\u{2028}") == "<U+000D><U+000B><U+000C><U+0085><U+2028>"
expect spell_out("\u{e000}\u{10ffff}") == "<U+E000><U+10FFFF>"
