import unicode

fn value(kind: Type, written: Str) -> Value {
  Value.parse(kind, written) else panic("the test's value doesn't fit its type")
}

fn order(kind: Type, a: Str, b: Str) -> Comparison? { value(kind, a).compare(value(kind, b)) }

test order {
  :number, "9", "10"                                     => :less
  :number, "1.50", "15e-1"                               => :equal
  :number, "-0", "0"                                     => :equal
  :number, "9007199254740993", "9007199254740992"        => :greater
  :time, "2026-03-01T10:00:00+02:00", "2026-03-01T09:00:00Z" => :less
  :time, "2026-03-01", "2026-03-01 00:00:00"             => :equal
  :time, "2026-03-01T00:00:00.000000001Z", "2026-03-01"  => :greater
  :time, "9999-12-31", "1969-01-01"                      => :greater
  :time, "2026-03-01T10:00", "2026-03-01T10:00:00Z"      => :equal
  :time, "2026-03-01T10:00Z", "2026-03-01T10:00:01Z"     => :less
  :time, "2026-03-01T10:00+01:00", "2026-03-01 09:00:00" => :equal
  :time, "20260301T100000Z", "2026-03-01T10:00:00Z"      => :equal
  :time, "1969-12-31T23:59:58,001002003", "1969-12-31T23:59:58.001002003Z" => :equal
  :time, "2026-03-01T10:00+01:00[Europe/Paris]", "2026-03-01T09:00:00Z" => :equal
  :boolean, "false", "true"                              => :less
  :code, "Z", "a"                                        => :less
  :text, "apple", "apple"                                => :equal
  :text, "apple", "pear"                                 => none
}

fn texts_may_equal(a: Str, b: Str) -> Bool { value(:text, a).may_equal(value(:text, b)) }

test texts_may_equal {
  "Café", "cafe "     => true
  "O'Neil", "oneil"   => true
  "Straße", "STRASSE" => true
  "€", "£"            => false
  "apple", "apples"   => false
  "東京", "京都"      => false
}

fn is_spacing_or_punctuation(char: Char) -> Bool {
  label = unicode.category(char).label
  label.starts_with("P") or label.starts_with("Z") or unicode.is_default_ignorable(char)
}

test "in any script, case, spaces and punctuation may be ignored, and a capital letter may not" {
  for code in 0..0x2_0000 {
    char = Char.of(u32(code)) else continue
    written = "a{char}b"
    expect texts_may_equal(written, unicode.lower(written))
    expect texts_may_equal(written, unicode.upper(written))
    if is_spacing_or_punctuation(char) {
      expect texts_may_equal(written, "ab")
    } else if unicode.is_upper(char) {
      expect not texts_may_equal(written, "ab")
    }
  }
}

expect value(:number, "-0.00").is_zero_or_false() and value(:boolean, "false").is_zero_or_false()
expect not value(:boolean, "true").is_zero_or_false()

expect Value.parse(:number, "12 kg") is none
expect Value.parse(:time, "2026-02-30") is none
expect Value.parse(:boolean, "yes") is none

test "numbers compare by value" (a: Int, b: Int) {
  expect (order(:number, "{a}", "{b}.0") == :less) == (a < b)
  expect value(:number, "{a}").may_equal(value(:number, "{b}.0")) == (a == b)
}
