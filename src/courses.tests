test "a code has one spelling" {
  typed = each("MATH101", "math 101", " Math-101\t", "MATH\u{a0}101")
  expect Code.read(typed)?.spelling == "MATH101"
}

test "a code can't be blank, long or unprintable" {
  expect Code.read(each("", " - ", "A\u{0}B", "A".repeat(31))) is none
}

test "a stored code reads back as itself" (typed: Text) {
  if Code.read(typed) is some(code) { expect Code.read("{code}") == code }
}

test "a college has one spelling" {
  typed = each("École du Nord", " ÉCOLE  DU\tNORD ", "e\u{301}cole du nord")
  expect College.read(typed)?.spelling == "ÉCOLE DU NORD"
}

test "a stored college reads back as itself" (typed: Text) {
  if College.read(typed) is some(college) { expect College.read("{college}") == college }
}

// Every character that has this Unicode property.
fn having(property: Str) -> List<Char> {
  ranges = unicode.property_ranges(property) else panic("that's a property")
  var all = List<Char>()
  for at in 0..ranges.size by 2 {
    for n in ranges[at]..=ranges[at + 1] { all.push(Char.of(u32(n)) else continue) }
  }

  all
}

fn is_same_name(a: Str, b: Str) -> Bool {
  Code.read(a) is some(code)
    and Code.read(b) == code
    and College.read(a) is some(college)
    and College.read(b) == college
}

test "no invisible character makes another name, wherever it is" {
  for c in having("Default_Ignorable_Code_Point") {
    expect is_same_name("É 1", "{c}E{c}\u{301} {c} 1 {c}")
  }
}

test "no kind of space, hyphen or apostrophe makes another name" {
  for c in having("White_Space") { expect is_same_name("A 1", "A{c}1") }
  for c in having("Dash_Punctuation") + ['−'] { expect is_same_name("A-1", "A{c}1") }
  for c in "‘’ʻʼ".chars { expect is_same_name("A'1", "A{c}1") }
}

test "no letter's case makes another name" {
  for c in having("Cased_Letter") {
    expect is_same_name("{c}", unicode.lower("{c}")) and is_same_name("{c}", unicode.upper("{c}"))
  }
}

fn spelled(college: Str) -> Text { College.read(college)?.spelling else panic("that's a name") }

// The marks that Greek and Latin letters are taken apart into, less the one that's a letter itself.
fn accents() -> List<Char> {
  List
    .filled_by(0x70, n => 0x300 + n)
    .filter_map(n => Char.of(u32(n)))
    .filter(c => not unicode.is_default_ignorable(c) and not unicode.upper("{c}").contains("Ι"))
}

test "each kind of I is one letter in a college's name, whatever other accent it has" {
  letter = each("İ", "I", "ı", "i", "i\u{307}", "I\u{200b}\u{307}")
  expect spelled("{letter}zm{letter}r") == "IZMIR"
  for accent in accents().filter(c => c != '\u{307}') {
    expect spelled("{letter}{accent}") == unicode.nfc("I{accent}")
  }
}

test "no accent on a Greek letter counts in a college's name, or is shown" {
  for c in having("Letter").filter(c => unicode.script(c) == :greek) {
    // An iota that's written under a letter is a letter itself, and follows it in capitals.
    parts = unicode.nfd("{c}").char_list().filter(part => not accents().has(part))
    plain = spelled(parts.map(part => "{part}").join(""))
    expect spelled("{c}") == plain and unicode.nfd(plain) == plain
  }

  for accent in accents() { expect spelled("α{accent}ι\u{308}{accent}") == "ΑΙ" }
}

test "every other accent counts, and a code keeps them all" {
  for accent in accents() {
    for letter in "EZЖ1".chars {
      expect spelled("Αi{letter}{accent}") != spelled("Αi{letter}")
    }
  }

  expect Code.read("İή1")?.spelling == "İΉ1"
}
