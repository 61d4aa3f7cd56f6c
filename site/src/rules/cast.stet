// The people of Little Dithering. They are the same every morning, though what they know isn't.

// How much it counts with the others to see this person standing in the queue.
pub type Respect = Int where 1 <= it <= 4

// Someone who is wary takes an official reassurance as a reason to worry.
pub table Who | title: Str      | trade: Str             | respect: Respect | is_wary: Bool {
  maud        | "Aunt Maud"     | "everybody's aunt"     | 4                | true
  okafor      | "Dr Okafor"     | "physician"            | 3                | false
  plum        | "Canon Plum"    | "vicar"                | 3                | false
  brace       | "Colonel Brace" | "retired"              | 2                | true
  thrale      | "Miss Thrale"   | "headmistress"         | 2                | true
  dobbs       | "PC Dobbs"      | "constable"            | 2                | false
  mistry      | "Mrs Mistry"    | "postmistress"         | 2                | false
  quill       | "Nurse Quill"   | "district nurse"       | 2                | false
  crumb       | "Mr Crumb"      | "baker"                | 1                | false
  haddock     | "Mrs Haddock"   | "fishmonger"           | 1                | true
  posy        | "Posy"          | "flower seller"        | 1                | false
  tom         | "Old Tom"       | "oldest inhabitant"    | 1                | true
  alfie       | "Alfie"         | "paper boy"            | 1                | false
  grimes      | "Mr Grimes"     | "chimney sweep"        | 1                | true
  lark        | "Miss Lark"     | "piano teacher"        | 1                | false
  figaro      | "Mr Figaro"     | "barber"               | 1                | true
  tubb        | "Mrs Tubb"      | "laundress"            | 1                | true
  gudgeon     | "Mr Gudgeon"    | "angler"               | 1                | false
  wren        | "Miss Wren"     | "typist"               | 1                | false
  lomax       | "Mr Lomax"      | "traveller in brushes" | 1                | true
}
