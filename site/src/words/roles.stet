// How the clerk sums someone up, once their scrap is known.
import ../rules/cast { Who }
import ../rules/evidence { Scrap }
import ../rules/morning { Morning }
import ../rules/notebook { note_on }

pub table Role | label: Str      | color: Literal {
  stranger     | "Not asked yet" | "#fbf3de"
  passenger    | "Wants the bus" | "#b5dcc0"
  frightened   | "Had a fright"  | "#f4a999"
  witness      | "Knows better"  | "#f6d271"
  copier       | "Only copies"   | "#c3d3ea"
}

pub table role_for(scrap: Scrap) -> Role {
  :ticket         => :passenger
  :scare(_)       => :frightened
  :explanation(_) => :witness
  :hunch(_)       => :copier
}

pub fn known_role(morning: Morning, who: Who) -> Role {
  note = note_on(morning, who) else return :stranger
  role_for(note.grounds.scrap)
}
