// The first morning is written by hand, so that it teaches the game.
//
// Posy saw the suitcase and Alfie carried it. The aunt is only there because Posy is, and nearly
// everyone else is only there because of the aunt.
import ./cast { Who }
import ./morning { Setup }
import ./square { Part }

const parts: List<(Who, Part)> = [
  (:wren, Part { scrap: :ticket }),
  (:lomax, Part { scrap: :ticket, arrives_at: 3 }),
  (:posy, Part { scrap: :scare(:suitcase), arrives_at: 8 }),
  (:alfie, Part { scrap: :explanation(:suitcase), can_see: [:maud] }),
  (:maud, Part { scrap: :hunch(:geraniums), can_see: [:wren, :posy] }),
  (:crumb, Part { scrap: :hunch(:interest), can_see: [:maud] }),
  (:tubb, Part { scrap: :hunch(:tea_leaves), can_see: [:posy], arrives_at: 14 }),
  (:plum, Part { scrap: :hunch(:vault), can_see: [:maud], arrives_at: 17 }),
  (:haddock, Part { scrap: :hunch(:brass), can_see: [:crumb, :tubb] }),
  (:lark, Part { scrap: :hunch(:cat), can_see: [:plum] }),
  (:brace, Part { scrap: :hunch(:grandfather), can_see: [:plum, :crumb], arrives_at: 24 }),
  (:tom, Part { scrap: :hunch(:whistling), can_see: [:brace] }),
]

pub fn setup() -> Setup {
  Setup { parts: Map.of(parts, entry => entry), turns: 5, till: 3 }
}
