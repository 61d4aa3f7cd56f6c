// What each person looks like, and where they stand when they aren't queuing.
import ../rules/cast { Who }
import ./point { Point, point }

pub type Hat =
  | bare
  | plumed
  | bowler
  | topper
  | cloche
  | cap
  | helmet
  | toque
  | boater
  | scarf
  | shovel
  | nurse

pub type Face = plain | moustache | beard | spectacles
pub type Dress = suit | skirt | apron | pinafore | collar

pub table Skin | color: Str {
  fair         | "#f6d3b5"
  ruddy        | "#eeb296"
  olive        | "#dcae7f"
  tan          | "#bd8558"
  dark         | "#8d5a3a"
}

pub data Look {
  coat: Str,
  dress: Dress,
  hat: Hat,
  felt: Str,
  hair: Str,
  skin: Skin,
  face: Face,
  girth: F64,
}

const black = "#3b3640"
const white = "#fffaf0"
const grey = "#d5d2cb"
const brown = "#6d4528"
const ginger = "#c4622d"
const straw = "#ecd283"

pub const clerk = look("#2f4468", :suit, :bare, black, ginger, :fair, :spectacles, 11.0)

fn look(
  coat: Str,
  dress: Dress,
  hat: Hat,
  felt: Str,
  hair: Str,
  skin: Skin,
  face: Face,
  girth: F64,
) -> Look {
  Look { coat, dress, hat, felt, hair, skin, face, girth }
}

pub table look_of(who: Who) -> Look {
  :maud    => look("#7b4a8c", :skirt, :plumed, "#5c3370", grey, :fair, :spectacles, 18.0)
  :okafor  => look("#6c7480", :suit, :bowler, black, black, :dark, :spectacles, 14.0)
  :plum    => look(black, :collar, :shovel, black, grey, :ruddy, :plain, 17.0)
  :brace   => look("#8a7a45", :suit, :bowler, brown, white, :ruddy, :moustache, 16.0)
  :thrale  => look("#3f6b62", :skirt, :cloche, "#2c4c46", grey, :fair, :spectacles, 11.0)
  :dobbs   => look("#2b3a5c", :suit, :helmet, "#2b3a5c", brown, :ruddy, :moustache, 16.0)
  :mistry  => look("#c8553d", :skirt, :bare, black, black, :tan, :spectacles, 13.0)
  :quill   => look("#5f8fc0", :pinafore, :nurse, white, black, :dark, :plain, 13.0)
  :crumb   => look("#d9b98a", :apron, :toque, white, brown, :ruddy, :plain, 18.0)
  :haddock => look("#4f7f94", :pinafore, :boater, straw, ginger, :ruddy, :plain, 16.0)
  :posy    => look("#e58fa0", :skirt, :boater, straw, brown, :olive, :plain, 11.0)
  :tom     => look("#7d6a55", :suit, :cap, "#5d6350", white, :fair, :beard, 12.0)
  :alfie   => look("#c9862f", :suit, :cap, "#7c4b32", black, :tan, :plain, 10.0)
  :grimes  => look("#4a4648", :suit, :topper, black, black, :olive, :beard, 12.0)
  :lark    => look("#e3b94f", :skirt, :cloche, "#b5382a", black, :fair, :plain, 11.0)
  :figaro  => look("#a8483f", :apron, :bare, black, black, :olive, :moustache, 13.0)
  :tubb    => look("#8fa66b", :pinafore, :scarf, "#c9574b", brown, :ruddy, :plain, 18.0)
  :gudgeon => look("#55703f", :suit, :cloche, "#b9a26b", ginger, :fair, :beard, 14.0)
  :wren    => look("#4c9a94", :skirt, :cloche, "#e9dcc0", brown, :tan, :plain, 11.0)
  :lomax   => look("#b0784a", :suit, :boater, straw, black, :fair, :moustache, 13.0)
}

pub table post_of(who: Who) -> Point {
  :haddock => point(176.0, 494.0)
  :dobbs   => point(272.0, 480.0)
  :thrale  => point(410.0, 478.0)
  :lomax   => point(566.0, 470.0)
  :mistry  => point(640.0, 484.0)
  :crumb   => point(740.0, 480.0)
  :posy    => point(826.0, 496.0)
  :tubb    => point(60.0, 600.0)
  :grimes  => point(232.0, 586.0)
  :maud    => point(342.0, 584.0)
  :plum    => point(690.0, 580.0)
  :okafor  => point(802.0, 582.0)
  :lark    => point(944.0, 604.0)
  :gudgeon => point(148.0, 630.0)
  :figaro  => point(286.0, 636.0)
  :quill   => point(414.0, 632.0)
  :alfie   => point(506.0, 634.0)
  :brace   => point(616.0, 632.0)
  :tom     => point(746.0, 636.0)
  :wren    => point(866.0, 636.0)
}
