// The script: each person's greeting, and each scrap of evidence in its owner's words.
import ../rules/cast { Who }
import ../rules/evidence { Fact, Hunch, Rumour }

pub table greeting(who: Who) -> Str {
  :maud    => "Stand up straight, child."
  :okafor  => "You look peaky. Well, ask away."
  :plum    => "Ah, one of our lost sheep."
  :brace   => "Speak up! Report!"
  :thrale  => "I remember your long division."
  :dobbs   => "Now then, now then."
  :mistry  => "I never read the postcards, you know."
  :quill   => "Quickly, I've a leg at half past twelve."
  :crumb   => "Mind the flour."
  :haddock => "Don't stand downwind, dear."
  :posy    => "Buttonhole? No? Just a question, then."
  :tom     => "I knew you when you were a pram."
  :alfie   => "Wotcher!"
  :grimes  => "Best not shake hands."
  :lark    => "Oh! You made me lose count."
  :figaro  => "Who cuts your hair? No, don't tell me."
  :tubb    => "That collar wants boiling."
  :gudgeon => "I'm used to waiting, myself."
  :wren    => "Yes? I take eighty words a minute."
  :lomax   => "Can I interest you in a brush?"
}

pub table hunch_line(hunch: Hunch) -> Str {
  :nothing     => "I know nothing whatever about it."
  :tea_leaves  => "My tea leaves showed either a ruin or a duck."
  :magpie      => "I saw one magpie, and then possibly another."
  :bunions     => "My feet ache before a disaster, but also before rain."
  :brass       => "They polished the bank's doorknob today, which is a good sign."
  :geraniums   => "Someone has watered the bank's geraniums. One wouldn't, if it were failing."
  :whistling   => "The bank's porter was whistling this morning."
  :new_pens    => "The bank has just bought new pens, with new chains."
  :calendar    => "The bank sent me next year's calendar, so it expects to see it."
  :interest    => "They paid my interest last week, all fourpence."
  :cat         => "The bank's cat is still there, and cats know."
  :grandfather => "My grandfather banked here, and he trusted nobody."
  :pillars     => "Nothing with four pillars ever went broke."
  :cousin      => "My cousin does the bank's books, and has never been so bored."
  :vault       => "I was shown the vault once. You could hardly shut it."
  :auditor     => "The auditor lodges next door, and he sleeps like a baby."
  :flood       => "That bank opened on time in the great flood, by boat."
}

pub table scare_line(rumour: Rumour) -> Str {
  :suitcase     => "I saw the manager slip out at dawn with a heavy suitcase!"
  :sacks        => "I saw six full sacks go out of the bank's back door!"
  :bonfire      => "They were burning papers in the bank's yard last night!"
  :telegram     => "I saw the manager's telegram. It said ALL IS LOST!"
  :tape_measure => "A man was measuring the bank's windows, as they do for an auction!"
  :tears        => "I saw the head cashier weeping over the ledger!"
}

pub table explanation_line(rumour: Rumour) -> Str {
  :suitcase     => "The manager's suitcase? It's his bowls. I carried it to the green for him."
  :sacks        => "Those sacks? Potatoes. The manager grows them behind the strongroom."
  :bonfire      => "That bonfire? The manager's poems. I read one, and held the match."
  :telegram     => "ALL IS LOST? That was the cricket. I had the same from my brother."
  :tape_measure => "The man with the tape? My nephew. The bank is having new curtains."
  :tears        => "The cashier's tears? Raw onion. I make his sandwiches."
}

// As in "Posy's fright over the suitcase".
pub table subject(rumour: Rumour) -> Str {
  :suitcase     => "the suitcase"
  :sacks        => "the sacks"
  :bonfire      => "the bonfire"
  :telegram     => "the telegram"
  :tape_measure => "the tape measure"
  :tears        => "the cashier's tears"
}

// As in "Alfie knows about the suitcase".
pub fn topic(fact: Fact) -> Str {
  match fact {
    :late_bus => "the bus"
    :explanation(rumour) => subject(rumour)
  }
}

pub table truth(rumour: Rumour) -> Str {
  :suitcase     => "The suitcase held the manager's bowls"
  :sacks        => "The sacks were full of potatoes"
  :bonfire      => "The bonfire was the manager's poems"
  :telegram     => "The telegram was about the cricket"
  :tape_measure => "The tape measure was for new curtains"
  :tears        => "The cashier's tears were caused by an onion"
}
