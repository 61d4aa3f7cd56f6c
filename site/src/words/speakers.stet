// What the paper says of those who spoke up for the bank.
import ../rules/cast { Who }
import ../rules/credit { kept_out_by, swayed_by }
import ../rules/square { Square }
import ./phrases { names }

// One for each speaker, in the order in which they first spoke up.
pub fn sentences_on_speakers(square: Square) -> List<Text> {
  speakers = Set.of(square.speeches.map(speech => speech.who)).keys()
  speakers.map(speaker => sentence_on(square, speaker))
}

fn sentence_on(square: Square, speaker: Who) -> Text {
  swayed = swayed_by(square, speaker)
  kept_out = kept_out_by(square, speaker)
  effect = if not swayed.is_empty() {
    "which helped to move {names(swayed)}"
  } else if not kept_out.is_empty() {
    "which kept {names(kept_out)} out of the queue"
  } else {
    "but it moved nobody"
  }

  "{speaker.title} spoke up for the bank, {effect}."
}
