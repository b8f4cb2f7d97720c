// The part of a link that holds a level.
import bytes
import codec
import ../levels/level { Level }
import ./design { Design, has_true_par, is_made_from }

pub fn write(design: Design) -> Text {
  codec.base64_with(bytes.encode(design), codec.base64_url_safe)
}

pub fn read(text: Str) -> Design? {
  bytes.try_decode<Design>(try codec.from_base64_exact(text, codec.base64_url_safe))
}

// This is none if the text was cut short, can't be read or breaks a rule.
pub fn open(text: Str) -> Level? {
  claim if result is some(made) { has_true_par(made) }

  (try read(text)).to_level()
}

// A link opens exactly the level that was made. Nothing calls this, since it's here to be proved.
pub fn opens_what_was_made(design: Design) -> ProofOnly<Bool> {
  claim result

  text = write(design)
  (found, opened) = (read(text), open(text))
  proof_only(
    found == design and if opened is some(made) { is_made_from(made, design) } else { true }
  )
}
