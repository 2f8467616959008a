// Makes tags for the tests and the scripts, as they'd be typed. The judge uses this too, so it
// mustn't import any of the server's code.
import random

// Counts from 0 in alphabetical order: AAA, AAC, AAG and so on.
pub fn nth_tag(number: Int, length: Int) -> Text {
  number.to_radix(4, length).replace("0", "A").replace("1", "C").replace("2", "G").replace("3", "T")
}

pub fn all_tags(length: Size) -> List<Text> {
  List.filled_by(4.pow(length), number => nth_tag(number, length))
}

// With fewer `letters` to choose from, more of the tags clash.
pub fn draw_tag(edit rng: random.Rng, length: Size, letters: Int = 4) -> Text {
  List.filled_by(length, _ => ["A", "C", "G", "T"][rng.below(letters)]).join("")
}
