// The slips that the drawn tests make in a typist's copy of some lines or paragraphs.

pub type Typist = he | she

pub table Slip | typist: Typist | is_repeat: Bool {
  he_skips     | :he            | false
  she_skips    | :she           | false
  he_repeats   | :he            | true
  she_repeats  | :she           | true
}

// Skips or repeats the item at this position, in the copy of whoever makes the slip.
pub fn Slip.apply(self, at: Size, edit his: List<Text>, edit hers: List<Text>) {
  edit typed = if @typist is :he { his } else { hers }
  if @is_repeat { typed.insert(at, typed[at]) } else { _ = typed.remove(at) }
}
