// Text that nobody may see yet. `Veiled.text` is the only way to read it, and the claims in
// main.stet say who may call that.

pub type Veiled { secret: Text }

// It's saved as bytes, and so as base64, so that a glance at the file gives nothing away.
pub Veiled is StandIn {
  fn stand_in(self) -> List<u8> { copy @text().bytes }

  fn from_stand_in(take bytes: List<u8>) -> Veiled? { Veiled(try bytes.utf8()) }
}

pub fn Veiled.new(text: Str) -> Veiled { Veiled { secret: text } }

pub fn Veiled.text(self) -> Str { @secret }

pub spec fn Veiled.contents(self) -> [u8] { @secret.bytes }
