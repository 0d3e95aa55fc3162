// Tells one series of steps from another, without keeping their words.
import sha256

// Stands for the words of a machine's steps, from its first through some later one. These are
// saved, so a change to how they're made would shut every pattern out of its machine.
pub data Fingerprint { digest: [u8; 32] }

pub const of_no_steps = Fingerprint { digest: [0; 32] }

// The wording is the next step's words, without its AT, and with one space between them.
pub fn Fingerprint.then(self, wording: Str) -> Fingerprint {
  var hash = sha256.Sha256.new()
  hash.add(@digest)
  hash.add(wording)
  Fingerprint { digest: hash.digest() }
}
