// Content is named by its SHA-256, which the protocol writes in hex.
must only panic explicitly

import codec
import sha256

pub type Fingerprint = [u8; 32]

pub fn of(content: [u8]) -> Fingerprint {
  claim names(result, content)

  sha256.sha256(content)
}

pub spec fn names(name: Fingerprint, content: [u8]) -> Bool { name == sha256.sha256_of(content) }

pub fn to_hex(value: Fingerprint) -> Text { codec.hex(value) }

pub fn parse(text: Str) -> Fingerprint? {
  digits = try codec.from_hex(text)
  if digits.size != 32 { return none }
  var value: Fingerprint = [0; 32]
  for i in 0..32 { value[i] = digits[i] }
  value
}

expect to_hex(of("abc")) == "ba7816bf8f01cfea414140de5dae2223b00361a396177a9cb410ff61f20015ad"
expect parse(to_hex(of("abc"))) == of("abc")
expect parse("ba78") is none
