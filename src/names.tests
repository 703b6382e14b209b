import codec

// The claims compare blocks through digest_of, so they can't notice a fault in it.
test "a digest is the SHA-256 of the whole block" {
  expect codec.hex(digest_of("abc"))
    == "ba7816bf8f01cfea414140de5dae2223b00361a396177a9cb410ff61f20015ad"
  expect codec.hex(digest_of("a".repeat(1_000_000)))
    == "cdc76e5c9914fb9281a1c7e284d73e67f1809a48a497200e046d39ccc7112cd0"
}
