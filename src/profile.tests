import ./fixtures { ana }

test "a profile's JSON survives a trip through its block" {
  block = json.decode_strict<Profile>(ana).into_block()
  expect json.encode(try Profile.from_block(block)) == ana
}

test "a block has the jobs, then the certificates, then the profile" {
  block = json.decode_strict<Profile>(ana).into_block()
  expect (try block.find_bytes("Petrel")) < (try block.find_bytes("ENG1"))
  expect (try block.find_bytes("ENG1")) < (try block.find_bytes("Ana Ruiz"))
}

test "part of a block isn't a profile" {
  block = json.decode_strict<Profile>(ana).into_block()
  for size in 0..block.size { expect Profile.from_block(block[..size]) is none }
}

test "a blank or unprintable label is refused" {
  bad = ana.replace("Palma", each("", " ", `\u00a0`, `a\nb`))
  expect json.decode_strict<Profile>(bad) fails json.Error { path: "port", .. }
}
