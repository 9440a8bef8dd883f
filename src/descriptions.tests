import ./synonyms

fn terms_of(text: Str, listed: Str = "") -> List<Term> {
  known = synonyms.read(listed)
  Kinds.new(known).terms(known.meanings_of(words.split(text)))
}

fn points_for(lost: Str, found: Str, listed: Str = "") -> Int {
  points(terms_of(lost, listed), terms_of(found, listed))
}

test "order, fillers and repeats make no difference" {
  expect points_for("my black wallet with the keys", "key, key, wallet (black)") == 60
  expect points_for("the", "the") == 0
}

test "a thing weighs twice as much as a color or a detail" {
  expect points_for("black leather wallet", "wallet") == 40
  expect points_for("black wallet", "black umbrella") == 20
}

test "clashing colors halve the points" {
  expect points_for("black umbrella", "red umbrella") == 20
  expect points_for("black umbrella", "umbrella") == 48
  expect points_for("black umbrella", "red and black umbrella") == 51
}

test "only a shared thing makes two descriptions alike" {
  expect share_a_thing(terms_of("red gloves"), terms_of("blue glove"))
  expect not share_a_thing(terms_of("pair of black leather gloves"), terms_of("black leather pair"))
}

test "a color's synonym is a color" {
  listed = each("red, crimson", "crimson, red")
  expect points_for("crimson scarf", "red scarf", listed) == 60
  expect points_for("crimson scarf", "blue scarf", listed) == 20
}

test "a filler counts once the clerk lists it" {
  expect points_for("set", "kit", each("set, kit", "kit, set")) == 60
}

test "a word that can name a thing isn't just a detail" {
  name = each("shorts", "canvas", "rubber", "light")
  expect share_a_thing(terms_of("blue {name}"), terms_of(name))
}
