import ./synonyms

fn terms_of(text: Str, listed: Str = "") -> List<Term> {
  known = synonyms.read(listed)
  Kinds.new(known, []).terms(known.meanings_of(words.split(text)))
}

fn points_for(lost: Str, found: Str, listed: Str = "") -> Int {
  points(terms_of(lost, listed), terms_of(found, listed))
}

test "order, fillers and repeats make no difference" {
  expect points_for("my black wallet with the keys", "key, key, wallet (black)") == 60
  expect points_for("the", "the") == 0
}

test "a thing weighs twice as much as a color or a detail" {
  expect points_for("black leather wallet", "wallet") == 40
  expect points_for("black wallet", "black umbrella") == 20
}

test "clashing colors halve the points" {
  expect points_for("black umbrella", "red umbrella") == 20
  expect points_for("black umbrella", "umbrella") == 48
  expect points_for("black umbrella", "red and black umbrella") == 51
}

test "only a shared thing makes two descriptions alike" {
  expect share_a_thing(terms_of("red gloves"), terms_of("blue glove"))
  expect not share_a_thing(terms_of("pair of black leather gloves"), terms_of("black leather pair"))
}

test "a color's synonym is a color" {
  listed = each("red, crimson", "crimson, red")
  expect points_for("crimson scarf", "red scarf", listed) == 60
  expect points_for("crimson scarf", "blue scarf", listed) == 20
}

test "a filler counts once the clerk lists it" {
  expect points_for("set", "kit", each("set, kit", "kit, set")) == 60
}

test "a word that can name a thing isn't just a detail" {
  name = each("shorts", "canvas", "rubber", "light")
  expect share_a_thing(terms_of("blue {name}"), terms_of(name))
}

// What turns up at an office, with the near misses that a looser plural rule would join.
const belongings = """
  abacus airpods album anorak apron atlas axe backpack badge bag ball bangle banjo base basket
  bass bat battery bear belt beret bib bicycle bike binder binoculars blanket blazer blouse board
  bonnet book boot bottle bow bowl box bracelet braces brief briefcase brooch brush buggy bus
  cable camera can cane canvas cap cape car card cardigan case cash cask cast cat cd chain chair
  chaise charger charm chess clip clock cloth clothes clutch coat coin comb compass cord corset
  cross crutch cup cushion dentures diary dice disc dish doll dose dress drill drone drum earbud
  earring fan file flag flask fleece flute fob folder fuse game gas glass glasses glove goggles
  goose gown gps guitar handbag harness hat headphones helmet hood hoodie horse hose house id
  inhaler ipad iphone jacket jar jeans jersey journal jumper key keyboard kindle kit kite knife
  lace lamp lanyard laptop lead leash lens license lighter lock locket luggage map mask mat mate
  mattress medal mitt mitten mouse mousse mug necklace note notebook pad pan pants pass passport
  pen pencil pendant permit phone photo pie pill pin pine pipe plan plane plate pole pouch pram
  purse quiche racket radio remote ring robe rose rucksack sandal sash satchel scarf scooter shawl
  shirt shoe shorts skate ski skirt sky sock stick stroller suit suitcase suite sunglasses sweater
  tablet tag tap tape teddy tent thermos ticket tie tin torch tote towel toy trolley trousers tub
  tuba tube tv umbrella vase vest violin visa vise wallet watch wig wine wrench
  """

test "no two common belongings are taken for the same thing" {
  names = belongings.words().list()
  terms = names.map(name => terms_of(name))
  for at, name in names {
    expect (name, terms[at].map(term => term.kind)) == (name, [Kind.thing])
    for earlier in 0..at { expect things_clash(terms[at], terms[earlier]) }
  }
}
