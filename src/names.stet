// Names for new goats.

const names: List<Text> = """
  Agnes Alfie Barnaby Basil Beryl Biscuit Bruno Button Cecil Clover Crumpet Cuthbert Daphne Dennis
  Dolly Doris Duchess Edgar Edna Elsie Enid Ernest Fergus Fig Flossie Frank Gerald Gladys Gravy
  Gus Harold Hazel Hector Hilda Horace Ida Igor Iris Ivy Jasper Jemima Joan Juniper Keith Kipper
  Lavinia Leonard Lettice Lionel Mabel Marrow Maud Mildred Monty Muriel Ned Nettle Nigel Norma
  Nutmeg Olive Oswald Otto Parsnip Peggy Percy Pickle Pudding Queenie Quince Radish Ralph Rhubarb
  Rita Rupert Sybil Sidney Sprout Stanley Tabitha Thistle Toffee Trevor Turnip Una Ursula Vera
  Victor Violet Waffle Walter Wilbur Winnie Yvonne Zelda Ziggy
  """.words()
  .map(word => copy word)

// Returns a name that isn't taken. Once all the plain ones are, it ends in the goat's id.
pub fn pick(id: Size, is_taken: fn(Str) -> Bool) -> Text {
  // The stride keeps goats that arrive together from having names that begin alike.
  first = id * 37 % names.size
  for offset in 0..names.size {
    name = names[(first + offset) % names.size]
    if not is_taken(name) { return name }
  }

  "{names[first]}{id}"
}
