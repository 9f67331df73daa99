// Names for new goats.

// Saved goats were named from this list, so a change to it could hand out a name again.
const names: List<Text> = """
  Agnes Alfie Barnaby Basil Beryl Biscuit Bruno Button Cecil Clover Crumpet Cuthbert Daphne Dennis
  Dolly Doris Duchess Edgar Edna Elsie Enid Ernest Fergus Fig Flossie Frank Gerald Gladys Gravy
  Gus Harold Hazel Hector Hilda Horace Ida Igor Iris Ivy Jasper Jemima Joan Juniper Keith Kipper
  Lavinia Leonard Lettice Lionel Mabel Marrow Maud Mildred Monty Muriel Ned Nettle Nigel Norma
  Nutmeg Olive Oswald Otto Parsnip Peggy Percy Pickle Pudding Queenie Quince Radish Ralph Rhubarb
  Rita Rupert Sybil Sidney Sprout Stanley Tabitha Thistle Toffee Trevor Turnip Una Ursula Vera
  Victor Violet Waffle Walter Wilbur Winnie Yvonne Zelda Ziggy
  """.words()
  .map(word => copy word)

// Returns a name that no other id gets. Players know a goat only by its name, so one that passed
// to another goat could have them buy the wrong one.
pub fn for_id(id: Size) -> Text {
  // The stride keeps goats that arrive together from having names that begin alike. It has no
  // factor in common with the size of the list, so each plain name comes up once.
  plain = names[id * 37 % names.size]
  if id <= names.size { plain } else { "{plain}{id}" }
}
