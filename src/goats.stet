// A goat, and how much it likes another.
import ./addresses { Address }
import ./firms { FirmName }

pub type Charm = beard | bell | bleat | curls | hat | horns | musk | spots

// The charms that a goat admires, starting with the one it admires most.
pub type Tastes = List<Charm> where it.size <= 3

// Ids count up, so the goat with the higher one is the younger.
pub type GoatId = Size

// The parish's goats are the ones that householders hire, and the dealer's are for sale. The farm's
// were sold while they were in a garden, and have yet to be led out.
pub type Owner = firm(FirmName) | parish | dealer | farm

// At home, each goat has a stall of its own and sees nobody.
pub type Place = home | garden(Address)

pub data Goat {
  id: GoatId,
  name: Text,
  owner: Owner,
  charms: List<Charm>,
  tastes: Tastes,
  place: Place = :home,

  // Who sold it to the farm. It's none for a goat that was sold before sellers were saved.
  seller: FirmName? = none,
}

// Whose own goat it is when a fee is worked out. The farm's still counts as its seller's.
pub fn Goat.counts_for(self) -> Owner {
  claim if @owner is not :farm { result == @owner }

  if @owner is :farm and @seller is some(firm) { :firm(firm) } else { @owner }
}

pub type Hearts = Int where 0 <= it <= 6

// Three hearts if `other` has this goat's first taste, two for its second, and one for its third.
pub fn Goat.hearts_for(self, other: Goat) -> Hearts {
  // A goat is indifferent to exactly those that have nothing it admires.
  claim (result == 0) == every charm in @tastes { not other.charms.has(charm) }

  claim result
    == (if @finds_taste(0, other) { 3 } else { 0 })
      + (if @finds_taste(1, other) { 2 } else { 0 })
      + (if @finds_taste(2, other) { 1 } else { 0 })

  @hearts_at(0, other) + @hearts_at(1, other) + @hearts_at(2, other)
}

spec fn Goat.finds_taste(self, rank: Int, other: Goat) -> Bool {
  @tastes.get(rank) is some(charm) and other.charms.has(charm)
}

fn Goat.hearts_at(self, rank: Size, other: Goat) -> Int {
  if rank < @tastes.size and other.charms.has(@tastes[rank]) { 3 - rank } else { 0 }
}

// Whether this goat would rather follow `one` than `other`. A tie goes to the younger, so that no
// goat is ever beyond being outcharmed.
pub fn Goat.prefers(self, one: Goat, other: Goat) -> Bool {
  one_hearts = @hearts_for(one)
  other_hearts = @hearts_for(other)
  one_hearts > other_hearts or (one_hearts == other_hearts and one.id > other.id)
}

// The dealer charges for charm, and for being hard to charm.
pub fn Goat.price(self) -> Size { 10 * @charms.size + 15 * (3 - @tastes.size) }

pub fn Goat.resale_price(self) -> Size { @price() / 2 }
