// The reasons that a command is turned down. A refused command changes nothing.
import ./addresses { Address }
import ./words

pub type Refusal =
  | unknown_command
  | last_typo
  | usage(form: Text)
  | bad_firm_name
  | name_taken
  | village_full
  | founding_too_fast
  | wrong_key
  | try_later
  | no_firm
  | no_such_garden
  | no_such_goat
  | not_yours(goat: Text)
  | not_at_home(goat: Text)
  | named_twice(goat: Text)
  | no_goats_wanted(Address)
  | garden_full
  | little_room(goats: Size)
  | no_removal(Address)
  | not_in_garden(goat: Text)
  | wrong_number_behind
  | none_in_front
  | had_hurdle
  | not_for_sale(goat: Text)
  | too_dear(price: Size, coins: Size)
  | yard_full
  | last_goat

pub fn Refusal.explain(self) -> Text {
  match self {
    :unknown_command => "that isn't a command. Type help for the list."
    :last_typo => "that isn't a command. Goodbye."
    :usage(form) => "write it as: {form}"
    :bad_firm_name => "a firm's name is 2 to 16 letters, digits or hyphens."
    :name_taken => "there's already a firm of that name."
    :village_full => "the village has no room for another firm."
    :founding_too_fast => "too many firms have been founded from your address. Try later."
    :wrong_key => "that isn't the key to such a firm."
    :try_later => "too many wrong keys have come from your address. Try later."
    :no_firm => "you need a firm for that. Type found NAME, or enter NAME KEY."
    :no_such_garden => "the gardens are {Address.all.map(address => address.name).join(", ")}."
    :no_such_goat => "no goat in the village answers to that name."
    :not_yours(goat) => "{goat} isn't yours."
    :not_at_home(goat) => "{goat} is out in a garden."
    :named_twice(goat) => "there's only one {goat}."
    :no_goats_wanted(address) => "{address.householder} has no work for goats just now."
    :garden_full => "that garden has no room for more goats."
    :little_room(goats) =>
      "that garden has room for only {goats.with_noun("more goat", "more goats")}."
    :no_removal(address) => "the {address.name} garden has no removal job, so it takes no hurdle."
    :not_in_garden(goat) => "{goat} isn't in that garden."
    :wrong_number_behind => "only one or two goats can go behind a hurdle."
    :none_in_front => "that would leave no goat in front of the hurdle."
    :had_hurdle => "you've had your hurdle since the last bell. Wait for the next."
    :not_for_sale(goat) => "{goat} isn't for sale."
    :too_dear(price, coins) => "that costs {words.coins(price)}, and you have {coins}."
    :yard_full => "your stalls are all taken. Sell a goat first."
    :last_goat => "a goat rental firm needs at least one goat."
  }
}
