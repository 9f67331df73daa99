// The reasons that a command is turned down. A refused command changes nothing.

pub type Refusal =
  | unknown_command
  | usage(form: Text)
  | bad_firm_name
  | name_taken
  | village_full
  | founding_too_fast
  | wrong_key
  | try_later
  | no_firm

pub fn Refusal.explain(self) -> Text {
  match self {
    :unknown_command => "that isn't a command. Type help for the list."
    :usage(form) => "write it as: {form}"
    :bad_firm_name => "a firm's name is 2 to 16 letters, digits or hyphens."
    :name_taken => "there's already a firm of that name."
    :village_full => "the village has no room for another firm."
    :founding_too_fast => "too many firms have been founded from your address. Try later."
    :wrong_key => "that isn't the key to such a firm."
    :try_later => "too many wrong keys have come from your address. Try later."
    :no_firm => "you need a firm for that. Type found NAME, or enter NAME KEY."
  }
}
