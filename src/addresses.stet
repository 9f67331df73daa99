// The village's gardens. Each is saved under its name, so a row mustn't be renamed.

pub table Address | householder: Str {
  bakery          | "Mrs Crumb"
  forge           | "Big Alan"
  manor           | "Lady Thrupp"
  mill            | "Old Mr Grist"
  school          | "Miss Chalk"
  vicarage        | "The Vicar"
}
