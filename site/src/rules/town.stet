// The people and places of Little Happenstance. Every place is an hour's stroll from every other.

pub table Place | title: Str {
  bakery        | "Bakery"
  playhouse     | "Playhouse"
  green         | "Green"
  inn           | "Inn"
  harbor        | "Harbor"
}

pub table Person | title: Str | job: Str    | haunt: Place | color: Literal {
  odile          | "Odile"    | "baker"     | :bakery      | "#e0662f"
  barnaby        | "Barnaby"  | "postman"   | :bakery      | "#3572cf"
  kit            | "Kit"      | "usher"     | :playhouse   | "#d2478f"
  prudence       | "Prudence" | "mayor"     | :green       | "#8354c4"
  winnie         | "Winnie"   | "gardener"  | :green       | "#58962f"
  gus            | "Gus"      | "innkeeper" | :inn         | "#96502f"
  marisol        | "Marisol"  | "skipper"   | :harbor      | "#10969c"
  idris          | "Idris"    | "inventor"  | :playhouse   | "#55627a"
}

pub const population = Person.all.size
