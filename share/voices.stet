// The four voices, from the top down. Each is sung by one section of the choir.

pub table Voice | title: Str | section: Str | singers: Str {
  soprano       | "Soprano"  | "Sopranos"   | "sopranos"
  alto          | "Alto"     | "Altos"      | "altos"
  tenor         | "Tenor"    | "Tenors"     | "tenors"
  bass          | "Bass"     | "Basses"     | "basses"
}
