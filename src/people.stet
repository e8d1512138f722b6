// The neighbors, all of them invented, and how they are related.
import ./roofs { Roof }

// Children and young adults are both of the youngest generation of their families.
pub table Age | generation: Int {
  child       | 0
  young_adult | 0
  parent      | 1
  elder       | 2
}

pub table Gender | he: Str | him: Str | his: Str {
  female         | "she"   | "her"    | "her"
  male           | "he"    | "him"    | "his"
}

// Each household is one line of descent, with no in-laws, so ages tell how its members are related.
pub table Person | called: Str   | home: Roof | age: Age     | gender: Gender {
  hansa          | "Hansaben"    | :desai     | :elder       | :female
  mukesh         | "Mukeshbhai"  | :desai     | :parent      | :male
  kinjal         | "Kinjal"      | :desai     | :young_adult | :female
  nilesh         | "Nileshbhai"  | :shah      | :parent      | :male
  rupa           | "Rupaben"     | :shah      | :parent      | :female
  tirth          | "Tirth"       | :shah      | :child       | :male
  yusuf          | "Yusufchacha" | :mansuri   | :elder       | :male
  farida         | "Faridaben"   | :mansuri   | :parent      | :female
  sana           | "Sana"        | :mansuri   | :child       | :female
  bhavna         | "Bhavnaben"   | :patel     | :parent      | :female
  jigar          | "Jigar"       | :patel     | :young_adult | :male
  chintu         | "Chintu"      | :patel     | :child       | :male
  stella         | "Stellaben"   | :macwan    | :elder       | :female
  joel           | "Joel"        | :macwan    | :young_adult | :male
  neha           | "Neha"        | :macwan    | :young_adult | :female
  kanu           | "Kanukaka"    | :soni      | :elder       | :male
  paresh         | "Pareshbhai"  | :soni      | :parent      | :male
  hetal          | "Hetal"       | :soni      | :young_adult | :female
  subir          | "Subir"       | :das       | :parent      | :male
  mitali         | "Mitali"      | :das       | :parent      | :female
  tuli           | "Tuli"        | :das       | :child       | :female
  jashi          | "Jashiben"    | :rathod    | :elder       | :female
  dinesh         | "Dineshbhai"  | :rathod    | :parent      | :male
  viraj          | "Viraj"       | :rathod    | :young_adult | :male
}

// Follows a person's name when they are introduced.
pub table portrait(person: Person) -> Str {
  :hansa  => "who knows what everyone paid for everything"
  :mukesh => "a bank cashier who irons his handkerchiefs"
  :kinjal => "twenty-two, with ink on one thumb and a camera that she borrowed a year ago"
  :nilesh => "a cloth merchant who can't talk to you without feeling your sleeve"
  :rupa   => "who has fed the whole lane for years and never been seen to sit"
  :tirth  => "nine years old and a great reader of instructions"
  :yusuf  => "who has been bending bamboo into kites for sixty winters"
  :farida => "who runs the kite workshop and hasn't slept since Diwali"
  :sana   => "ten years old, with paste in her plait"
  :bhavna => "a maths teacher whose voice needs no loudspeaker"
  :jigar  => "who repairs phones, and has bought new sunglasses for today"
  :chintu => "eight years old and sticky to the elbows"
  :stella => "a retired midwife, the first person that half the lane ever met"
  :joel   => "who plays the harmonium in church and the drums on everything else"
  :neha   => "a law student who begins most sentences with \"Technically\""
  :kanu   => "a goldsmith who weighs his words to the milligram"
  :paresh => "who keeps the family shop and laughs a little too early at jokes"
  :hetal  => "a pharmacist who can read anybody's handwriting"
  :subir  => "a jewel setter, still thinking in Bengali and translating as he goes"
  :mitali => "who sings while she hangs the washing and stops if you listen"
  :tuli   => "seven years old, with a front tooth on its way"
  :jashi  => "who sold vegetables for forty years and can still stop traffic"
  :dinesh => "a rickshaw driver who knows a shortcut to everywhere"
  :viraj  => "who delivers parcels all over the city and is shy at every door"
}

// Says what `other` is to `viewer`, such as "mother", or none if they aren't family.
pub fn kinship(viewer: Person, other: Person) -> Str? {
  if viewer == other or viewer.home != other.home { return none }

  generations_up = other.age.generation - viewer.age.generation
  (woman, man) = match generations_up {
    2 => ("grandmother", "grandfather")
    1 => ("mother", "father")
    0 if other.age.generation == 0 => ("sister", "brother")
    0 => ("wife", "husband")
    -1 => ("daughter", "son")
    else => ("granddaughter", "grandson")
  }

  if other.gender is :female { woman } else { man }
}

// Introduces a person to the reader, who is playing `viewer`. Only a stranger needs a portrait.
pub fn Person.introduction(self, viewer: Person, is_stranger: Bool) -> Text {
  name = match kinship(viewer, self) {
    some(relation) => "your {relation} {@called}"
    none => "{@called} of the {@home.family} house"
  }

  if is_stranger { "{name}, {portrait(self)}" } else { name }
}
