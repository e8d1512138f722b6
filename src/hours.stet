// The day has one scene for each hour.

pub table Hour | clock: Str {
  nine         | "nine o'clock"
  ten          | "ten o'clock"
  eleven       | "eleven o'clock"
  noon         | "noon"
  one          | "one o'clock"
  two          | "two o'clock"
  three        | "three o'clock"
  four         | "four o'clock"
  five         | "five o'clock"
}
