test "every house has three people, with different names" {
  roof = each(Roof.all)
  expect Person.all.count(person => person.home == roof) == 3
  expect Set.of(Person.all.map(person => "{person.called}")).size == Person.all.size
}

test "family words follow the generations" {
  expect kinship(:kinjal, :hansa) == "grandmother"
  expect kinship(:kinjal, :mukesh) == "father"
  expect kinship(:hansa, :mukesh) == "son"
  expect kinship(:yusuf, :sana) == "granddaughter"
  expect kinship(:chintu, :jigar) == "brother"
  expect kinship(:nilesh, :rupa) == "wife"
  expect kinship(:kinjal, :rupa) is none
  expect kinship(:kinjal, :kinjal) is none
}

test "family are introduced by relation, and neighbors by house" {
  expect Person.tirth.introduction(:rupa, is_stranger: true)
    == "your son Tirth, nine years old and a great reader of instructions"
  expect Person.tirth.introduction(:sana, is_stranger: true)
    == "Tirth of the Shah house, nine years old and a great reader of instructions"
  expect Person.tirth.introduction(:sana, is_stranger: false) == "Tirth of the Shah house"
}
