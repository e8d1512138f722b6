// How `who` and dusk tell the two sides of a feeling that people share.
import server/scenarios
import ./program { blocks_after, news_of, who_in, with_program }

test "a suitor who has had a yes is news of his house, and `who` says so" with scenarios {
  with_program(() => {
    told = blocks_after(373, "111")
    yes = "Viraj has had a yes from Kinjal, and is no use to anybody."
    expect news_of(:rathod, told) == yes
    expect who_in(told).ends_with(
      "grudge: Dineshbhai has not forgiven Pareshbhai over the dent in the rickshaw. "
        + "tie: Dineshbhai keeps a place on the parapet for Subir. tie: {yes}"
    )
  })
}

test "a feud is a grudge on both sides, and a friendship from dawn isn't news" with scenarios {
  with_program(() => {
    told = blocks_after(103, "2111")
    feud = "Nileshbhai is not speaking to Mukeshbhai, at some length."
    expect who_in(told).contains("the lane is picking sides. grudge: {feud} tie: Subir")
    expect news_of(:shah, told) == feud
    expect news_of(:das, told)
      == "Subir and Dineshbhai can sit together for an hour and not need to talk."
  })
}

test "a truce, a partnership and making up are news of the other house" with scenarios {
  with_program(() => {
    expect news_of(:patel, blocks_after(655, "1121"))
      == "Bhavnaben has a truce with Stellaben, and is careful not to lean on it. "
        + "Jigar has a partner, Yusufchacha, and is already ordering things."
    expect news_of(:mansuri, blocks_after(134, "2111"))
      == "Yusufchacha has made it up with Kanukaka, and wonders what took so long."
  })
}

test "a bargain within one house has both sides in `who`, and one at dusk" with scenarios {
  with_program(() => {
    told = blocks_after(5486, "1111222")
    bargain = "Stellaben has made a bargain with Neha, and hopes that a year is a long time."
    expect who_in(told).contains("tea for Josephbhai. tie: {bargain} grudge: Kanukaka")
    expect news_of(:macwan, told).contains("Neha and Stellaben have a bargain about Jigar")
    expect not news_of(:macwan, told).contains(bargain)
    expect news_of(:patel, told)
      == "Jigar has had a yes from Neha, and is no use to anybody. "
        + "Bhavnaben can still feel the whole roof looking, and blames Rupaben."
  })
}

test "`who` tells both sides of a friendship from dawn, oldest first" with scenarios {
  with_program(() => {
    expect who_in(blocks_after(3, "")).contains(
      "told nobody. tie: Yusufchacha keeps a place on the parapet for Stellaben. "
        + "hope: Yusufchacha was once famous"
    )
  })
}
