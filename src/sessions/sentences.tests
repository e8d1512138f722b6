// Single sentences that were reworded, each on a day that contradicted its old words.
import server/scenarios { run_command }
import ../transcript
import ./program { blocks_after, news_of, who_in, with_program }

test "a widow who only held the reel hasn't always been a puller" with scenarios {
  with_program(() => {
    told = blocks_after(531, "122").join(" ")
    expect told.contains("For forty-four years your husband flew and you held the reel.")
    expect told.contains("or you let the string run. It's much the same with families. Neha")
  })
}

test "a widow who has flown the yellow kite doesn't feel her first tug later" with scenarios {
  with_program(() => {
    expect blocks_after(417, "112").has(
      "You watched him for forty-four years, and it turns out that you know all his tricks. No "
        + "other string has ever pulled like this one. It's like having your hand held."
    )
  })
}

test "a widow who has danced or flown hasn't had the reel in her lap all day" with scenarios {
  place = each("--seed 491 --answers 22", "--seed 1584 --answers 221")
  with_program(() => {
    expect transcript.blocks(run_command(place, input: "quit\n").stdout).any(block => {
      block.contains("without thinking, and you keep finding it in your lap, still full of the")
    })
  })
}

test "someone shamed by a speech feels the roof looking, and hears no laughter" with scenarios {
  with_program(() => {
    told = blocks_after(6, "2")
    shame = "Bhavnaben can still feel the whole roof looking, and blames Stellaben."
    expect who_in(told).contains("grudge: {shame}") and news_of(:patel, told) == shame
  })
}

test "a lender whose mother is on the roof remembers his grandmother's saying" with scenarios {
  with_program(() => {
    told = blocks_after(5470, "11").join(" ")
    expect told.contains("Your grandmother used to say that if you lend to a neighbor you lose")
    expect told.contains("Jashiben") and not told.contains("Your mother")
  })
}

test "Common Knowledge doesn't deny a grudge against the sweetheart" with scenarios {
  with_program(() => {
    told = blocks_after(3027, "112122")
    expect who_in(told).contains("Stellaben has not forgiven Jigar over that laugh.")
    expect told.any(block => {
      block.starts_with("Never mind what you think of Jigar. They cook differently in that house")
    })
  })
}
