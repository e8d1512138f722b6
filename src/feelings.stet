// The ties, hopes and grudges that scenes are cast from.
import ./people { Person }

pub type Kind = tie | hope | grudge

pub table Feeling | kind: Kind {
  resents         | :grudge
  grateful        | :tie
  sweet_on        | :tie
  friends         | :tie
  leaving         | :hope
  first_win       | :hope
  old_hand        | :hope
  in_debt         | :hope
  venture         | :hope
  newcomer        | :hope
  mourning        | :hope
  disarmed        | :tie
  shamed          | :grudge
  feuding         | :grudge
  civil           | :tie
  reconciled      | :tie
  unburdened      | :hope
  unrepentant     | :grudge
  asked           | :tie
  written_to      | :tie
  courting        | :tie
  pining          | :hope
  mending         | :hope
  approved        | :hope
  forbidden       | :grudge
  defiant         | :tie
  patient         | :tie
  torn            | :tie
  hiding          | :hope
  going           | :hope
  held_back       | :tie
  staying         | :hope
  bolting         | :hope
  spoken_for      | :tie
  teaching        | :tie
  reckless        | :hope
  champion        | :hope
  learning        | :hope
  in_disgrace     | :hope
  guilty          | :tie
  asked_for_money | :tie
  pretending      | :hope
  solvent         | :hope
  confiding       | :tie
  sacrificing     | :tie
  tempted         | :tie
  shelved         | :hope
  partners        | :tie
  in_business     | :hope
  encouraged      | :hope
  charmed         | :tie
  homesick        | :hope
  belonging       | :hope
  two_homes       | :hope
  entrusted       | :tie
  flying_again    | :hope
  let_go          | :hope
  keepsake        | :hope
  nursing         | :hope
  bird_watching   | :hope
  bird_keeping    | :hope
}

// A template for how things stand, in which <lead> has the feeling toward <other>. It has to be
// true however the feeling came about, so it never says what the reader did.
pub table summary(feeling: Feeling) -> Str {
  :resents         => "<lead> has not forgiven <other> over <matter>."
  :grateful        => "<lead> owes <other> a good turn for <matter>, and knows it."
  :sweet_on        => "<lead> always knows, without looking, which roof <other> is on."
  :friends         => "<lead> and <other> can sit together for an hour and not need to talk."
  :leaving         => "<lead> has been offered <matter>, and has told nobody."
  :first_win       => "<lead> has never cut a kite, and thinks of little else."
  :old_hand        => "<lead> was once famous for <matter>."
  :in_debt         => "<lead> lies awake over <matter>."
  :venture         => "<lead> dreams of <matter>."
  :newcomer        => "<lead> came from Bengal in July, and is still called new."
  :mourning        => "<lead> still pours a second cup of tea for <matter>."
  :disarmed        => "<lead> had meant to stay at war with <other>, and is finding it uphill work."
  :shamed          => "<lead> can still feel the whole roof looking, and blames <other>."
  :feuding         => "<lead> and <other> are at open war, and the lane is picking sides."
  :civil           => "<lead> and <other> now nod to each other. Nobody mentions <matter>."
  :reconciled      => "<lead> and <other> are sharing a reel, and telling the tale of <matter> as a joke."
  :unburdened      => "<lead> keeps feeling for an old grudge, as for a pulled tooth, and finding it gone."
  :unrepentant     => "<lead> intends to be cross about <matter> for life, and looks well on it."
  :asked           => "<lead> owes <other> an answer, and keeps dropping things."
  :written_to      => "<lead> doesn't know that there's a message from <other> somewhere in the sky."
  :courting        => "<lead> and <other> have been seen with one pair of earphones between them."
  :pining          => "<lead> is being very cheerful, and it's fooling nobody."
  :mending         => "<lead> has a broken heart, and has begun to suspect that it isn't fatal."
  :approved        => "<lead> is to bring <matter> to dinner on Sunday, and is terrified."
  :forbidden       => "<lead> is forbidden to see <matter>, and answers <other> in words of one syllable."
  :defiant         => "<lead> won't give up <matter>, and <other> is slowly getting used to the sound of it."
  :patient         => "<lead> and <other> have a bargain about <matter>, which falls due next Uttarayan."
  :torn            => "<lead> is proud of <other>, and can hardly bear to look at <other.him>."
  :hiding          => "<lead> has a letter about <matter>, going soft along the folds."
  :going           => "<lead> is off to take up <matter>, with a blessing and too much pickle."
  :held_back       => "<lead> has been asked by <other> to turn down <matter>."
  :staying         => "<lead> is staying, and is looking at the lane as if it were somewhere new."
  :bolting         => "<lead> has said yes to <matter>. The family will have to catch up."
  :spoken_for      => "<lead> is off to take up <matter>, and <other> is learning the train times."
  :teaching        => "<lead> has a pupil, <other>, and is standing two inches taller."
  :reckless        => "<lead> will do anything for a better kite, and somebody should be watching."
  :champion        => "<lead> has cut a kite, and the kite gets bigger at each telling."
  :learning        => "<lead> lost a good fight, knows why, and can't wait for tomorrow."
  :in_disgrace     => "<lead> smells strongly of mango pickle, and has a clear conscience."
  :guilty          => "<lead> can't look <other> in the eye, and has gone off pickle."
  :asked_for_money => "<lead> has <other>'s debt written on one palm, and hasn't washed it off."
  :pretending      => "<lead> is the life of the party, and keeps the phone face down."
  :solvent         => "<lead> can meet <matter>, and has fallen asleep sitting up."
  :confiding       => "<lead> has shown <other> the real accounts, which look smaller with two reading."
  :sacrificing     => "<lead> has an errand at the pawnbroker's tomorrow, and <other> is never to know."
  :tempted         => "<lead> keeps going over <other>'s figures, and they keep coming out right."
  :shelved         => "<lead> says that the idea of <matter> was only ever a joke."
  :partners        => "<lead> and <other> are partners in <matter>, and already disagree about the sign."
  :in_business     => "<lead> is opening <matter>. It's too late to back out now."
  :encouraged      => "<lead> is thinking about <matter> again, and has sharpened a pencil."
  :charmed         => "<lead> has picked up a word of Bengali from <other>, and is overusing it."
  :homesick        => "<lead> is thinking of a different river."
  :belonging       => "<lead> has just said \"our lane\" without noticing."
  :two_homes       => "<lead> has two homes now, and will always be missing one of them."
  :entrusted       => "<lead> has <matter>'s reel from <other>, and carries it like an egg."
  :flying_again    => "<lead> has a string cut on one finger, and is telling <matter> all about it."
  :let_go          => "<lead> has an empty reel, and can say <matter>'s name quite easily."
  :keepsake        => "<lead> wears a yard of <matter>'s string round one wrist."
  :nursing         => "<lead> has a pigeon in a shoebox, and is shushing people."
  :bird_watching   => "<lead> believes that one particular pigeon keeps looking over."
  :bird_keeping    => "<lead> has a lodger in a shoebox, and has named it Mr. Mehta."
}

// A template for <other>'s side of a feeling that two people share, or none if it's <lead>'s alone.
pub table other_side(feeling: Feeling) -> Str? {
  :friends    => "<other> keeps a place on the parapet for <lead>."
  :feuding    => "<other> is not speaking to <lead>, at some length."
  :civil      => "<other> has a truce with <lead>, and is careful not to lean on it."
  :reconciled => "<other> has made it up with <lead>, and wonders what took so long."
  :courting   => "<other> has had a yes from <lead>, and is no use to anybody."
  :patient    => "<other> has made a bargain with <lead>, and hopes that a year is a long time."
  :partners   => "<other> has a partner, <lead>, and is already ordering things."
  else        => none
}

// One person's feeling. `about` is a noun phrase that scenes quote, such as "the party wall".
pub data Fact {
  who: Person,
  feeling: Feeling,
  toward: Person? = none,
  about: Text = "",
  cause: Size? = none,  // The number of the reader's decision that brought it about, from 0.
}
  // Casting finds a grudge by whom it's against, so one against nobody would be overlooked.
  where feeling.kind is not :grudge or toward is not none

pub fn Fact.involves(self, person: Person) -> Bool { @who == person or @toward == person }

pub fn Fact.has_other_side(self) -> Bool { other_side(@feeling) is not none }

// Who else this feeling is told of. That's nobody if they hold it too, and so have their own fact.
pub fn Fact.sharer(self, facts: [Fact]) -> Person? {
  is_returned =
    facts.any(own => own.who == @toward and own.feeling == @feeling and own.toward == @who)
  if @has_other_side() and not is_returned { @toward } else { none }
}

// The facts that the reader brought about come after all those that the day began with.
pub spec fn is_dawn_first(facts: [Fact]) -> Bool {
  every at, fact in facts {
    every later in at..facts.size { fact.cause is none or facts[later].cause is not none }
  }
}

// A feeling that comes up again replaces the older one. Between two people, so does a trouble
// replace a peace that it breaks, and that peace the trouble, whichever of them had it.
pub fn Fact.replaces(self, older: Fact) -> Bool {
  if @who == older.who and @feeling == older.feeling and @toward == older.toward { return true }

  other = @toward else return false
  is_same_pair =
    (older.who == @who and older.toward == other) or (older.who == other and older.toward == @who)
  is_same_pair and (breaks(@feeling, older.feeling) or breaks(older.feeling, @feeling))
}

fn breaks(trouble: Feeling, peace: Feeling) -> Bool {
  match peace {
    :friends | :reconciled => trouble.kind is :grudge or trouble is :guilty
    :civil => trouble.kind is :grudge  // People can nod to each other with a bad conscience.
    else => false
  }
}

fn between(who: Person, feeling: Feeling, toward: Person, about: Str = "") -> Fact {
  Fact { who, feeling, toward, about }
}

fn wish(who: Person, feeling: Feeling, about: Str = "") -> Fact { Fact { who, feeling, about } }

// How things stand when the day begins.
pub const at_dawn: List<Fact> = [
  between(:mukesh, :resents, :nilesh, "the four inches of party wall"),
  between(:bhavna, :resents, :rupa, "the pressure cooker that came back without its whistle"),
  between(:kanu, :resents, :yusuf, "the kite match of 1987"),
  between(:hansa, :resents, :jashi, "the wedding card that never came"),
  between(:dinesh, :resents, :paresh, "the dent in the rickshaw"),
  between(:stella, :resents, :bhavna, "the loudspeaker at Navratri"),
  between(:jigar, :sweet_on, :neha),
  between(:viraj, :sweet_on, :kinjal),
  between(:hetal, :sweet_on, :joel),
  between(:kinjal, :friends, :hetal),
  between(:tirth, :friends, :sana),
  between(:stella, :friends, :yusuf),
  between(:subir, :friends, :dinesh),
  wish(:kinjal, :leaving, "a place at the film school in Pune"),
  wish(:joel, :leaving, "a job with a ship's band out of Kochi"),
  wish(:neha, :leaving, "a year as a judge's clerk in Delhi"),
  wish(:tirth, :first_win),
  wish(:sana, :first_win),
  wish(:chintu, :first_win),
  wish(:tuli, :first_win),
  wish(:yusuf, :old_hand, "nineteen kites cut in one afternoon"),
  wish(:kanu, :old_hand, "a whole day in the air on a single kite"),
  wish(:jashi, :old_hand, "eleven wins running, in a borrowed shirt and cap"),
  wish(:farida, :in_debt, "the paper merchant's bill"),
  wish(:paresh, :in_debt, "the loan on the shop"),
  wish(:rupa, :venture, "a lunchbox service"),
  wish(:mitali, :venture, "a singing school"),
  wish(:jigar, :venture, "a repair shop with a real shutter"),
  wish(:subir, :newcomer),
  wish(:mitali, :newcomer),
  wish(:tuli, :newcomer),
  wish(:hansa, :mourning, "Ramanbhai"),
  wish(:stella, :mourning, "Josephbhai"),
]
