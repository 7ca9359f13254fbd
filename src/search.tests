import ./helpers/samples { answer, ranking, silence }

fn search_of(answers: Answers) -> Search { Search.with_coins(answers, [:left, :right], 4) }

// In this search, the left ranker picks a and b, and the right one x and y.
fn verdict_after(clicks: Str) -> Verdict? {
  var search = search_of(:rivals(answer("old", "a b c d"), answer("new", "a x y z")))
  expect search.results() == ranking("a x y b")
  for id in ranking(clicks) { search.click(id) }

  search.outcome()?.verdict
}

// The margin is seven standard deviations.
test "the coins are fair, and each round has its own" {
  var counts = Map<List<Side>, Int>()
  for _ in 0..4_000 { counts.increment(toss_coins(2)) }

  expect counts.size == 4
  expect counts.all((_, count) => 800 < count < 1_200)
}

test "the ranker with more of its picks clicked wins" {
  expect verdict_after("") == :unclicked
  expect verdict_after("a") == :won_by(:left)
  expect verdict_after("b x") == :tied
  expect verdict_after("x a y") == :won_by(:right)
}

test "repeated clicks count once" {
  expect verdict_after("a a a x") == :tied
  expect verdict_after("a x a y a") == :won_by(:right)
}

test "a result that was ranked but not shown can't be clicked" {
  expect verdict_after("c") fails :not_shown
}

test "with only one answer, the caller gets that ranker's list and the search counts for nobody" {
  only = answer("old", "a a b c d e")
  var search = search_of(
    each(
      Answers.alone(only),
      Answers.rivals(only, silence("new")),
      Answers.rivals(silence("new"), only),
    )
  )
  expect search.results() == ranking("a b c d")

  search.click("a")
  expect search.outcome() is none
}

test "an empty answer isn't a timeout" {
  var search = search_of(:rivals(answer("old", ""), answer("new", "x")))
  search.click("x")
  expect search.outcome()?.verdict == :tied
}

test "whichever way the coin falls, one result against two credits just the first place" {
  coin = each(Side.all)
  var search = Search.with_coins(:rivals(answer("old", "a"), answer("new", "p q")), [coin, coin], 3)
  for id in search.results()[1..] { search.click(id) }
  expect search.outcome()?.verdict == :tied

  search.click(search.results()[0])
  expect search.outcome()?.verdict == :won_by(coin)
}

test "with no answer, there's no list" {
  expect search_of(:alone(silence("old"))) fails :timed_out
  expect search_of(:rivals(silence("old"), silence("new"))) fails :timed_out
}

// ## Pins

fn pinned(left: Str, right: Str, limit: Limit = 5) -> Search {
  Search.with_coins(
    :rivals(answer("old", left), answer("new", right)),
    [:left, :right, :left],
    limit,
    "sale",
  )
}

fn Search.verdict_with(take self, clicks: Str) -> Verdict? {
  var search = self
  for id in ranking(clicks) { search.click(id) }

  search.outcome()?.verdict
}

test "a pin takes the first of the list's places, and the rounds begin below it" {
  expect pinned("p q r", "n m l").results() == ranking("sale p n m q")
  expect pinned("p q r", "n m l", 2).results() == ranking("sale p")
  expect pinned("", "").results() == ranking("sale")
}

test "a click on the pin earns no credit, and the credited places begin below it" {
  search = pinned("p q", "n m")
  expect search.verdict_with("") == :unclicked
  expect search.verdict_with("sale sale") == :tied
  expect search.verdict_with("sale p") == :won_by(:left)
  expect search.verdict_with("sale n") == :won_by(:right)
  expect search.verdict_with("m") == :tied
  expect pinned("", "").verdict_with("sale") == :tied
}

test "a ranker that returns the pinned result gets no pick, place or credit for it" {
  search = pinned(each("sale p", "p sale sale"), each("n m", "n sale m"))
  expect search.results() == ranking("sale p n m")
  expect search.verdict_with("sale") == :tied
  expect search.verdict_with("p") == :won_by(:left)
  expect search.verdict_with("n") == :tied
}

test "a ranker that answers alone doesn't repeat the pinned result" {
  only = answer("old", "p sale q r")
  answers = each(Answers.alone(only), Answers.rivals(silence("new"), only))
  search = Search.with_coins(answers, [:left, :right], 3, "sale")
  expect search.results() == ranking("sale p q") and search.verdict_with("sale") is none
}

// ## Clicks by position

type FewIds = Int where 0 <= it < 8
type Ids = List<FewIds> where it.size <= 100
type ShortLimit = Int where 1 <= it <= 8

fn words(ids: Ids) -> Text { ids.map(id => "{id}").join(" ") }

test "if people click by position alone, each ranker wins on as many of the coins' outcomes" (
  left_ids: Ids,
  right_ids: Ids,
  limit: ShortLimit,
  pinned_id: FewIds?,
  is_clicked: [Bool; 8],
) {
  answers = Answers.rivals(answer("old", words(left_ids)), answer("new", words(right_ids)))
  pin = pinned_id.map(id => ResultId("{id}"))
  verdicts = List.filled_by(16, tosses => {
    coins = List.filled_by(4, round => Side.all[(tosses >> round) & 1])
    var search = Search.with_coins(answers, coins, limit, pin)
    for at, id in search.results() {
      if is_clicked[at] { search.click(id) }
    }

    search.outcome()?.verdict
  })

  expect verdicts.count(verdict => verdict == :won_by(:left))
    == verdicts.count(verdict => verdict == :won_by(:right))
}
