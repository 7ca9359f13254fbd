// Values for the tests that need no server.
import ./search { Answer }
import ./terms { RankerName, ResultId }

pub fn ranking(words: Str) -> List<ResultId> { words.words().map(word => ResultId(word)) }

pub fn answer(ranker: RankerName, words: Str) -> Answer {
  Answer { ranker, ranking: ranking(words) }
}

pub fn silence(ranker: RankerName) -> Answer { Answer { ranker, ranking: none } }
