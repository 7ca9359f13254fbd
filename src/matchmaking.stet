// Chooses which two rankers meet on a search.
import ./search { Rivals }
import ./terms { RankerName }

pub fn choose_rivals(contenders: [RankerName]) -> Rivals {
  require contenders.size >= 2

  left = Random.below(contenders.size)
  right = (left + 1 + Random.below(contenders.size - 1)) % contenders.size
  Rivals { left: contenders[left], right: contenders[right] }
}
