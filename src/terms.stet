// The values that clients send. Each one's limits are part of its type, so they're checked once,
// where it's read.

pub const max_results = 100
pub const max_result_size = 256
pub const max_query_size = 4_096

pub type RankerName = Text where is_ranker_name(it)
pub type ResultId = Text where is_result_id(it)
pub type Limit = Int where 1 <= it <= max_results  // How many results a search asks for.
pub type Ranking = List<ResultId> where it.size <= max_results  // The best result comes first.
pub type QueryText = Text where is_query_text(it)

pub data Query { limit: Limit, text: QueryText }

fn is_ranker_name(text: Str) -> Bool {
  1 <= text.size <= 64 and text.bytes.all(byte => byte is 'a'..='z' | '0'..='9' | '-' | '_' | '.')
}

fn is_result_id(text: Str) -> Bool {
  1 <= text.size <= max_result_size and text.bytes.all(byte => byte is '!'..='~')
}

// The text is passed on to rankers, so it mustn't hold anything that one could take for the end of
// a line.
fn is_query_text(text: Str) -> Bool {
  text.size <= max_query_size
    and not text.is_blank()
    and not text.char_list().any(char => Int(char) is 0..=0x1f | 0x7f..=0x9f | 0x2028 | 0x2029)
}
