// The values that clients send. Each one's limits are part of its type, so they're checked once,
// where it's read.

pub type RankerName = Text where is_ranker_name(it)

fn is_ranker_name(text: Str) -> Bool {
  1 <= text.size <= 64 and text.bytes.all(byte => byte is 'a'..='z' | '0'..='9' | '-' | '_' | '.')
}
