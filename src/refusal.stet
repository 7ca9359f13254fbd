// Why a request was refused. The client gets "ERR" and the case's name.
pub type Refusal =
  | bad_line     // The line is malformed, or isn't a command of this role.
  | denied       // The token isn't one of this role's.
  | try_later    // The relay is full, a save failed, or there were too many wrong tokens.
  | taken        // The ranker's name belongs to another team.
  | retired      // The ranker has been retired.
  | too_many     // The team has used up its names for rankers.
  | no_rankers   // No active ranker is connected to answer the search.
  | timed_out    // No ranker answered the search in time.
  | expired      // The search's click window has closed, or there never was such a search.
  | not_shown    // The clicked result wasn't in that search's list.
  | unknown      // No ranker has ever had that name.
  | baseline     // The baseline can't be paused.
  | no_baseline  // There's no baseline to compare the others with.

pub fn Refusal.line(self) -> Text { "ERR {@name}\n" }
