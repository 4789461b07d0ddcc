// What the attendant has to be told about the display's own files.
import ./saved_walk { Flaw }

pub type Notice =
  | record_in_doubt
  | walk_dropped(Flaw)
  | walk_not_saved(Text)
  | walk_end_not_saved(Text)
  | carpets_not_saved(Text)
