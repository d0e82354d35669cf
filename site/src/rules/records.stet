// All that's kept about one route.
import json { Json }
import time
import ./logbook { Logbook }

// The entries' times are counted from the start of `date`.
pub data Record { route: Text, date: time.Date, book: Logbook, is_example: Bool = false }
pub Record is Json { is_saved = true }
