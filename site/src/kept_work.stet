// An instructor's unsaved work, as their browser keeps it: one text, which is blank while there's
// none. Autosave would refuse to put back a draft of the design if one of its rows had gone, and
// would keep only what had changed.
import json
import ../../share/system { Design }
import ./unsaved { UnsavedWork }

pub fn text_to_keep(work: UnsavedWork) -> Text {
  if work.is_empty() { "" } else { json.encode(work) }
}

// `work` is none if there's neither an exercise nor any work on it.
pub data KeptWork { work: UnsavedWork?, is_unreadable: Bool }

// Reads that text, and puts the work on top of whatever has been saved since.
pub fn KeptWork.read(text: Str, saved: Design?) -> KeptWork {
  stored = json.try_decode<UnsavedWork>(text)
  is_unreadable = stored is none and not text.is_empty()
  design = saved else return KeptWork { work: stored, is_unreadable }
  KeptWork { work: stored?.on_top_of(design) else UnsavedWork.of(design), is_unreadable }
}
